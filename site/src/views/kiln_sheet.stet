import fields
import icons { Icon }
import extra/data_table
import widgets/menus
import widgets/toasts
import ../bench
import ../rules/kiln { Band, Kiln, Typical }
import ../rules/limit { lowest_limit, read_limit }
import ../rules/scales { Rate, Temperature }
import ../wording

const most_bands = 10
const fastest_rate = 9999

// A band as it's shown, in the controller's scale.
pub data BandRow { index: Int, top: Int, heating: Int, cooling: Int }

pub BandRow is fields.Fields

pub view KilnSheet() {
  <section class="sheet" aria-label="Kiln">
    <header class="title-bar">
      <h2>"Your kiln"</h2>
      <div class="row">
        <menus.Menu class="ghost small">
          view label() { "Start from" <Icon name={icons.chevron_down}/> }
          for typical in Typical.all {
            <menus.MenuItem on.click={bench.replace_kiln(typical.kiln())}>
              {typical.label}
            </menus.MenuItem>
          }
        </menus.Menu>
        <button
          class="small"
          disabled={bench.kiln.bands.size >= most_bands}
          on.click={keep(bench.kiln.with_another_band())}
        >
          "Add a range"
        </button>
      </div>
    </header>
    <Bands/>
    <p class="hint">
      if not bench.is_kiln_measured { <b>"These are sample figures."</b> }
      " Time a loaded kiln through each range at full power, and again as it cools with the power off."
    </p>
    <LimitField/>
  </section>
}

// The field holds text, so that a word is turned down with the range as a wrong number is.
view LimitField() {
  live shown: Text = if bench.limit is some(it) {
    "{it.rounded_down_to(bench.scale).degrees}"
  } else {
    ""
  }

  <div class="limit">
    <label for="limit">"Limit"</label>
    <input
      id="limit"
      inputmode="numeric"
      placeholder="None"
      aria-describedby="limit-scale limit-hint"
      value={@shown}
      on.change={set_limit(value)}
    />
    <span id="limit-scale">{bench.scale.symbol}</span>
    <p id="limit-hint" class="hint">"Hotter steps are lowered to this."</p>
  </div>
}

fn set_limit(typed: Str) {
  scale = bench.scale
  limit = read_limit(typed, scale)
  if limit is not none or typed.is_blank() {
    bench.set_limit(limit)
  } else {
    (low, high) =
      (wording.temperature(lowest_limit.to(scale)), wording.degrees(scale.hottest, scale))
    toasts.show("A limit has to be whole degrees from {low} to {high}, or blank.", kind: :error)
  }
}

view Bands() {
  var is_moving_on = false

  live rows = List.filled_by(bench.kiln.bands.size, index => {
    band = bench.kiln.bands[index]
    BandRow {
      index,
      top: band.top.to(bench.scale).degrees,
      heating: band.heating.to(bench.scale).per_hour,
      cooling: band.cooling.to(bench.scale).per_hour,
    }
  })

  live columns = [
    data_table.column("top", "Up to {bench.scale.symbol}", sortable: false),
    data_table.column("heating", "Heats {bench.scale.symbol}/h", sortable: false),
    data_table.column("cooling", "Cools {bench.scale.symbol}/h", sortable: false),
    data_table.actions_column("Remove"),
  ]
  live table = data_table.table(@rows, row => "{row.index}", @columns, data_table.Query {
    page_size: most_bands,
  })

  // The ranges are sorted, so the rates that are typed next may now belong in another row. A click
  // elsewhere keeps the focus that it took.
  fn change_top(index: Int, degrees: Int) {
    row = set_top(index, degrees)
    if @is_moving_on and row != index { Window.focus("heating-{row}") }
    @is_moving_on = false
  }

  <data_table.Table table={@table} label="Measured rates" cards={false} class="bands">
    view cell(row, field) {
      (index, name) = (row.index, "range {row.index + 1}")
      match field {
        "top" => <input
          inputmode="numeric"
          aria-label="Top of {name}"
          value={row.top}
          on.keydown={@is_moving_on = event.key is "Tab" | "Enter" and not event.shift}
          on.change={change_top(index, value)}
        />
        "heating" => <RateField
          id="heating-{index}"
          label="Heating in {name}"
          per_hour={row.heating}
          on.measure={set_band(index, Band { ..bench.kiln.bands[index], heating: value })}
        />
        "cooling" => <RateField
          label="Cooling in {name}"
          per_hour={row.cooling}
          on.measure={set_band(index, Band { ..bench.kiln.bands[index], cooling: value })}
        />
        else => {
          <button
            class="ghost icon small"
            aria-label="Remove {name}"
            disabled={@rows.size == 1}
            on.click={remove_band(index)}
          >
            <Icon name={icons.x}/>
          </button>
        }
      }
    }
  </data_table.Table>
}

view RateField(label: Str, per_hour: Int, on.measure: Rate, ...input) {
  fn measure(amount: Int) {
    if 1 <= amount <= fastest_rate {
      on.measure(Rate { per_hour: amount, scale: bench.scale })
    } else {
      toasts.show("A rate has to be from 1 to {fastest_rate} degrees an hour.", kind: :error)
    }
  }

  <input inputmode="numeric" aria-label={label} value={per_hour} on.change={measure(value)} .../>
}

// Gives the row that the range is in afterward.
fn set_top(index: Int, degrees: Int) -> Int {
  scale = bench.scale
  top = Temperature.checked(degrees, scale) else {
    toasts.show(
      "A range has to end from {scale.room} to {wording.degrees(scale.hottest, scale)}.",
      kind: :error,
    )
    return index
  }

  band = Band { ..bench.kiln.bands[index], top }
  set_band(index, band)
  bench.kiln.bands.find(band) else index
}

fn set_band(index: Int, band: Band) { keep(bench.kiln.with_band(index, band)) }

fn remove_band(index: Int) {
  if bench.kiln.without_band(index) is some(kiln) { bench.replace_kiln(kiln) }
}

fn keep(changed: Kiln?) {
  match changed {
    some(kiln) => bench.set_kiln(kiln)
    none => toasts.show("Two ranges can't end at the same temperature.", kind: :error)
  }
}
