import icons { Icon }
import ../bench
import ../rules/controller { Controller, Join, Panel, Slots, most_programs, most_slots }
import ../rules/scales { Scale }

pub view ControllerSheet() {
  <section class="sheet controller screen-only" aria-label="Controller">
    <h2>"Your controller"</h2>
    <div class="segmented" role="group" aria-label="Scale">
      for scale in Scale.all {
        <button
          aria-pressed={scale == bench.scale}
          on.click={bench.set_controller(Controller { ..bench.controller, scale })}
        >
          {scale.symbol}
        </button>
      }
    </div>
    <div class="segmented" role="group" aria-label="Buttons">
      for panel in Panel.all {
        <button
          aria-pressed={panel == bench.controller.panel}
          on.click={bench.set_controller(Controller { ..bench.controller, panel })}
        >
          {panel.label}
        </button>
      }
    </div>
    <Programs/>
  </section>
}

view Programs() {
  <div class="programs">
    <Memory slots={bench.controller.slots}/>
    <div class="settings">
      <div class="setting">
        <span id="spare">"Programs to spare"</span>
        <div class="segmented" role="group" aria-labelledby="spare">
          for programs in 1..=most_programs {
            <button
              aria-label={programs.with_noun("program", "programs")}
              aria-pressed={programs == bench.controller.programs}
              on.click={bench.set_controller(Controller { ..bench.controller, programs })}
            >
              "{programs}"
            </button>
          }
        </div>
      </div>
      <div class="setting">
        <span id="join">"Start the next"</span>
        <div class="segmented" role="group" aria-labelledby="join">
          for join in Join.all {
            <button
              aria-pressed={join == bench.controller.join}
              on.click={bench.set_controller(Controller { ..bench.controller, join })}
            >
              {join.label}
            </button>
          }
        </div>
      </div>
    </div>
  </div>
}

view Memory(slots: Slots) {
  <div class="memory">
    <button
      class="icon"
      aria-label="One segment fewer"
      disabled={slots == 1}
      on.click={add_slots(-1)}
    >
      <Icon name={icons.minus}/>
    </button>
    <input id="slots" inputmode="numeric" value={slots} on.change={set_slots(value)}/>
    <button
      class="icon"
      aria-label="One segment more"
      disabled={slots == most_slots}
      on.click={add_slots(1)}
    >
      <Icon name={icons.plus}/>
    </button>
    <span><label for="slots">"segments"</label>" per program"</span>
  </div>
}

fn add_slots(change: Int) {
  if Slots.of(bench.controller.slots + change) is some(slots) { set_slots(slots) }
}

fn set_slots(slots: Slots) {
  bench.set_controller(Controller { ..bench.controller, slots })
}
