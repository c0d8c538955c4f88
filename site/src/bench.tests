import test_tabs { BrowserTab, css, open_tab }
import ./views/helpers { enter }

with test_tabs

type Act = write | measure | clear | example | typical | remove | undo
type Acts = List<Act> where it.size <= 8

fn notes_and_rates(tab: BrowserTab) -> (Text, List<Text>) {
  ranges = tab.count(css(".bands tbody tr"))
  (tab.value("Firing notes"), List.filled_by(ranges, i => tab.value("Heating in range {i + 1}")))
}

// F8 goes to the newest notice's button.
fn undo(tab: BrowserTab) {
  tab.press("F8")
  tab.press("enter")
}

test "any button that takes away what was typed can be undone, even Undo" (acts: Acts) {
  tab = open_tab("/")
  for index, act in acts {
    before = notes_and_rates(tab)
    match act {
      :write => tab.type("Firing notes", "Mine {index}")
      :measure => enter(tab, "Heating in range 1", "77{index}")
      :clear => if not tab.is_disabled("Clear") { tab.click("Clear") }
      :example => for label in ["Examples", Example.rows.title] { tab.click(label) }
      :typical => for label in ["Start from", Typical.worn.label] { tab.click(label) }
      :remove => if not tab.is_disabled("Remove range 1") { tab.click("Remove range 1") }
      :undo => if tab.is_visible("Undo") { undo(tab) }
    }

    after = notes_and_rates(tab)
    loses_notes = before.0.starts_with("Mine") and after.0 != before.0
    loses_rate = before.1.any(it => it.starts_with("77") and not after.1.has(it))
    if act is :write | :measure or not (loses_notes or loses_rate) { continue }
    expect tab.is_visible("Undo")
    undo(tab)
    expect notes_and_rates(tab) == before
  }
}

test "entries that were saved before there were several programs lose nothing" {
  tab = open_tab("/")
  band = `{"top": {"degrees": 1290, "scale": "celsius"}, `
    + `"heating": {"per_hour": 777, "scale": "celsius"}, `
    + `"cooling": {"per_hour": 88, "scale": "celsius"}}`
  tab.store(
    :local,
    "firing",
    `{"notes": "150C/h to 1280", "kiln": {"bands": [`
      + band
      + `]}, `
      + `"controller": {"panel": "arrow_keys", "scale": "celsius", "slots": 5}}`,
  )
  tab.reload()
  expect notes_and_rates(tab) == ("150C/h to 1280", ["777"]) and tab.value("segments") == "5"
  expect tab.attribute("Arrow keys", "aria-pressed") == "true"
  expect tab.value("Limit") == "" and tab.is_visible("None. The whole schedule fits.")
}
