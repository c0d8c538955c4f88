import test_tabs { css, open_tab }
import ../reading/notes { read_notes }

with test_tabs

test "each part of the notes is marked as what it was read as" {
  tab = open_tab("/")
  tab.type("Firing notes", "Go 150°C/h to 1280, hold 10 min. Never pass 1300.")
  expect tab.texts(css("mark[data-ink=pace]")) == ["150°C/h"]
  expect tab.texts(css("mark[data-ink=temperature]")) == ["1280"]
  expect tab.texts(css("mark[data-ink=hold]")) == ["10 min"]
  expect tab.texts(css("mark[data-ink=trouble]")) == ["1300"]
  expect tab.texts(css(".remarks li"))
    == ["“1300” This was left out, since it doesn't read as an instruction."]
}

test "a hold that's unlocked stays so when steps are added before it, and after a reload" {
  tab = open_tab("/")
  tab.type("Firing notes", "150C/h to 1280. Crash to 1100, hold 2 hours.")
  tab.click("2 h at 1100°C")
  tab.type(
    "Firing notes",
    "60C/h to 90, hold 5 min. " + tab.value("Firing notes") + " Hold 1h at 1000.",
  )
  tab.reload()
  expect tab.texts(css(".lock[aria-pressed=false]")) == ["5 min at 90°C", "2 h at 1100°C"]
  tab.click("2 h at 1100°C")
  expect tab.value("Firing notes").contains("hold 2 hours [protected]. Hold")
  expect tab.texts(css(".lock[aria-pressed=true]")) == ["2 h at 1100°C", "1 h at 1000°C"]
}

test "notes can be brought back after two examples have replaced them" {
  tab = open_tab("/")
  tab.type("Firing notes", "My own")
  for example in [Example.staircase, Example.rows] {
    tab.click("Examples")
    tab.click(example.title)
    expect tab.value("Firing notes") == example.notes
  }

  tab.click("Undo")
  expect tab.value("Firing notes") == "My own"
}

test "notes are still read in a browser that can't save them" {
  tab = open_tab("/")
  tab.set_storage_full(true)
  tab.type("Firing notes", "150C/h to 1280, hold 7 min")
  expect tab.texts(css(".lock")) == ["7 min at 1280°C"]
}

test "the examples are read without any doubts" {
  readings = Example.all.map(it => read_notes(it.notes))
  expect readings.map(it => it.steps.size) == [11, 9, 7]
  expect readings.flat_map(it => it.remarks).filter(it => it.reason.severity != :guess) == []
}
