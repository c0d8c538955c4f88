import test_tabs { css, open_tab }
import ../reading/helpers { program_for }
import ../reading/notes { read_notes }

with test_tabs

test "each part of the notes is marked as what it was read as" {
  tab = open_tab("/")
  tab.type("Firing notes", "Go 150°C/h to 1280, hold 10 min. Never pass 1300.")
  expect tab.texts(css("mark[data-ink=pace]")) == ["150°C/h"]
  expect tab.texts(css("mark[data-ink=temperature]")) == ["1280"]
  expect tab.texts(css("mark[data-ink=hold]")) == ["10 min"]
  expect tab.texts(css("mark[data-ink=trouble]")) == ["1300"]
  expect tab.texts(css(".remarks li"))
    == ["“1300” This was left out, since it doesn't read as an instruction."]
}

test "a hold that's unlocked stays so when steps are added before it, and after a reload" {
  tab = open_tab("/")
  tab.type("Firing notes", "150C/h to 1280. Crash to 1100, hold 2 hours.")
  tab.click("2 h at 1100°C")
  tab.type(
    "Firing notes",
    "60C/h to 90, hold 5 min. " + tab.value("Firing notes") + " Hold 1h at 1000.",
  )
  tab.reload()
  expect tab.texts(css(".lock[aria-pressed=false]")) == ["5 min at 90°C", "2 h at 1100°C"]
  tab.click("2 h at 1100°C")
  expect tab.value("Firing notes").contains("hold 2 hours [protected]. Hold")
  expect tab.texts(css(".lock[aria-pressed=true]")) == ["2 h at 1100°C", "1 h at 1000°C"]
}

test "notes can be brought back after two examples have replaced them" {
  tab = open_tab("/")
  tab.type("Firing notes", "My own")
  for example in [Example.staircase, Example.rows] {
    tab.click("Examples")
    tab.click(example.title)
    expect tab.value("Firing notes") == example.notes
  }

  tab.click("Undo")
  expect tab.value("Firing notes") == "My own"
}

test "notes are still read in a browser that can't save them" {
  tab = open_tab("/")
  tab.set_storage_full(true)
  tab.type("Firing notes", "150C/h to 1280, hold 7 min")
  expect tab.texts(css(".lock")) == ["7 min at 1280°C"]
}

test "the examples are read without any doubts" {
  readings = Example.all.map(it => read_notes(it.notes))
  expect readings.map(it => it.steps().size) == [11, 9, 7]
  expect readings.flat_map(it => it.remarks).filter(it => it.reason.severity != :guess) == []
}

test "the examples give these programs" {
  expect program_for(Example.halos.notes)
    == "100°C/h to 104°C, hold 30 min; 167°C/h to 1282°C, hold 10 min; "
      + "full speed to 1100°C, hold 2 h; full speed to 980°C; 190°C/h to 1075°C, hold 1 h 30 min; "
      + "80°C/h to 1035°C, hold 45 min; full speed to 960°C; 120°C/h to 1050°C, hold 30 min"
  expect program_for(Example.staircase.notes)
    == "145°C/h to 1120°C; 60°C/h to 1222°C, hold 15 min; full speed to 1090°C, hold 1 h; "
      + "120°C/h to 1070°C, hold 15 min; 120°C/h to 1050°C, hold 15 min; "
      + "120°C/h to 1030°C, hold 2 h; 120°C/h to 1010°C, hold 15 min; 120°C/h to 980°C, hold 45 min"
  expect program_for(Example.rows.notes)
    == "139°C/h to 593°C; 194°C/h to 1149°C; 60°C/h to 1260°C, hold 10 min; "
      + "full speed to 1099°C, hold 1 h 30 min; full speed to 1010°C; "
      + "full speed to 1082°C, hold 1 h 15 min; 83°C/h to 1038°C, hold 45 min"
}

test "a table's cells are marked where they stand, and a hold in any column can be unlocked" {
  tab = open_tab("/")
  tab.type("Firing notes", "Hold (hours) | Temp (°F) | Rate\n1.5 | 2012 | 270")
  expect tab.texts(css("mark")) == ["1.5", "2012", "270"]
  expect tab.texts(css("mark[data-ink=temperature]")) == ["2012"]
  tab.click("1 h 30 min at 2012°F")
  expect tab.texts(css(".lock[aria-pressed=false]")) == ["1 h 30 min at 2012°F"]
}

test "Undo doesn't lose what was typed since" {
  tab = open_tab("/")
  tab.type("Firing notes", "My own")
  tab.click("Clear")
  tab.type("Firing notes", "My second")
  tab.click("Undo")
  expect tab.value("Firing notes") == "My own" and tab.is_visible("Undo")
  tab.click("Undo")
  expect tab.value("Firing notes") == "My second"
}
