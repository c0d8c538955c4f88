import ./helpers { doubted, program_for }

const book_program = "150°C/h to 1260°C, hold 15 min; 100°C/h to 1100°C, hold 4 h"

test "a rate in both scales is one rate" {
  rate = each(
    "270°F (150°C) per hour",
    "270°F (150°C)/hr",
    "270°F/hr (150°C)",
    "270°F/150°C per hour",
    "150°C (270°F) an hour",
  )
  notes = "Ramp {rate} to 2300°F (1260°C), hold 15 minutes. "
    + "Cool to 2012°F (1100°C) at 180°F (100°C) per hour and hold 4 hours."
  expect program_for(notes) == book_program and doubted(notes) == []
}

test "a table's cells can be in both scales" {
  (up, down): (Str, Str) = each(("270°F (150°C)", "180°F (100°C)"), ("270", "180"))
  notes = """
    Rate | Temp | Hold
    {up} | 2300°F (1260°C) | 15 min
    {down} | 2012°F (1100°C) | 4 hours
    """
  expect program_for(notes) == book_program and doubted(notes) == []
}

test "a rate that was converted as a temperature is doubted" {
  (second, doubts): (Str, List<Text>) = each(("38°C", ["38°C"]), ("60°C", []))
  notes = "Ramp 100°F ({second}) per hour to 2300°F."
  expect program_for(notes) == "56°C/h to 1260°C" and doubted(notes) == doubts
}
