import json { Json }
import ./scales { PerHour, Scale }

pub const most_slots = 32

pub type Slots = Int where 1 <= it <= most_slots, "Enter from 1 to 32 segments."

// `fastest` is the highest rate that can be keyed in, and `full_speed` is how to ask for more.
pub table Panel | label: Str   | fastest: PerHour | full_speed: Str {
  number_pad    | "Number pad" | 9998             | "9999"
  arrow_keys    | "Arrow keys" | 999              | "FULL"
}

// `slots` is how many segments one program can have. Each is a ramp and then a hold.
pub data Controller { panel: Panel, scale: Scale, slots: Slots }

pub Panel is Json
pub Controller is Json
