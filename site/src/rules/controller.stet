import json { Json }
import ./scales { PerHour, Scale }

pub const most_slots = 32
pub const most_programs = 4

pub type Slots = Int where 1 <= it <= most_slots, "Enter from 1 to 32 segments."
pub type ProgramCount = Int where 1 <= it <= most_programs

// `fastest` is the highest rate that can be keyed in, and `full_speed` is how to ask for more.
pub table Panel | label: Str   | fastest: PerHour | full_speed: Str {
  number_pad    | "Number pad" | 9998             | "9999"
  arrow_keys    | "Arrow keys" | 999              | "FULL"
}

// How each program after the first is started.
pub table Join | label: Str {
  by_hand      | "By hand"
  linked       | "Linked"
}

// `slots` is how many segments one program can have. Each is a ramp and then a hold. `programs` is
// how many programs the potter can spare.
pub data Controller {
  panel: Panel,
  scale: Scale,
  slots: Slots,
  programs: ProgramCount = 1,
  join: Join = :by_hand,
}

pub Panel is Json
pub Join is Json
pub Controller is Json

pub fn Controller.all_slots(self) -> Int { @slots * @programs }
