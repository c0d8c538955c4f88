// What the potter measured. Each number stays in the scale that she typed it in, so switching
// scales back and forth never changes it.
import json { Json }
import ./scales { PerHour, Rate, Temperature }

// How fast the kiln heats at full power, and cools with the power off, from the top of the band
// before this one up to `top`.
pub data Band { top: Temperature, heating: Rate, cooling: Rate }

pub type Kiln { pub readonly bands: List<Band> }
  claim not @bands.is_empty()
  claim is_ascending(@bands)

pub Band is Json
pub Kiln is Json

fn is_ascending(bands: [Band]) -> Bool {
  every i in 1..bands.size { bands[i - 1].top.ticks() < bands[i].top.ticks() }
}

// Returns none if there are no bands, or if two of them end at the same temperature.
pub fn Kiln.from_bands(bands: [Band]) -> Kiln? {
  sorted = bands.sorted_by(band => band.top.ticks())
  if sorted.is_empty() or not is_ascending(sorted) { return none }
  Kiln { bands: sorted }
}

pub fn Kiln.with_band(self, index: Int, band: Band) -> Kiln? {
  Kiln.from_bands(@bands[..index] + [band] + @bands[index + 1..])
}

pub fn Kiln.without_band(self, index: Int) -> Kiln? {
  Kiln.from_bands(@bands[..index] + @bands[index + 1..])
}

// Halves the widest band. Both halves keep its rates, so the prediction stays as it was.
pub fn Kiln.with_another_band(self) -> Kiln? {
  floors = [0] + @bands.map(band => band.top.ticks())
  spans = List.filled_by(@bands.size, i => (floors[i], @bands[i]))
  (floor, widest) = try spans.max_by(((bottom, band)) => band.top.ticks() - bottom)
  scale = widest.top.scale
  middle = widest.top.degrees - (widest.top.ticks() - floor) / scale.ticks / 2
  Kiln.from_bands(@bands + [Band { ..widest, top: try Temperature.checked(middle, scale) }])
}

pub fn Kiln.hottest_measured(self) -> Temperature { @bands[@bands.size - 1].top }

// These are plausible figures to start from, and not measurements of any real kiln.
pub table Typical | label: Str {
  test_kiln       | "Small test kiln"
  studio          | "Studio kiln"
  worn            | "Worn elements"
}

pub fn Typical.kiln(self) -> Kiln {
  rows: List<(Int, PerHour, PerHour)> = match self {
    :test_kiln => [(600, 600, 140), (1000, 400, 330), (1150, 280, 560), (1300, 180, 800)]
    :studio => [(600, 320, 55), (1000, 190, 140), (1150, 130, 260), (1300, 85, 400)]
    :worn => [(600, 240, 50), (1000, 130, 130), (1150, 75, 240), (1300, 35, 370)]
  }

  bands = rows.map(((top, heating, cooling)) => Band {
    top: Temperature { degrees: top, scale: :celsius },
    heating: Rate { per_hour: heating, scale: :celsius },
    cooling: Rate { per_hour: cooling, scale: :celsius },
  })

  Kiln.from_bands(bands) else panic("a typical kiln's bands all differ")
}
