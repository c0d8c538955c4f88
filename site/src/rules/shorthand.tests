// Short ways for tests to write temperatures and segments.
import ./kiln { Band, Kiln }
import ./scales { PerHour, Rate, Temperature }
import ./segments { Segment, Speed }
import ./steps { Minutes, Step }

pub fn celsius(degrees: Int) -> Temperature { Temperature { degrees, scale: :celsius } }
pub fn fahrenheit(degrees: Int) -> Temperature { Temperature { degrees, scale: :fahrenheit } }

pub fn to(degrees: Int, hold: Minutes = 0, is_protected: Bool = false) -> Step {
  Step { target: celsius(degrees), pace: :full, hold, is_protected }
}

pub fn ramp(rate: PerHour, target: Int, hold: Minutes = 0, is_protected: Bool = false) -> Segment {
  Segment { speed: :per_hour(rate), target, hold, is_protected }
}

pub fn rush(target: Int, hold: Minutes = 0, is_protected: Bool = false) -> Segment {
  Segment { speed: :full, target, hold, is_protected }
}

// Keeps just what would be keyed in.
pub fn keyed(segments: [Segment]) -> List<(Speed, Int, Int)> {
  segments.map(it => (it.speed, it.target, Int(it.hold)))
}

pub fn band(top: Int, heating: PerHour, cooling: PerHour) -> Band {
  Band {
    top: celsius(top),
    heating: Rate { per_hour: heating, scale: :celsius },
    cooling: Rate { per_hour: cooling, scale: :celsius },
  }
}

// Its rates are whole degrees a minute, so that answers are easy to work out by hand.
pub fn plain_kiln() -> Kiln {
  bands = [band(620, 300, 60), band(1100, 120, 180), band(1300, 60, 360)]
  Kiln.from_bands(bands) else panic("the bands all differ")
}

// Makes each segment stand for a step of its own.
pub fn numbered(segments: [Segment]) -> List<Segment> {
  List.filled_by(segments.size, i => Segment { ..segments[i], first_step: i, last_step: i })
}

// A schedule with four dips. In the studio kiln, its falls have the indexes 3, 4, 6, 8 and 10.
pub fn rings() -> List<Segment> {
  numbered([
    ramp(100, 600),
    ramp(150, 1150),
    ramp(80, 1280, 10, true),
    rush(1100, 120, true),
    rush(1000),
    ramp(120, 1080, 60, true),
    rush(940),
    ramp(120, 1060, 45, true),
    rush(980),
    ramp(120, 1040, 30, true),
    rush(960),
    ramp(120, 1020, 20, true),
    ramp(60, 800),
  ])
}
