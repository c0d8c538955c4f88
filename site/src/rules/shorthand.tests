// Short ways for tests to write temperatures and segments.
import ./scales { PerHour, Temperature }
import ./segments { Segment, Speed }
import ./steps { Minutes }

pub fn celsius(degrees: Int) -> Temperature { Temperature { degrees, scale: :celsius } }
pub fn fahrenheit(degrees: Int) -> Temperature { Temperature { degrees, scale: :fahrenheit } }

pub fn ramp(rate: PerHour, target: Int, hold: Minutes = 0, is_protected: Bool = false) -> Segment {
  Segment { speed: :per_hour(rate), target, hold, is_protected }
}

pub fn rush(target: Int, hold: Minutes = 0, is_protected: Bool = false) -> Segment {
  Segment { speed: :full, target, hold, is_protected }
}

// Keeps just what would be keyed in.
pub fn keyed(segments: [Segment]) -> List<(Speed, Int, Int)> {
  segments.map(it => (it.speed, it.target, Int(it.hold)))
}
