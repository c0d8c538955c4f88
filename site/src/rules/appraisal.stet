// Estimates how much a firing would suffer without one of its segments. A glaze responds to how
// long it spends at each temperature, so that's what is compared, on the kiln's predicted curve.
// The weights are rules of thumb.
import ./prediction { Ability, Leg, total_minutes, whole }
import ./scales { PerHour, Scale }
import ./segments { Segment, Speed, can_be_keyed, is_within, speed_to_cover, start_of }

// Temperatures in this file's constants are in Celsius.
const zone_width = 25
const zone_count = Scale.celsius.hottest / zone_width + 1
const crystal_heat = 1050.0

// Steam and quartz inversion can crack a pot that's hurried below here.
pub const fragile_below = 600

// Each dip or reheat leaves a ring in the crystals. Losing one counts as this many minutes.
const harm_of_lost_turn = 40.0

pub data Appraiser { wanted: List<Segment>, ability: Ability, fastest: PerHour }

// `speed` is the best one for the segment that takes over.
pub data Removal { speed: Speed, harm: F64 }

pub fn Appraiser.appraise(self, program: [Segment], index: Int) -> Removal {
  claim if can_be_keyed(@wanted, @fastest) { is_within(result.speed, @fastest) }

  from = start_of(program, index, @ability.scale.room)
  gone = program[index]
  next = program.get(index + 1) else {
    ending = @wanted.filter(it => it.first_step >= gone.first_step)
    harm = @harm(from, ending, cooling_off(from, ending)) - @harm_so_far(from, gone)
    return Removal { speed: :full, harm }
  }

  so_far = @harm_so_far(from, gone) + @harm_so_far(gone.target, next)
  replaced = gone.originals(@wanted) + next.originals(@wanted)
  removals = @speeds_to_try(from, replaced).map(speed => {
    Removal { speed, harm: @harm(from, replaced, Segment { ..next, speed }) - so_far }
  })

  removals.min_by(removal => whole(removal.harm * 100.0)) else panic("there's always a speed")
}

// These are the notes' last and first speeds, and the one that arrives when the notes would.
fn Appraiser.speeds_to_try(self, from: Int, replaced: [Segment]) -> List<Speed> {
  last = replaced[replaced.size - 1]
  travel = whole(total_minutes(@ability.predict_from(from, replaced))) - last.hold
  on_time = speed_to_cover((last.target - from).abs(), travel).at_most(@fastest)
  [last.speed, replaced[0].speed, on_time]
}

fn Appraiser.harm_so_far(self, from: Int, segment: Segment) -> F64 {
  replaced = segment.originals(@wanted)
  if replaced.size == 1 { 0.0 } else { @harm(from, replaced, segment) }
}

fn Appraiser.harm(self, from: Int, replaced: [Segment], stand_in: Segment) -> F64 {
  before = minutes_by_zone(@ability, from, replaced)
  after = minutes_by_zone(@ability, from, [stand_in])
  var harm = F64(turns_in(from, replaced).size) * harm_of_lost_turn
  for zone in 0..zone_count {
    change = after[zone] - before[zone]
    if change != 0.0 {
      harm += change.abs() * weight_of(zone * zone_width, change < 0.0)
    }
  }

  harm
}

// A minute counts twice as much for every 100 degrees hotter.
fn weight_of(celsius: Int, is_hurried: Bool) -> F64 {
  if is_hurried and celsius < fragile_below { return 1.0 }
  max(0.1, 2.0.pow((F64(celsius) - crystal_heat) / 100.0))
}

// What happens in place of a program's last segments is that the kiln cools by itself.
pub fn cooling_off(from: Int, ending: [Segment]) -> Segment {
  Segment { speed: :full, target: min(from, ending[ending.size - 1].target) }
}

// Returns the temperatures at which the firing changes direction.
pub fn turns_in(from: Int, segments: [Segment]) -> List<Int> {
  var path = [from] + segments.map(it => it.target)
  path.dedup()
  var turns = List<Int>()
  for i in 1..path.size - 1 {
    if (path[i] > path[i - 1]) != (path[i + 1] > path[i]) { turns.push(path[i]) }
  }

  turns
}

// Says whether any fragile zone loses more than a twentieth of its time.
pub fn is_hurried(ability: Ability, from: Int, replaced: [Segment], stand_in: Segment) -> Bool {
  before = minutes_by_zone(ability, from, replaced)
  after = minutes_by_zone(ability, from, [stand_in])
  any zone in 0..fragile_below / zone_width { after[zone] < before[zone] * 0.95 }
}

fn minutes_by_zone(ability: Ability, from: Int, segments: [Segment]) -> List<F64> {
  var minutes = List.filled(zone_count, 0.0)
  for leg in ability.predict_from(from, segments) { spread(edit minutes, leg, ability.scale) }
  minutes
}

// Shares a leg's time among the zones that it passes through.
fn spread(edit minutes: List<F64>, leg: Leg, scale: Scale) {
  width = zone_width * Scale.celsius.ticks
  low = (min(leg.from, leg.to) - scale.freezing) * scale.ticks
  high = (max(leg.from, leg.to) - scale.freezing) * scale.ticks
  for zone in low / width..=high / width {
    overlap = min(high, (zone + 1) * width) - max(low, zone * width)
    minutes[zone] += leg.minutes * if leg.is_hold() { 1.0 } else { F64(overlap) / F64(high - low) }
  }
}
