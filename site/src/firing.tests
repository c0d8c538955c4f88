// Goes the whole way: a schedule is put into words, and the card's keys are pressed on a model of a
// number pad. The answers are worked out here with the schoolbook formulas, and none of the rules.
import test_tabs { css }
import ./reading/helpers as reading_helpers { is_hazard }
import ./reading/notes { read_notes }
import ./reading/remarks { Reason }
import ./rules/card { card_for }
import ./rules/controller { Join, ProgramCount, Slots }
import ./rules/hand_overs { hand_over_to }
import ./rules/kiln { Typical }
import ./rules/scales { Temperature }
import ./rules/whole_run { whole_run }
import ./views/helpers { open_with }

type Heat = Int where 0 <= it <= 2340
type Speed = Int where 1 <= it <= 9998
type Time = Int where 1 <= it <= 5999
type Tempo = fast | rate(Speed, Scale) | timed(Time)
type Lock = unsaid | protected | flexible
type Style = sentence | hold_first | shorthand | labels

data Stage { heat: Heat, scale: Scale, tempo: Tempo, hold: Time?, lock: Lock, style: Style }
type Stages = List<Stage> where 1 <= it.size <= 12

// What the controller holds for one segment. A rate of 9999 is full speed.
data Keyed { rate: Int, target: Int, minutes: Int }
data Wanted { keyed: Keyed, is_protected: Bool }

fn Stage.degrees(self) -> Int {
  if @scale == :celsius { 100 + @heat % 1301 } else { 212 + @heat }
}

fn Stage.degrees_in(self, scale: Scale) -> F64 {
  match (@scale, scale) {
    (:celsius, :fahrenheit) => F64(@degrees()) * 9.0 / 5.0 + 32.0
    (:fahrenheit, :celsius) => (F64(@degrees()) - 32.0) * 5.0 / 9.0
    else => F64(@degrees())
  }
}

fn Stage.words(self) -> Text {
  target = "{@degrees()}{@scale.symbol}"
  tempo = match @tempo {
    :fast => "fast"
    :rate(speed, scale) => "at {speed}{scale.symbol} an hour"
    :timed(minutes) => "over {minutes} minutes"
  }

  minutes = @hold else return "Go to {target} {tempo}."
  tag = if @lock == :unsaid { "" } else { " [{@lock.name}]" }
  match @style {
    :sentence =>
      "Take it to {target} {tempo}, and soak for {minutes / 60} h {minutes % 60} min{tag}."
    :hold_first => "Ramp {tempo} to {target}. Hold {minutes} minutes{tag} at that heat."
    :shorthand => "{tempo} → {target} hold {minutes / 60}:{(minutes % 60).zero_pad(2)}{tag}\n"
    // A ramp's time on a line of its own is left out and marked, so here it's beside its target.
    :labels if @tempo is :timed(_) => "Temp: {target} {tempo}\nHold: {minutes} min{tag}\n"
    :labels => "Ramp: {tempo}\nTemp: {target}\nHold: {minutes} min{tag}\n"
  }
}

// Holds that share a temperature have their own tests, so here each stage moves.
fn moving(drawn: [Stage]) -> List<Stage> {
  var stages = List<Stage>()
  for stage in drawn {
    last = stages.last()?.degrees_in(:celsius) else 20.0
    if (stage.degrees_in(:celsius) - last).abs() > 2.0 { stages.push(stage) }
  }

  stages
}

fn whole(amount: F64) -> Int { (amount + 1e-9).floor().to_int() else panic("it's finite") }

// Gives the peak in 45ths of a degree, which are whole in both scales.
fn peak_in(stages: [Stage], scale: Scale) -> Int {
  stages.map(it => whole(it.degrees_in(scale) * 45.0)).max() else panic("there's a stage")
}

fn settings_for(stages: [Stage], scale: Scale) -> List<Int> {
  stages.map(it => min(whole(it.degrees_in(scale) + 0.5), peak_in(stages, scale) / 45))
}

// `ceiling` is the kiln's limit, in whole degrees of `scale`.
fn wanted_for(stages: [Stage], scale: Scale, ceiling: Int = 9999) -> List<Wanted> {
  (peak, settings) = (peak_in(stages, scale), settings_for(stages, scale))
  var wanted = List<Wanted>(), has_peaked = false, was_rising = true
  var from = if scale == :celsius { 20 } else { 68 }
  for index, stage in stages {
    target = min(settings[index], ceiling)
    exact = match stage.tempo {
      :fast => 9999.0
      :rate(speed, own) if own == scale => F64(speed)
      :rate(speed, own) => if own == :celsius { F64(speed) * 1.8 } else { F64(speed) / 1.8 }
      :timed(_) if target == from => 9999.0
      :timed(minutes) => F64((target - from).abs()) * 60.0 / F64(minutes)
    }

    rate = whole(exact + 0.5).clamp(1, 9999)
    if whole(stage.degrees_in(scale) * 45.0) == peak { has_peaked = true }
    is_locked = stage.lock == :protected or (stage.lock == :unsaid and has_peaked)
    keyed = Keyed { rate, target, minutes: stage.hold else 0 }
    next = Wanted { keyed, is_protected: is_locked and stage.hold is not none }
    if target == from {
      stay_at_limit(edit wanted, next)
      continue
    }

    is_one_ramp = wanted.last()?.keyed == Keyed { rate, target: from, minutes: 0 }
    if is_one_ramp and was_rising == (target > from) { _ = wanted.pop() }
    wanted.push(next)
    (was_rising, from) = (target > from, target)
  }

  wanted
}

// Two steps at the limit share a segment, unless that changes a protected hold or is too long.
fn stay_at_limit(edit wanted: List<Wanted>, next: Wanted) {
  last = copy wanted[wanted.size - 1]
  minutes = last.keyed.minutes + next.keyed.minutes
  if minutes > 5999 or [last, next].any(it => it.is_protected and it.keyed.minutes != minutes) {
    wanted.push(next)
  } else {
    is_protected = last.is_protected or next.is_protected
    wanted[wanted.size - 1] = Wanted { keyed: Keyed { ..last.keyed, minutes }, is_protected }
  }
}

// Digits slide in from the right of a display of four, and Enter moves to the next prompt.
fn pressed(keys: [Text]) -> List<Keyed> {
  var entered = List<Int>(), display = 0
  for key in keys {
    if key == "Enter" {
      entered.push(replace(edit display, 0))
    } else {
      display = (display * 10 + (key.to_int() else panic("a pad has only digits"))) % 10_000
    }
  }

  if entered.size != 1 + 3 * entered[0] { panic("the count isn't that of the segments") }
  entered[1..].chunks(3).map(it => {
    Keyed { rate: it[0], target: it[1], minutes: it[2] / 100 * 60 + it[2] % 100 }
  })
}

fn converted(stages: [Stage], controller: Controller, limit: Limit? = none) -> Conversion {
  reading = read_notes(stages.map(it => it.words()).join(" "))
  warnings =
    reading.remarks.map(it => it.reason).filter(it => it.severity != :guess and not is_hazard(it))
  long_holds = stages.count(it => it.hold is some(minutes) and minutes > 12 * 60)
  if warnings != List.filled(long_holds, Reason.long_hold) {
    panic("only long holds and hazards need a look")
  }

  conversion_for(reading, Typical.studio.kiln(), controller, limit) else panic("it's usable")
}

// Gives what each program holds once its card is keyed in. A refusal has no programs.
fn programs_in(conversion: Conversion) -> List<List<Keyed>> {
  plan = conversion.plan() else return []
  plan.programs.map(card_for).map(card => {
    pressed(
      card.count.keys + card.lines.flat_map(it => it.rate.keys + it.target.keys + it.hold.keys)
    )
  })
}

fn keyed_in(stages: [Stage], scale: Scale, slots: Slots) -> List<Keyed>? {
  programs = programs_in(converted(stages, Controller { panel: :number_pad, scale, slots }))
  if programs.size > 1 { panic("only one program can be spared") }
  programs.first()
}

test "the keys give the schedule that was written, if there's room for it" (
  drawn: Stages,
  scale: Scale,
) {
  stages = moving(drawn)
  expect keyed_in(stages, scale, 32) == wanted_for(stages, scale).map(it => it.keyed)
}

type FewSlots = Int where 1 <= it <= 8

test "with less room, they still give the peak and the protected holds, or there's no card" (
  drawn: Stages,
  scale: Scale,
  slots: FewSlots,
) {
  stages = moving(drawn)
  wanted = wanted_for(stages, scale)
  peak = wanted.map(it => it.keyed.target).max()
  needed = wanted.filter(it => it.is_protected or it.keyed.target == peak)
  found = keyed_in(stages, scale, slots)
  expect (found is none) == (needed.size > slots)

  keyed = found else return
  expect keyed.size == min(wanted.size, slots) and keyed.map(it => it.target).max() == peak
  expect is_in_order(needed.map(it => it.keyed), keyed)
  expect is_in_order(keyed, wanted.map(it => it.keyed))
}

// Says whether `all` has each of these temperatures and holds in turn.
fn is_in_order(these: [Keyed], all: [Keyed]) -> Bool {
  var found = 0
  for keyed in all {
    next = these.get(found) else break
    if (next.target, next.minutes) == (keyed.target, keyed.minutes) { found += 1 }
  }

  found == these.size
}

test "so do the keys that the page draws" with test_tabs {
  stages = [
    Stage {
      heat: 0,
      scale: :fahrenheit,
      tempo: :rate(100, :celsius),
      hold: 61,
      lock: :protected,
      style: :labels,
    },
    Stage {
      heat: 2138,
      scale: :fahrenheit,
      tempo: :timed(431),
      hold: 5,
      lock: :unsaid,
      style: :sentence,
    },
    Stage {
      heat: 1001,
      scale: :celsius,
      tempo: :fast,
      hold: 600,
      lock: :flexible,
      style: :shorthand,
    },
    Stage {
      heat: 700,
      scale: :celsius,
      tempo: :rate(100, :fahrenheit),
      hold: none,
      lock: :unsaid,
      style: :sentence,
    },
  ]
  scale = each(Scale.celsius, Scale.fahrenheit)
  tab = open_with(stages.map(it => it.words()).join(" "))
  tab.click("Entry card")
  tab.click(scale.symbol)
  expect pressed(tab.texts(css(".entry kbd"))) == wanted_for(stages, scale).map(it => it.keyed)
}

fn controller_with(programs: ProgramCount, slots: Slots, join: Join, scale: Scale) -> Controller {
  Controller { panel: :number_pad, scale, slots, programs, join }
}

test "linked programs are one long program, cut where each is full" (drawn: Stages, scale: Scale) {
  stages = moving(drawn)
  for slots in 1..=4 {
    for programs in 1..=4 {
      found = programs_in(converted(stages, controller_with(programs, slots, :linked, scale)))
      long = keyed_in(stages, scale, programs * slots) else []
      expect found.flat_map(it => it) == long
      expect found.map(it => Int(it.size)) == long.chunks(slots).map(it => Int(it.size))
    }
  }
}

// Lets the studio kiln cool a degree at a time. Returns none if `fall` needs its power on.
fn minutes_off(from: Int, fall: Keyed, scale: Scale) -> F64? {
  if fall.target >= from { return none }
  bands: List<(Int, Int)> = match scale {
    :celsius => [(600, 55), (1000, 140), (1150, 260), (1400, 400)]
    :fahrenheit => [(1112, 99), (1832, 252), (2102, 468), (2552, 720)]
  }

  var minutes = 0.0
  for degrees in fall.target + 1..=from {
    (_, own) = bands.first_where(it => degrees <= it.0) else panic("no kiln is that hot")
    if fall.rate < own { return none }
    minutes += 60.0 / F64(own)
  }

  minutes
}

fn window_at(wanted: [Keyed], index: Int, scale: Scale) -> Int? {
  if index == wanted.size - 1 and wanted[index].minutes == 0 { return none }
  window = whole((try minutes_off(wanted[index - 1].target, wanted[index], scale)) + 0.5)
  if window >= 10 { window } else { none }
}

// Gives the most segments that can be kept from `start` on, or none if something needed can't be.
fn most_kept(wanted: [Wanted], start: Int, programs: Int, slots: Int, scale: Scale) -> Int? {
  if start == wanted.size { return 0 }
  if programs == 0 { return none }
  all = wanted.map(it => it.keyed)
  peak = all.map(it => it.target).max()
  var counts = List<Int>()
  for end in start + 1..=all.size {
    if end < all.size and window_at(all, end, scale) is none { continue }
    var needed = 0
    for i in start..end {
      is_at_join = (i == start and start > 0) or (i + 1 == end and end < all.size)
      if is_at_join or wanted[i].is_protected or all[i].target == peak { needed += 1 }
    }

    if needed <= slots and most_kept(wanted, end, programs - 1, slots, scale) is some(rest) {
      counts.push(min(end - start, slots) + rest)
    }
  }

  counts.max()
}

test "by hand, the kiln is only off where it would fall anyway, and all that can be kept is" (
  drawn: Stages,
  scale: Scale,
) {
  stages = moving(drawn)
  wanted = wanted_for(stages, scale)
  all = wanted.map(it => it.keyed)
  peak = all.map(it => it.target).max()
  needed = wanted.filter(it => it.is_protected or it.keyed.target == peak).map(it => it.keyed)
  for slots in 1..=4 {
    for programs in 1..=4 {
      conversion = converted(stages, controller_with(programs, slots, :by_hand, scale))
      found = programs_in(conversion)
      keyed = found.flat_map(it => it)
      expect keyed.size == (most_kept(wanted, 0, programs, slots, scale) else 0)
      plan = conversion.plan() else continue
      expect found.size <= programs and found.all(it => it.size <= slots)
      expect is_in_order(needed, keyed) and is_in_order(keyed, all)

      for next in 1..found.size {
        (last, fall) = (found[next - 1][found[next - 1].size - 1], found[next][0])
        told = hand_over_to(next, plan, conversion.ability)
        expect (told.ends_at, told.start_by) == (last.target, fall.target)
        expect any i in 1..all.size {
          all[i] == fall
            and (all[i - 1].target, all[i - 1].minutes) == (last.target, last.minutes)
            and window_at(all, i, scale) == told.window
        }
      }
    }
  }
}

test "the programs that are advised lose nothing, and fewer would" (drawn: Stages, scale: Scale) {
  stages = moving(drawn)
  all = wanted_for(stages, scale).map(it => it.keyed)
  for slots in 1..=4 {
    advice = whole_run(converted(stages, controller_with(1, slots, :by_hand, scale)), slots)
    for (join, advised) in [(Join.linked, advice.linked), (Join.by_hand, advice.by_hand)] {
      for programs in 1..=4 {
        found = programs_in(converted(stages, controller_with(programs, slots, join, scale)))
        expect (found.flat_map(it => it) == all) == (advised is some(it) and programs >= it)
      }
    }
  }
}

type Nudge = Int where -2 <= it <= 2

// The limit is near one of the stages, where a slip in rounding would show.
data Cap { near: Heat, nudge: Nudge, scale: Scale }

fn Cap.limit_for(self, stages: [Stage]) -> Limit {
  degrees = whole(stages[@near % stages.size].degrees_in(@scale)) + @nudge
  (low, high) = if @scale == :celsius { (600, 1400) } else { (1112, 2552) }
  Temperature { degrees: degrees.clamp(low, high), scale: @scale }
}

fn ceiling_of(limit: Limit, scale: Scale) -> Int {
  match (limit.scale, scale) {
    (:celsius, :fahrenheit) => whole(F64(limit.degrees) * 1.8 + 32.0)
    (:fahrenheit, :celsius) => whole((F64(limit.degrees) - 32.0) / 1.8)
    else => limit.degrees
  }
}

// Small numbers are drawn most, and those would be cooler than any limit.
fn scattered(drawn: [Stage]) -> List<Stage> {
  moving(List.filled_by(drawn.size, i => Stage {
    ..drawn[i],
    heat: (drawn[i].heat * 397 + 1000 * i + 900) % 2341,
  }))
}

fn unlocked_above(ceiling: Int, stages: [Stage], scale: Scale) -> List<Stage> {
  stages.map(it => {
    if whole(it.degrees_in(scale)) > ceiling { Stage { ..it, lock: :flexible } } else { it }
  })
}

test "under a limit, the keys give the lowered schedule, and each lowered step is listed" (
  drawn: Stages,
  cap: Cap,
  scale: Scale,
) {
  limit = cap.limit_for(scattered(drawn))
  ceiling = ceiling_of(limit, scale)
  stages = unlocked_above(ceiling, scattered(drawn), scale)
  conversion = converted(stages, controller_with(1, 32, :by_hand, scale), limit: limit)
  expect programs_in(conversion)
    == [wanted_for(stages, scale, ceiling: ceiling).map(it => it.keyed)]

  settings = settings_for(stages, scale)
  expect conversion.lowered.map(it => (it.index, it.from.degrees, it.to.degrees))
    == List.filled_by(stages.size, i => (Int(i), settings[i], ceiling)).filter(it => it.1 > ceiling)
}

test "there's no card just if a protected hold is a degree above the limit, given room" (
  drawn: Stages,
  cap: Cap,
  scale: Scale,
) {
  stages = scattered(drawn)
  limit = cap.limit_for(stages)
  peak = peak_in(stages, scale)
  is_too_hot = any i, stage in stages {
    has_peaked = stages[..i + 1].any(it => whole(it.degrees_in(scale) * 45.0) == peak)
    is_locked = stage.lock == :protected or (stage.lock == :unsaid and has_peaked)
    is_locked
      and stage.hold is not none
      and whole(stage.degrees_in(scale)) > ceiling_of(limit, scale)
  }

  expect (converted(stages, controller_with(4, 32, :linked, scale), limit: limit).plan() is none)
    == is_too_hot
}

test "with less room, it's the lowered schedule that's fitted and cut" (
  drawn: Stages,
  cap: Cap,
  scale: Scale,
) {
  limit = cap.limit_for(scattered(drawn))
  ceiling = ceiling_of(limit, scale)
  stages = unlocked_above(ceiling, scattered(drawn), scale)
  wanted = wanted_for(stages, scale, ceiling: ceiling)
  needed = wanted.filter(it => it.is_protected or it.keyed.target == ceiling).map(it => it.keyed)
  for slots in 1..=4 {
    for programs in 1..=4 {
      controller = controller_with(programs, slots, :by_hand, scale)
      keyed = programs_in(converted(stages, controller, limit: limit)).flat_map(it => it)
      expect keyed.size == (most_kept(wanted, 0, programs, slots, scale) else 0)
      expect keyed.is_empty() or is_in_order(needed, keyed)
      expect is_in_order(keyed, wanted.map(it => it.keyed))
    }
  }
}

test "a limit at or above the peak changes no program" (
  drawn: Stages,
  controller: Controller,
  limit_scale: Scale,
) {
  stages = scattered(drawn)
  degrees =
    max(peak_in(stages, limit_scale).ceil_div(45), if limit_scale == :celsius { 600 } else { 1112 })
  limit = Temperature { degrees, scale: limit_scale }
  expect converted(stages, controller, limit: limit) == converted(stages, controller)
}
