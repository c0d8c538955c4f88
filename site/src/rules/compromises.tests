import ./controller { Controller, Slots }
import ./conversion { convert }
import ./kiln { Typical }
import ./scales { Rate, Scale, Temperature }
import ./shorthand { keyed, plain_kiln, rush, to }
import ./steps { Minutes, Step }

fn given_up(steps: [Step], slots: Slots) -> List<Compromise> {
  controller = Controller { panel: :number_pad, scale: :celsius, slots }
  compromises_in(convert(steps, plain_kiln(), controller, none))
}

test "a lost dip is reported with its hold and the time that it took" {
  steps = [to(1280), to(1100, 60, true), to(920, hold: 5), to(1040, 60, true)]
  expect given_up(steps, 4) == []
  [only] = given_up(steps, 3) else panic("expected one compromise")
  expect only.index == 2 and only.lost_turns == [920] and not only.is_hurried
  expect keyed(only.lost_holds) == keyed([rush(920, hold: 5)])
  expect only.minutes_added == 20.0 - (60.0 + 5.0 + 60.0)
}

test "losing a drying hold hurries the pots" {
  expect given_up([to(95, hold: 60), to(1280)], 1).map(it => it.is_hurried) == [true]
}

test "a program that ends early says so" {
  [only] = given_up([to(1280), to(800, hold: 30)], 1) else panic("expected one compromise")
  expect only.index is none and only.minutes_added == -30.0 and only.lost_holds.size == 1
}

type KeyedRate = Int where 1 <= it <= 9998
type FewSlots = Int where 1 <= it <= 6

test "every step and every minute of a hold is in the program or in a compromise" (
  choices: List<(Temperature, KeyedRate, Minutes, Bool)>,
  scale: Scale,
  slots: FewSlots,
  typical: Typical,
) {
  steps = [to(1200)] + choices.map(((target, per_hour, hold, is_protected)) => {
    Step { target, pace: :rate(Rate { per_hour, scale }), hold, is_protected }
  })

  conversion = convert(steps, typical.kiln(), Controller { panel: :arrow_keys, scale, slots }, none)
  plan = conversion.plan() else return
  found = compromises_in(conversion)
  lost = found.flat_map(it => it.lost_holds)
  expect (plan.segments + lost).sum(it => Int(it.hold)) == steps.sum(it => Int(it.hold))
  expect plan.segments.all(it => it.speed.at_most(999) == it.speed)

  var next_step = 0
  for segment in plan.segments + found.filter(it => it.index is none).flat_map(it => it.replaced) {
    expect segment.first_step == next_step
    next_step = segment.last_step + 1
  }

  expect next_step == steps.size
}
