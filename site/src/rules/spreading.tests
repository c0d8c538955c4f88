import ./controller { Join, ProgramCount, Slots }
import ./kiln { Typical }
import ./prediction { Ability }
import ./shorthand { keyed, numbered, ramp, rings, rush }

fn spread_over(
  merged: [Segment],
  programs: ProgramCount,
  slots: Slots,
  join: Join,
) -> List<List<Segment>> {
  controller = Controller { panel: :number_pad, scale: :celsius, slots, programs, join }
  ability = Ability(Typical.studio.kiln(), :celsius)
  spread(merged, 1280, controller, Appraiser { wanted: merged, ability, fastest: 9998 }) else []
}

fn sizes(merged: [Segment], programs: ProgramCount, slots: Slots, join: Join) -> List<Int> {
  spread_over(merged, programs, slots, join).map(it => Int(it.size))
}

test "linked programs are filled in turn, and only those that are needed" {
  expect spread_over(rings(), each(2, 4), 8, :linked) == [rings()[..8], rings()[8..]]
  expect sizes(rings(), 4, 4, :linked) == [4, 4, 4, 1]
  expect sizes(rings(), 1, 3, :linked) == []
}

test "they're fitted as one long program would be" {
  [first, second] = spread_over(rings(), 2, 6, :linked) else panic("expected two programs")
  expect [first + second] == spread_over(rings(), 1, 12, :by_hand)
  expect keyed(first[1..2]) == keyed([ramp(150, 1280, 10)])

  tight = spread_over(rings(), 2, 3, :linked)
  expect tight.map(it => it.count(segment => segment.is_protected)) == [3, 3]
}

test "programs that are started by hand begin with falls" {
  expect spread_over(rings(), 2, 8, :by_hand) == [rings()[..6], rings()[6..]]
  expect sizes(rings(), 4, 4, :by_hand) == [3, 3, 4, 3]
  expect sizes(rings(), 2, 3, :by_hand) == []
}

test "each is fitted by itself" {
  [first, second] = spread_over(rings(), 2, 6, :by_hand) else panic("expected two programs")
  expect first == rings()[..6] and second.size == 6 and second[0] == rings()[6]
}

test "a schedule that fits in one program has just one" {
  expect spread_over(rings(), 4, 13, each(Join.linked, Join.by_hand)) == [rings()]
}

test "a last drop with no hold is lost, and doesn't get a program" {
  merged = numbered([ramp(100, 600), ramp(150, 1280, 10, true), rush(800)])
  expect spread_over(merged, 2, 2, :by_hand) == [merged[..2]]
}

test "sixty segments fill four programs" {
  dips = List.filled(29, [rush(1000), ramp(120, 1100, 10, true)]).flat_map(it => it)
  merged = numbered([ramp(150, 1280, 10, true)] + dips + [ramp(60, 800)])
  expect sizes(merged, 4, 16, :linked) == [16, 16, 16, 12]
  expect sizes(merged, 4, 16, :by_hand) == [15, 16, 16, 13]
}
