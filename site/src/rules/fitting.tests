import ./prediction { Ability }
import ./segments { Speed }
import ./shorthand { keyed, numbered, plain_kiln, ramp, rush }

fn fitted(
  segments: [Segment],
  slots: Size,
  anchors: Anchors = Anchors { peak: 1280 },
) -> List<(Speed, Int, Int)>? {
  wanted = numbered(segments)
  appraiser = Appraiser { wanted, ability: Ability(plain_kiln(), :celsius), fastest: 999 }
  keyed(try fit(wanted, anchors, slots, appraiser))
}

test "two climbs take the slower rate, so that cold pots aren't hurried" {
  expect fitted([ramp(100, 620), ramp(120, 1100), ramp(30, 1280)], 2)
    == keyed([ramp(100, 1100), ramp(30, 1280)])
}

test "a short hold on the way down is smoothed into a ramp that takes as long" {
  // Each drop takes 4 minutes, so that's 24 degrees in half an hour.
  (first, last) = (rush(1099, 60, true), rush(1075, 60, true))
  expect fitted([rush(1280), first, rush(1087, hold: 22), last], 3)
    == keyed([rush(1280), first, ramp(48, 1075, 60, true)])
}

test "two rates that are both beyond the kiln are merged first, since that costs nothing" {
  expect fitted([ramp(45, 620), ramp(50, 1100), ramp(500, 1200), ramp(90, 1280)], 3)
    == keyed([ramp(45, 620), ramp(50, 1100), ramp(90, 1280)])
}

test "a lost hold isn't made up for by lingering near the peak" {
  growth = rush(1050, hold: 60, is_protected: true)
  expect fitted([rush(1280), rush(1100, hold: 90), growth], 2) == keyed([rush(1280), growth])
}

test "a last drop that the kiln would make anyway goes before a halo's dip" {
  kept = [rush(1280), rush(1100, 60, true), rush(950), rush(1060, 45, true)]
  expect fitted(kept + [ramp(200, 800)], 4) == keyed(kept)
}

test "there's no program if the peak and the protected holds don't fit" {
  wanted = [rush(1280), rush(1100, 60, true), rush(1050, 45, true)]
  expect fitted(wanted, 3) == keyed(wanted)
  expect fitted(wanted, 2) is none
}

test "a program that opens with a fall keeps it as it is" {
  wanted = [rush(940), ramp(170, 900), ramp(120, 1060, 45, true)]
  anchors = Anchors { peak: 1280, opening: 0 }
  expect fitted(wanted, 2, anchors: anchors) == keyed([wanted[0], wanted[2]])
  expect fitted(wanted, 1, anchors: anchors) is none
}

test "a program that hands over keeps its last segment" {
  wanted = [rush(1280), rush(1100, hold: 90), ramp(200, 800)]
  expect fitted(wanted, 2) == keyed(wanted[..2])

  anchors = Anchors { peak: 1280, closing: 2 }
  kept = fitted(wanted, 2, anchors: anchors) else panic("two segments fit")
  expect kept.map(it => it.1) == [1280, 800]
  expect fitted(wanted, 1, anchors: anchors) is none
}
