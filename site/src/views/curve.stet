// The lines are SVG that stretches to any size. The labels are HTML over it, so they don't stretch.
import ../explanations { segment_title }
import ../plot { Frame, Spot, minute_of, spot_at, timeline }
import ../rules/conversion { Plan }
import ../rules/places { first_index, place_of }
import ../rules/prediction { Leg, total_minutes }
import ../rules/scales { Scale, Temperature }
import ../wording

const minutes_per_key = 15.0

// Roughly what a kiln looks like through its spyhole.
table Glow | celsius: Int | color: Literal {
  yellow   | 1300         | "#ffd778"
  orange   | 1050         | "#ff8f33"
  cherry   | 800          | "#dd3f18"
  dull     | 550          | "#7d1d12"
  dark     | 20           | "#2a1612"
}

// `predicted` is the part of the `whole` firing that's drawn.
pub view Curve(whole: List<Leg>, predicted: List<Leg>, asked: List<Leg>, plan: Plan) {
  var pointed_minute: F64? = none

  frame = Frame.around(predicted, asked) else return
  scale = plan.controller.scale
  fn move_by(minutes: F64) {
    @pointed_minute = ((@pointed_minute else 0.0) + minutes).clamp(0.0, total_minutes(predicted))
  }

  <div
    class="plot"
    class.spread={plan.programs.size > 1}
    tabindex="0"
    role="group"
    aria-label="Temperature over time. The left and right arrow keys read along the curve."
    on.pointermove={@pointed_minute = event.x / event.width * F64(frame.hours * 60)}
    on.pointerleave={@pointed_minute = none}
    on.blur={@pointed_minute = none}
    on.keydown.right={move_by(minutes_per_key)}
    on.keydown.left={move_by(-minutes_per_key)}
  >
    <Axes frame={frame} scale={scale}/>
    <Lines frame={frame} predicted={predicted} asked={asked} plan={plan}/>
    <SegmentNumbers frame={frame} legs={predicted} plan={plan}/>
    if plan.programs.size > 1 {
      <Programs frame={frame} shown={predicted} whole={whole} plan={plan}/>
    }
    <div role="status">
      if @pointed_minute is some(minute) and spot_at(predicted, minute) is some(spot) {
        <Readout frame={frame} spot={spot} plan={plan}/>
      }
    </div>
  </div>
}

view Axes(frame: Frame, scale: Scale) {
  for degrees in frame.degree_marks() {
    <div class="degree-mark" aria-hidden="true" style.top="{frame.y(degrees)}%">
      <span>{wording.degrees(degrees, scale)}</span>
    </div>
  }
  for hour in frame.hour_marks() {
    <div class="hour-mark" aria-hidden="true" style.left="{frame.x(F64(hour * 60))}%">
      "{hour} h"
    </div>
  }
}

view Lines(frame: Frame, predicted: [Leg], asked: [Leg], plan: Plan) {
  <svg viewBox="0 0 100 100" preserveAspectRatio="none" aria-hidden="true">
    <GlowGradient frame={frame} scale={plan.controller.scale}/>
    <polygon
      class="glow"
      fill="url(#glow)"
      points="{frame.points(predicted)} {frame.x(total_minutes(predicted))},100 0,100"
    />
    <polyline class="asked" points={frame.points(asked)}/>
    <polyline class="predicted" points={frame.points(predicted)}/>
    for i, stretch in timeline(predicted) key i {
      leg = stretch.leg
      is_protected = leg.is_hold() and plan.segments[leg.segment].is_protected
      if not is_protected and not leg.is_lagging() { continue }
      <line
        class={if is_protected { "protected" } else { "lagging" }}
        x1={frame.x(stretch.start)}
        y1={frame.y(leg.from)}
        x2={frame.x(stretch.end())}
        y2={frame.y(leg.to)}
      />
    }
  </svg>
}

view GlowGradient(frame: Frame, scale: Scale) {
  (hot, cold) = (Glow.yellow.celsius, Glow.dark.celsius)
  top = Temperature { degrees: hot, scale: :celsius }.to(scale).degrees

  <linearGradient
    id="glow"
    gradientUnits="userSpaceOnUse"
    x1="0"
    x2="0"
    y1={frame.y(top)}
    y2={frame.y(scale.room)}
  >
    for glow in Glow.all {
      <stop offset={F64(hot - glow.celsius) / F64(hot - cold)} stop-color={glow.color}/>
    }
  </linearGradient>
}

// A strip along the bottom shows which segment is running.
view SegmentNumbers(frame: Frame, legs: [Leg], plan: Plan) {
  for index in Set.of(legs.map(leg => leg.segment)) {
    start = total_minutes(legs.filter(leg => leg.segment < index))
    length = total_minutes(legs.filter(leg => leg.segment == index))
    <div
      class="segment-span"
      aria-hidden="true"
      style.left="{frame.x(start)}%"
      style.width="{frame.x(length)}%"
    >
      <span>"{place_of(plan, index).segment + 1}"</span>
    </div>
  }
}

// A second strip shows which program is running, and a line marks each join.
view Programs(frame: Frame, shown: [Leg], whole: [Leg], plan: Plan) {
  for program in 0..plan.programs.size {
    start = minute_of(first_index(plan, program), shown, whole)
    end = minute_of(first_index(plan, program + 1), shown, whole) else continue
    if program > 0 and start is some(minute) {
      <div class="join" aria-hidden="true" style.left="{frame.x(minute)}%"></div>
    }
    <div
      class="program-span"
      aria-hidden="true"
      style.left="{frame.x(start else 0.0)}%"
      style.width="{frame.x(end - (start else 0.0))}%"
    >
      <span><span class="word">"Program "</span>"{program + 1}"</span>
    </div>
  }
}

view Readout(frame: Frame, spot: Spot, plan: Plan) {
  (x, leg, scale) = (frame.x(spot.minutes), spot.leg, plan.controller.scale)
  verb = if leg.to > leg.from { "heating" } else { "cooling" }
  doing = if leg.is_hold() { "holding" } else { "{verb} at {wording.rate(leg.per_hour(), scale)}" }

  <div class="cursor" class.flipped={x > 50.0} style.left="{x}%">
    <i style.top="{frame.y(spot.degrees)}%"></i>
    <p class="readout">
      <b>"{wording.degrees(spot.degrees, scale)} at {wording.rounded_duration(spot.minutes)}"</b>
      <span>"{segment_title(plan, leg.segment)}, {doing}"</span>
    </p>
  </div>
}
