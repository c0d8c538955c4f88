// The dark panel that has the firing's main figures and its curve.
import ../plot { as_asked, from_peak }
import ../rules/conversion { Conversion, Plan }
import ../rules/prediction { lags_in, total_minutes }
import ../wording
import ./curve { Curve }

pub view Chamber(conversion: Conversion, plan: Plan) {
  var wants_zoom = false

  live predicted = conversion.ability.predict(plan.segments)
  live asked = as_asked(conversion.ability.predict(conversion.unlimited))
  live after_peak = from_peak(@predicted, conversion.peak.degrees)
  live is_zoomed = @wants_zoom and not @after_peak.is_empty()
  live minutes_lost = lags_in(@predicted).sum(lag => lag.minutes_lost)

  <section class="chamber dark screen-only" aria-label="Predicted curve">
    <header class="title-bar">
      <dl class="figures">
        <div><dt>"Peak"</dt><dd>{wording.temperature(conversion.peak)}</dd></div>
        <div>
          <dt>"In your kiln"</dt><dd>{wording.rounded_duration(total_minutes(@predicted))}</dd>
        </div>
        <div><dt>"Of which lag"</dt><dd>{wording.rounded_duration(@minutes_lost)}</dd></div>
        if plan.programs.size == 1 {
          <div><dt>"Segments"</dt><dd>"{plan.segments.size} of {plan.controller.slots}"</dd></div>
        } else {
          sizes = plan.programs.map(it => "{it.segments.size}")
          <div><dt>"Programs"</dt><dd>"{sizes.size} of {plan.controller.programs}"</dd></div>
          <div><dt>"Segments"</dt><dd>{sizes.join(" + ")}</dd></div>
        }
      </dl>
      <div class="segmented" role="group" aria-label="How much of the curve to show">
        <button class="small" aria-pressed={not @is_zoomed} on.click={@wants_zoom = false}>
          "Whole firing"
        </button>
        <button
          class="small"
          aria-pressed={@is_zoomed}
          disabled={@after_peak.is_empty()}
          on.click={@wants_zoom = true}
        >
          "From the peak"
        </button>
      </div>
    </header>
    <Curve
      whole={@predicted}
      predicted={if @is_zoomed { @after_peak } else { @predicted }}
      asked={if @is_zoomed { from_peak(@asked, written_for_peak(conversion)) } else { @asked }}
      plan={plan}
    />
    <ul class="legend">
      <li class="predicted">"Your kiln"</li>
      <li class="asked">"As written"</li>
      <li class="lagging">"Can't keep up"</li>
      <li class="protected">"Protected hold"</li>
      if plan.programs.size > 1 {
        <li class="join">
          if plan.controller.join == :linked { "Link" } else { "Hand-over" }
        </li>
      }
    </ul>
  </section>
}

// Gives the notes' temperature for the step that first reaches the peak, so that both curves start
// with the same step even if it was lowered.
fn written_for_peak(conversion: Conversion) -> Int {
  first = conversion.unlimited.first_where(it => it.target >= conversion.peak.degrees)
    else panic("the notes go at least as high as the peak")
  first.target
}
