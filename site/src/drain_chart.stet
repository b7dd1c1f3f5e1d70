// A lot's allowance, draining along its journey.
import ../../share/allowance { minutes_text }
import ../../share/warm_time { Span, warm_minutes }
import ../../src/summary { Summary }
import ./drain { Stretch }

// `is_large` adds the scale and a bar for each spell, and labels every leg.
pub view DrainChart(lot: Summary, now: Moment, is_large: Bool = false) {
  live allowed = lot.product.allowance
  live spans = lot.spells.map(spell => spell.span(now))
  live signed_spans = (lot.signed_spells else []).map(spell => spell.span(now))
  live each_leg = drain.stretches(lot.journey, @spans + @signed_spans, now)
  live cut = if is_large { @each_leg } else { drain.for_card(@each_leg) }
  live used = warm_minutes(@spans)
  live spending = drain.spending(@cut, @spans)

  // The foot of the chart is the end of the allowance, unless a line goes past that.
  live depth: Int = max(@allowed, max(@used, warm_minutes(@signed_spans)))
  live line = points(@cut, @spans, @depth)

  <figure class="drain" class.large={is_large}>
    <div class="plot">
      <div class="mark amber" style.top="{height(@allowed, @depth) * 0.75}%">
        // Far over the allowance, the two marks are too close for both to have a label.
        if is_large and @depth <= 2 * @allowed { <span>"A quarter left"</span> }
      </div>
      <div class="mark limit" style.top="{height(@allowed, @depth)}%">
        if is_large { <span>"Allowance spent"</span> }
      </div>
      <svg
        viewBox="0 0 100 100"
        preserveAspectRatio="none"
        role="img"
        aria-label="{minutes_text(@used)} of {minutes_text(@allowed)} used along the journey"
      >
        <polygon points="{@line} 100,100 0,100"/>
        if lot.signed_spells is not none {
          <polyline class="signed" points={points(@cut, @signed_spans, @depth)}/>
        }
        <polyline class="current" points={@line}/>
      </svg>
      <div class="tip" style.top="{height(@used, @depth)}%"></div>
    </div>
    if is_large { <SpellBars cut={@cut} spans={@spans}/> }
    <ol class="stretches" style.--count="{@cut.size}">
      for i, stretch in @cut key i {
        spent = @spending[i]
        <li>
          <span>{stretch.label}</span>
          <span class="spent" class.nothing={spent == 0}>
            if spent == 0 { "No spells" } else { "−{minutes_text(spent)}" }
          </span>
        </li>
      }
    </ol>
  </figure>
}

view SpellBars(cut: [Stretch], spans: [Span]) {
  <div class="bars" aria-hidden="true">
    for i, placed in drain.lanes(spans) key i {
      (span, lane) = placed
      (left, right) = (drain.position(cut, span.from), drain.position(cut, span.to))
      <div
        style.grid-row-start="{lane + 1}"
        style.margin-left="{left}%"
        style.width="{right - left}%"
      ></div>
    }
  </div>
}

fn height(used: Int, depth: Int) -> F64 { 100.0 * F64(used) / F64(depth) }

fn points(cut: [Stretch], spans: [Span], depth: Int) -> Text {
  drain.corners(cut, spans)
    .map(it => "{it.x.to_fixed(1)},{height(it.used, depth).to_fixed(1)}")
    .join(" ")
}
