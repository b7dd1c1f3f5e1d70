// The top of a lot's screen: what the lot is, and how its allowance stands.
import ../../share/allowance { minutes_text }
import ../../src/summary { Summary }
import ./drain_chart { DrainChart }
import ./gauge { Gauge, LevelBadges, TimeLeft }
import ./spell_text { minutes_of }

pub view LotHeading(lot: Summary) {
  <hgroup>
    <h1>"{lot.code} · {lot.product.name}"</h1>
    <p>
      if not lot.load.is_blank() { "{lot.load} · " }
      "Kept at {lot.product.range_text()}"
      if lot.is_sample { " · A sample, with an invented history" }
    </p>
  </hgroup>
}

pub view AllowancePanel(lot: Summary, as_of: Moment) {
  live reading = Gauge(lot, as_of)
  live overlap = lot.spells.sum(spell => minutes_of(spell, as_of)) - @reading.used

  <div class="card allowance level-{@reading.level.name}">
    <div class="readout">
      <TimeLeft left={@reading.left}/>
      <p class="row"><LevelBadges gauge={@reading}/></p>
      <dl class="sums">
        <dt>"Allowance"</dt><dd>{minutes_text(lot.product.allowance)}</dd>
        <dt>"Reported"</dt><dd>{minutes_text(@reading.used + @overlap)}</dd>
        <dt>"Less overlaps"</dt><dd>{minutes_text(@overlap)}</dd>
        <dt>"Used"</dt><dd>{minutes_text(@reading.used)}</dd>
      </dl>
    </div>
    <div class="chart">
      <DrainChart lot={lot} now={as_of} is_large={true}/>
      if lot.signed_spells is not none { <small>"The dashed line is what was signed."</small> }
    </div>
  </div>
}
