// One lot on the board.
import ../../share/allowance { minutes_text }
import ../../share/spell { used_minutes }
import ../../share/warning { WarningFigures }
import ../../src/summary { Summary }
import ./clock
import ./drain_chart { DrainChart }
import ./gauge { Gauge, LevelBadges, StandingBadge, TimeLeft }
import ./lot_warnings { WarningBoxes }

pub view LotCard(lot: Summary, warnings: WarningFigures) {
  live reading = Gauge(lot, clock.now)

  <li class="lot-card level-{@reading.level.name}" class.settled={lot.standing.is_settled()}>
    <header>
      <div>
        <h3><a href="/lots/{lot.code}">{lot.code}</a></h3>
        <p>
          {lot.product.name}
          if lot.is_sample { <span class="muted">" · sample"</span> }
        </p>
      </div>
      <div class="figure">
        <TimeLeft left={@reading.left}/>
        <small>"{minutes_text(@reading.used)} used of {minutes_text(lot.product.allowance)}"</small>
      </div>
    </header>
    <DrainChart lot={lot} now={clock.now}/>
    <footer>
      <StandingBadge standing={lot.standing}/>
      <LevelBadges gauge={@reading}/>
      if lot.signed_spells is some(signed) {
        <small>"Signed at {minutes_text(used_minutes(signed, clock.now))} used"</small>
      }
    </footer>
    <WarningBoxes lot={lot} figures={warnings}/>
  </li>
}
