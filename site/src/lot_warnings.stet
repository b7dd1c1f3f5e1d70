// The warnings on a lot, for its card, its screen and the dialogs that sign for it.
import icons { Icon }
import ../../share/allowance { minutes_text }
import ../../share/warning { WarningFigures, Warnings, uncounted_minutes, uncounted_text }
import ../../src/summary { Summary }
import ./clock

pub view LotWarnings(lot: Summary, warnings: Warnings, links_incidents: Bool = false) {
  live figures = warnings.figures(lot.spells, clock.now)

  <WarningBoxes lot={lot} figures={@figures}>
    if links_incidents { <MissedIncidents lot={lot} warnings={warnings}/> }
  </WarningBoxes>
}

// `children` go under the uncounted minutes.
pub view WarningBoxes(lot: Summary, figures: WarningFigures, children: view()) {
  if figures.uncounted > 0 {
    <Warning text={uncounted_text(figures.uncounted)}>children()</Warning>
  }
  if figures.goods_allowance is some(lower) {
    own = minutes_text(lot.product.allowance)
    <Warning text="This lot is allowed {own}, but its goods now allow {minutes_text(lower)}."/>
  }
}

view Warning(text: Str, children: view()) {
  <div class="warning-box">
    <Icon name={icons.triangle_alert}/>
    <div><p class="lot-warning">{text}</p> children()</div>
  </div>
}

view MissedIncidents(lot: Summary, warnings: Warnings) {
  <ul>
    for exposure in warnings.exposures
        if uncounted_minutes(exposure.spells, lot.spells, clock.now) > 0 {
      <li>
        <a href="/incidents/{exposure.incident}">"Incident at {exposure.place}"</a>
        ", reported by {exposure.reporter}"
      </li>
    }
  </ul>
}
