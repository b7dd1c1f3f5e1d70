// The control room. A driver gets the same screen, with only the lots that they carried.
import icons { Icon }
import locale
import ../../src/account
import ../../src/board { Card }
import ../../src/incident_sheet
import ../../src/summary { Summary }
import ./back_in_cold { EndingQuestion }
import ./clock
import ./gauge { Gauge }
import ./journey_forms { RegisterButton }
import ./layout { Shell, board_title }
import ./lot_card { LotCard }
import ./running_banners { RunningIncident }
import ./sample_offer { SampleOffer }
import ./subject { Subject }

view BoardScreen() at "/" in Shell {
  live me = await Server.account.me()
  live cards = await Server.board.lots()
  live running = await Server.incident_sheet.running()
  live in_order = @cards.sorted_by(card => urgency(card.summary, clock.now))
  live waiting = @in_order.filter(card => not card.summary.standing.is_settled())
  live settled = @in_order.filter(card => card.summary.standing.is_settled())
  var ending: Subject? = none

  <title>"{board_title(@me)} · Time Out of Cold"</title>
  <header>
    <hgroup>
      <h1>{board_title(@me)}</h1>
      <p>{locale.date_time(clock.now, date_style: :full)}</p>
    </hgroup>
    if @me.duties.has(:keep_journeys) { <RegisterButton/> }
  </header>
  for incident in @running {
    <RunningIncident incident={incident} is_link={true} on.end={@ending = :incident(incident)}/>
  }
  <EndingQuestion ending={edit @ending}/>
  if @cards.is_empty() {
    <div class="empty">
      <Icon name={icons.snowflake}/>
      if @me.duties.has(:see_everything) {
        <p>"No lots are in play. Each one appears here as soon as it's registered."</p>
      } else {
        <p>"You have no lots in play. One appears here when the dock hands it to you."</p>
      }
    </div>
    if @me.duties.has(:load_samples) { <SampleOffer/> }
  } else if @me.duties.has(:see_everything) {
    <Counts waiting={@waiting}/>
  }
  <Cards title="Waiting for a decision" cards={@waiting}/>
  <Cards title="Decided" cards={@settled}/>
}

// Lots that are back on hold come first, and then those with the least of their allowance left.
fn urgency(lot: Summary, now: Moment) -> (Int, Int, Text) {
  (Int(lot.standing), Gauge(lot, now).left * 1000 / lot.product.allowance, lot.code)
}

view Counts(waiting: [Card]) {
  live gauges = waiting.map(card => Gauge(card.summary, clock.now))

  <dl class="stats">
    <Count label="Waiting" count={waiting.size} color="var(--foreground)"/>
    <Count
      label="Back on hold"
      count={waiting.count(card => card.summary.standing is :back_on_hold)}
      color="var(--held)"
    />
    <Count
      label="Over allowance"
      count={@gauges.count(it => it.level is :exceeded)}
      color="var(--destructive)"
    />
    <Count
      label="Nearly spent"
      count={@gauges.count(it => it.level is :nearly_spent)}
      color="var(--amber)"
    />
    <Count
      label="Out of cold now"
      count={@gauges.count(it => it.is_running)}
      color="var(--foreground)"
    />
  </dl>
}

view Count(label: Str, count: Int, color: Literal) {
  <div>
    <dt>{label}</dt>
    <dd style.color={if count == 0 { "var(--muted-foreground)" } else { color }}>
      "{count}"
    </dd>
  </div>
}

view Cards(title: Str, cards: [Card]) {
  if not cards.is_empty() {
    <section>
      <h2>{title}</h2>
      <ul class="cards">
        for card in cards key card.summary.code {
          <LotCard lot={card.summary} warnings={card.warnings}/>
        }
      </ul>
    </section>
  }
}
