// The control room. A driver gets the same screen, with only the lots that they carried.
import icons { Icon }
import locale
import ../../src/account
import ../../src/board
import ../../src/incident_sheet
import ../../src/summary { Summary }
import ./back_in_cold { Ending, EndingQuestion }
import ./clock
import ./gauge { Gauge }
import ./journey_forms { RegisterButton }
import ./layout { Shell, board_title }
import ./lot_card { LotCard }
import ./running_incident { RunningIncident }
import ./sample_offer { SampleOffer }

view BoardScreen() at "/" in Shell {
  live me = await Server.account.me()
  live lots = await Server.board.lots()
  live running = await Server.incident_sheet.running()
  live in_order = @lots.sorted_by(lot => urgency(lot, clock.now))
  live waiting = @in_order.filter(lot => not lot.standing.is_settled())
  live settled = @in_order.filter(lot => lot.standing.is_settled())
  var ending: Ending? = none

  <title>"{board_title(@me)} · Time Out of Cold"</title>
  <header>
    <hgroup>
      <h1>{board_title(@me)}</h1>
      <p>{locale.date_time(clock.now, date_style: :full)}</p>
    </hgroup>
    if @me.duties.has(:keep_journeys) { <RegisterButton/> }
  </header>
  for incident in @running {
    <RunningIncident incident={incident} is_link={true} on.end={@ending = :incident(incident)}/>
  }
  <EndingQuestion ending={edit @ending}/>
  if @lots.is_empty() {
    <div class="empty">
      <Icon name={icons.snowflake}/>
      if @me.duties.has(:see_everything) {
        <p>"No lots are in play. Each one appears here as soon as it's registered."</p>
      } else {
        <p>"You have no lots in play. One appears here when the dock hands it to you."</p>
      }
    </div>
    if @me.duties.has(:load_samples) { <SampleOffer/> }
  } else if @me.duties.has(:see_everything) {
    <Counts waiting={@waiting}/>
  }
  <Cards title="Waiting for a decision" lots={@waiting}/>
  <Cards title="Decided" lots={@settled}/>
}

// Lots that are back on hold come first, and then those with the least of their allowance left.
fn urgency(lot: Summary, now: Moment) -> (Int, Int, Text) {
  (Int(lot.standing), Gauge(lot, now).left * 1000 / lot.product.allowance, lot.code)
}

view Counts(waiting: [Summary]) {
  live gauges = waiting.map(lot => Gauge(lot, clock.now))

  <dl class="stats">
    <Count label="Waiting" count={waiting.size} color="var(--foreground)"/>
    <Count
      label="Back on hold"
      count={waiting.count(lot => lot.standing is :back_on_hold)}
      color="var(--held)"
    />
    <Count
      label="Over allowance"
      count={@gauges.count(it => it.level is :exceeded)}
      color="var(--destructive)"
    />
    <Count
      label="Nearly spent"
      count={@gauges.count(it => it.level is :nearly_spent)}
      color="var(--amber)"
    />
    <Count
      label="Out of cold now"
      count={@gauges.count(it => it.is_running)}
      color="var(--foreground)"
    />
  </dl>
}

view Count(label: Str, count: Int, color: Literal) {
  <div>
    <dt>{label}</dt>
    <dd style.color={if count == 0 { "var(--muted-foreground)" } else { color }}>
      "{count}"
    </dd>
  </div>
}

view Cards(title: Str, lots: [Summary]) {
  if not lots.is_empty() {
    <section>
      <h2>{title}</h2>
      <ul class="cards">
        for lot in lots { <LotCard lot={lot}/> }
      </ul>
    </section>
  }
}
