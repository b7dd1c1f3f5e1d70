// One incident, with its lots and its history.
import fields
import icons { Icon }
import extra/data_table { DataTable }
import ../../share/allowance { minutes_text }
import ../../share/spell { used_minutes }
import ../../share/standing { Standing }
import ../../src/account
import ../../src/incident_sheet { ShownIncident, WarmedLot }
import ./amendment_forms { AmendmentControls }
import ./back_in_cold { EndingQuestion }
import ./clock
import ./gauge { Gauge, StandingBadge, TimeLeftCell }
import ./history_list { IncidentHistory }
import ./incident_report { ReportIncidentButton }
import ./layout { Shell }
import ./release_again { ReleaseAgain }
import ./running_banners { RunningIncident }
import ./spell_text { details_text, minutes_of, period_text }
import ./subject { Subject }

view IncidentScreen(id: Text) at "/incidents/{id}" in Shell {
  live me = await Server.account.me()
  live shown = await Server.incident_sheet.current(id)
  live incident = @shown.incident
  var ending: Subject? = none

  <title>"Incident at {@incident.place} · Time Out of Cold"</title>
  <header>
    <hgroup>
      <h1>"Incident at {@incident.place}"</h1>
      <p>
        "Reported by {@incident.reporter}"
        if @incident.is_by_driver { " · It covers only the legs that name this driver" }
        if @incident.is_sample { " · A sample, with an invented history" }
      </p>
    </hgroup>
    <AmendmentControls subject={:incident(@incident)} key={id}/>
  </header>
  if @incident.spell.until is none and not @incident.is_withdrawn {
    <RunningIncident incident={@incident} on.end={@ending = :incident(@incident)}/>
  } else {
    <IncidentBanner incident={@incident}/>
  }
  <EndingQuestion ending={edit @ending}/>
  <ReleaseAgain id={id} held_count={@shown.held_count}/>
  <div class="lot-columns">
    <div>
      <section class="warmed-lots">
        <h2>"Lots"</h2>
        <LotTable
          lots={@shown.lots}
          label="Lots"
          minutes_label="Share"
          empty="No lot has a share of this incident."
        />
      </section>
      if not @shown.uncovered.is_empty() {
        <section class="uncovered-lots">
          <h2>"Also there, and not covered"</h2>
          <p class="alert warning">
            "These lots were at {@incident.place} on legs that don't name {@incident.reporter}. This incident doesn't count that time."
          </p>
          <LotTable lots={@shown.uncovered} label="Lots not covered" minutes_label="Not covered"/>
          if @me.duties.has(:report_spells) {
            <div>
              <ReportIncidentButton label="Report for the whole place" like={@incident} key={id}/>
            </div>
          }
        </section>
      }
    </div>
    <IncidentHistory entries={@shown.entries}/>
  </div>
}

view IncidentBanner(incident: ShownIncident) {
  length = minutes_text(minutes_of(incident.spell, clock.now))

  <div class="banner">
    <Icon name={icons.thermometer_sun}/>
    <div>
      <h2>
        "{period_text(incident.spell, clock.now)} · "
        if incident.is_withdrawn { "Withdrawn" } else { "{length}" }
      </h2>
      <p>{details_text(incident.spell)}</p>
    </div>
  </div>
}

// `share`, `used` and `left` are in minutes.
data Row { code: Text, goods: Text, share: Int, used: Int, left: Int, standing: Standing }

Row is fields.Fields

fn Row.new(lot: WarmedLot, now: Moment) -> Row {
  Gauge { used, left, .. } = Gauge(lot.summary, now)
  Row {
    code: lot.summary.code,
    goods: lot.summary.product.name,
    share: used_minutes(lot.share, now),
    used,
    left,
    standing: lot.summary.standing,
  }
}

view LotTable(lots: [WarmedLot], label: Str, minutes_label: Str, empty: Str = "") {
  live rows = lots.map(lot => Row(lot, clock.now))
  live columns = [
    data_table.column("code", "Lot"),
    data_table.column("goods", "Goods", cell_class: "wrap"),
    data_table.column("share", minutes_label),
    data_table.column("left", "Allowance"),
    data_table.column("standing", "Status"),
  ]
  live table = data_table.table(@rows, row => row.code, @columns)

  <DataTable table={@table} label={label} empty={empty}>
    view cell(row, field) {
      match field {
        "code" => <a class="row-link" href="/lots/{row.code}">{row.code}</a>
        "goods" => "{row.goods}"
        "share" => <span class="share">{minutes_text(row.share)}</span>
        "standing" => <StandingBadge standing={row.standing}/>
        else => <TimeLeftCell used={row.used} left={row.left}/>
      }
    }
  </DataTable>
}
