// A quality lead's button and dialog for releasing an incident's lots again, and what came of it.
import fields
import icons { Icon }
import extra/data_table
import widgets/dialog
import ../../share/allowance { minutes_text }
import ../../share/spell { used_minutes }
import ../../share/staying { why_it_stays }
import ../../src/incident_releases { HeldLot, Outcome }
import ./clock
import ./gauge { Gauge, TimeLeftCell }
import ./journey_list { leg_text }
import ./layout { FormButtons }
import ./lot_warnings { LotWarnings }

pub view ReleaseAgain(id: Text, held_count: Int) {
  // The list is fixed as the dialog opens, so she can't sign for an entry that comes behind it.
  var listed: List<HeldLot>? = none
  var outcome: Outcome? = none

  if @outcome is some(outcome) { <OutcomeBanner outcome={outcome}/> }
  if held_count > 0 {
    <div class="banner standing-back_on_hold release-offer">
      <Icon name={icons.circle_pause}/>
      <div><h2>"{held_count.with_noun("lot is", "lots are")} back on hold"</h2></div>
      <button
        class="primary"
        on.click={
          @listed = await Server.incident_releases.held_lots(id)
          @outcome = none
        }
      >
        "Release again"
      </button>
    </div>
  }
  if @listed is some(lots) {
    <ReleaseDialog id={id} lots={lots} on.save={@outcome = value} on.close={@listed = none}/>
  }
}

// `signed`, `used` and `left` are in minutes. `obstacle` is why the lot stays on hold, if it does.
data Row {
  code: Text,
  goods: Text,
  signed: Int,
  used: Int,
  left: Int,
  obstacle: Text?,
  held: HeldLot,
}

Row is fields.Fields

fn Row.new(held: HeldLot, now: Moment) -> Row {
  lot = held.summary
  Gauge { used, left, .. } = Gauge(lot, now)
  Row {
    code: lot.code,
    goods: lot.product.name,
    signed: used_minutes(lot.signed_spells else panic("a listed lot is back on hold"), now),
    used,
    left,
    obstacle: why_it_stays(
      lot.spells, lot.product.allowance, held.has_other_changes, held.warnings, now,
    ),
    held,
  }
}

view ReleaseDialog(id: Text, lots: [HeldLot], on.save: Outcome, on.close) {
  live rows = lots.map(held => Row(held, clock.now))
  live readings = Map.of(lots, held => (held.summary.code, held.entry_count))
  live staying = @rows.filter(row => row.obstacle is not none).map(row => row.code)
  live fit_count = @rows.size - @staying.size

  <dialog.AlertDialog class="release-dialog" aria-label="Release lots again" on.close={on.close()}>
    <form
      on.submit={
        // allow(unchecked-edit): the readings were fixed as this dialog opened.
        outcome = await Server.incident_releases.release(id, @readings, form, staying: @staying)
        await on.save(outcome)
        on.close()
      }
    >
      <h2>
        if @fit_count == 0 {
          "No lot can be released"
        } else {
          "Release {@fit_count.with_noun("lot", "lots")} again?"
        }
      </h2>
      if not @staying.is_empty() {
        <p class="alert warning">"{@staying.size.with_noun("lot stays", "lots stay")} on hold."</p>
      }
      <HeldTable rows={@rows}/>
      <div><label>"Note, if any" <textarea name="note"></textarea></label></div>
      <FormButtons label="Sign and release" is_disabled={@fit_count == 0} on.cancel={on.close()}/>
    </form>
  </dialog.AlertDialog>
}

view HeldTable(rows: List<Row>) {
  live columns = [
    data_table.column("code", "Lot", sortable: false, cell_class: "wrap"),
    data_table.column("goods", "Goods", sortable: false, cell_class: "wrap"),
    data_table.column("signed", "Used at last release", sortable: false),
    data_table.column("used", "Used now", sortable: false),
    data_table.column("left", "Allowance", sortable: false),
    data_table.column("obstacle", "If you sign", sortable: false, width: 240, cell_class: "wrap"),
  ]
  live table = data_table.table(rows, row => row.code, @columns, is_paged: false)

  <data_table.Table
    table={@table}
    label="Lots back on hold"
    empty="None is back on hold now."
    class="in-pane held-lots"
  >
    view cell(row, field) {
      match field {
        "code" => <strong>{row.code}</strong>
        "goods" => "{row.goods}"
        "signed" => "{minutes_text(row.signed)}"
        "used" => "{minutes_text(row.used)}"
        "left" => <TimeLeftCell used={row.used} left={row.left}/>
        else => <Prospect row={row}/>
      }
    }
  </data_table.Table>
}

view Prospect(row: Row) {
  <div class="prospect">
    if row.obstacle is some(why) {
      <p><strong class="stays">"Stays on hold. "</strong>{why}</p>
    } else {
      <p>"Will be released"</p>
      <LotWarnings lot={row.held.summary} warnings={row.held.warnings}/>
    }
    for i, change in row.held.leg_changes key i {
      deed = if change.is_withdrawal { "withdrew" } else { "added" }
      <p class="leg-change muted">
        "{change.author} {deed} a leg: {change.leg.place} · {leg_text(change.leg, clock.now)}"
      </p>
    }
  </div>
}

view OutcomeBanner(outcome: Outcome) {
  <div class="banner release-outcome" class.standing-released={not outcome.released.is_empty()}>
    <Icon name={if outcome.released.is_empty() { icons.circle_pause } else { icons.circle_check }}/>
    <div role="status">
      <h2>"{outcome.released.size.with_noun("lot was", "lots were")} released"</h2>
      if not outcome.stayed.is_empty() {
        <ul tabindex="0" aria-label="Lots that stayed on hold">
          for stay in outcome.stayed {
            <li><a href="/lots/{stay.code}">{stay.code}</a>" stayed on hold. {stay.why}"</li>
          }
        </ul>
      }
      if not outcome.decided.is_empty() {
        <p>"Already released or rejected, and left alone: {outcome.decided.join(", ")}."</p>
      }
    </div>
  </div>
}
