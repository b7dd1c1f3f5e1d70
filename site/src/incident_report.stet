// The button and the dialog for reporting an incident.
import editing { Draft }
import icons { Icon }
import router
import widgets/dialog
import ../../share/allowance { minutes_text }
import ../../share/spell { Spell, used_minutes }
import ../../src/account
import ../../src/incident_sheet { ShownIncident }
import ../../src/incidents
import ./clock
import ./layout { FormButtons }
import ./place_field { PlaceField }
import ./spell_forms { SpellFields }

// The form starts as a copy of `like`, if that's given.
pub view ReportIncidentButton(label: Str, like: ShownIncident? = none) {
  var is_open = false

  <button class="primary" on.click={@is_open = true}><Icon name={icons.plus}/>{label}</button>
  if @is_open { <ReportDialog like={like} on.close={@is_open = false}/> }
}

view ReportDialog(like: ShownIncident?, on.close) {
  var opened_at = clock.confirmed_now()
  var place = like?.place else ""
  var draft = Draft<Spell>.blank().preset((edit new) => {
    if like is some(copied) {
      new.set(copied.spell)
    } else if @opened_at is some(suggested) {
      new.from.set(suggested)
    }
  })

  <dialog.AlertDialog aria-label="An incident" on.close={on.close()}>
    <form
      edits={edit @draft}
      key={like?.id else ""}
      on.submit={
        id = await Server.incidents.report(form)
        router.push("/incidents/{id}")
      }
    >
      <h2>"A place has been out of cold"</h2>
      <PlaceField place={edit @place}/>
      <SpellFields draft={edit @draft} end={:optional} what="place"/>
      until = @draft.until.value()
      if not @place.is_blank()
          and @draft.from.value() is some(from)
          and (until is not some(end) or from < end) {
        <Preview place={@place} from={from} until={until}/>
      }
      <FormButtons label="Report it" on.cancel={on.close()}/>
    </form>
  </dialog.AlertDialog>
}

view Preview(place: Text, from: Moment, until: Moment?) {
  live me = Server.account.me()
  live lots = Server.incident_sheet.preview(place, from, until)

  <div class="preview" role="status">
    match @lots {
      none => <p class="muted">"Looking for the lots that were there…"</p>
      some([]) => <p class="alert warning">
        if @me?.duties.has(:see_everything) == true {
          "No lot was there at that time."
        } else {
          "You had no lot there at that time."
        }
        " Check the place and the times. You can still report it, and it will reach any leg that's entered later."
      </p>
      some(found) => {
        <h3>"This warms {found.size.with_noun("lot", "lots")}"</h3>
        <ul class="list" tabindex="0" aria-label="Lots that it warms">
          for lot in found key lot.summary.code {
            <li>
              <div>
                <span>{lot.summary.code}</span>
                <small>
                  {lot.summary.product.name}
                  if lot.summary.standing is :released { " · goes back on hold" }
                </small>
              </div>
              <span>{minutes_text(used_minutes(lot.share, clock.now))}</span>
            </li>
          }
        </ul>
      }
    }
  </div>
}
