// The buttons and dialogs for recording a spell, and the fields that other forms share with them.
import calls
import editing { Draft }
import icons { Icon }
import widgets/dialog
import widgets/toasts
import ../../share/allowance { minutes_text }
import ../../share/spell { Spell }
import ../../share/warm_time { minute_of }
import ../../src/incidents
import ../../src/sheet { ShownSpell }
import ../../src/spells
import ./clock
import ./layout { Field, FormButtons, ReasonField }
import ./spell_text { details_text, period_text }
import ./spell_times { EndField, SpellTimes }

type Report = running | finished

pub view ReportButtons(code: Str, is_released: Bool, on.save) {
  var report: Report? = none

  <div class="row report-buttons">
    <button on.click={@report = :running}><Icon name={icons.timer}/>"Out of cold now"</button>
    <button on.click={@report = :finished}>
      <Icon name={icons.thermometer_sun}/>"Report a spell"
    </button>
  </div>
  if @report is some(report) {
    <ReportDialog
      code={code}
      report={report}
      is_released={is_released}
      on.save={on.save()}
      on.close={@report = none}
    />
  }
}

view ReportDialog(code: Str, report: Report, is_released: Bool, on.save, on.close) {
  var opened_at = clock.confirmed_now()
  var draft = Draft<Spell>.blank().preset((edit new) => {
    suggested = @opened_at else return
    new.from.set(suggested)
    if report is :finished { new.until.set(suggested) }
  })

  <dialog.AlertDialog aria-label="A warm spell" on.close={on.close()}>
    <form
      edits={edit @draft}
      key={report}
      on.submit={
        await Server.spells.record(code, form)
        await on.save()
        toasts.show("The spell is on {code}'s record.", kind: :success)
        on.close()
      }
    >
      <h2>
        if report is :running { "{code} is out of cold" } else { "A warm spell for {code}" }
      </h2>
      <SpellFields draft={edit @draft} end={if report is :running { :hidden } else { :required }}/>
      if report is :running {
        <p class="muted">"The allowance drains until someone marks the lot as back in cold."</p>
      }
      if is_released { <HoldWarning/> }
      <FormButtons label="Record" on.cancel={on.close()}/>
    </form>
  </dialog.AlertDialog>
}

pub view SpellFields(edit draft: Draft<Spell>, end: EndField, what: Str = "lot") {
  <SpellTimes draft={edit @draft} end={end}/>
  match (@draft.from.value(), @draft.until.value()) {
    (some(from), some(until)) if from < until => <output>
      "That's {minutes_text(minute_of(until) - minute_of(from))}."
    </output>
    (_, none) if end is :optional => <output>
      "With no end, the {what} counts as still out of cold."
    </output>
    else => {}
  }
  <Field label="What happened" value={edit @draft.cause} required/>
  <Field
    label="Highest temperature, if taken (°C)"
    type="number"
    step="0.1"
    value={edit @draft.peak}
  />
}

pub view HoldWarning() {
  <p class="alert warning">"This lot has been released. Saving puts it back on hold."</p>
}
