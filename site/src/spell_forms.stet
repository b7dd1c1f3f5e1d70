// The buttons and dialogs for recording a spell, and for amending a spell or an incident.
import calls
import editing { Draft }
import icons { Icon }
import widgets/dialog
import widgets/toasts
import ../../share/allowance { minutes_text }
import ../../share/spell { Spell }
import ../../share/warm_time { minute_of }
import ../../src/incidents
import ../../src/sheet { ShownSpell }
import ../../src/spells
import ./clock
import ./layout { Field, FormButtons, ReasonField }
import ./spell_text { details_text, period_text }
import ./spell_times { EndField, SpellTimes }

type Report = running | finished

pub view ReportButtons(code: Str, is_released: Bool, on.save) {
  var report: Report? = none

  <div class="row report-buttons">
    <button on.click={@report = :running}><Icon name={icons.timer}/>"Out of cold now"</button>
    <button on.click={@report = :finished}>
      <Icon name={icons.thermometer_sun}/>"Report a spell"
    </button>
  </div>
  if @report is some(report) {
    <ReportDialog
      code={code}
      report={report}
      is_released={is_released}
      on.save={on.save()}
      on.close={@report = none}
    />
  }
}

view ReportDialog(code: Str, report: Report, is_released: Bool, on.save, on.close) {
  var opened_at = clock.confirmed_now()
  var draft = Draft<Spell>.blank().preset((edit new) => {
    suggested = @opened_at else return
    new.from.set(suggested)
    if report is :finished { new.until.set(suggested) }
  })

  <dialog.AlertDialog aria-label="A warm spell" on.close={on.close()}>
    <form
      edits={edit @draft}
      key={report}
      on.submit={
        await Server.spells.record(code, form)
        await on.save()
        toasts.show("The spell is on {code}'s record.", kind: :success)
        on.close()
      }
    >
      <h2>
        if report is :running { "{code} is out of cold" } else { "A warm spell for {code}" }
      </h2>
      <SpellFields draft={edit @draft} end={if report is :running { :hidden } else { :required }}/>
      if report is :running {
        <p class="muted">"The allowance drains until someone marks the lot as back in cold."</p>
      }
      if is_released { <HoldWarning/> }
      <FormButtons label="Record" on.cancel={on.close()}/>
    </form>
  </dialog.AlertDialog>
}

// This goes at the top of the screen, since stopping the clock is urgent.
pub view RunningSpell(shown: ShownSpell, on.end) {
  <div class="banner running-spell">
    <Icon name={icons.timer}/>
    <div>
      <h2>"Out of cold since {clock.time_text(shown.spell.from, clock.now)}"</h2>
      <p>"{shown.spell.cause} · {shown.recorder}"</p>
    </div>
    if shown.may_amend {
      <button class="primary" aria-label="Back in cold, spell {shown.number}" on.click={on.end()}>
        "Back in cold"
      </button>
    }
  </div>
}

// What's being amended. `is_released` is about the spell's lot.
pub type Subject = spell(code: Text, number: Int, is_released: Bool) | incident(id: Text)

fn Subject.label(self) -> Text {
  if self is :spell(_, number, _) { "spell {number}" } else { "the incident" }
}

fn Subject.kind(self) -> Text {
  if self is :incident(_) { "an incident" } else { "a spell" }
}

type Amending = correction | withdrawal

pub view SpellButtons(subject: Subject, spell: Spell, on.save) {
  var amending: Amending? = none

  <div class="row spell-buttons">
    <button class="small" aria-label="Correct {subject.label()}" on.click={@amending = :correction}>
      "Correct"
    </button>
    <button
      class="ghost small"
      aria-label="Withdraw {subject.label()}"
      on.click={@amending = :withdrawal}
    >
      "Withdraw"
    </button>
  </div>
  if @amending == :correction {
    <CorrectionDialog
      subject={subject}
      spell={spell}
      on.save={on.save()}
      on.close={@amending = none}
    />
  }
  if @amending == :withdrawal {
    <WithdrawalDialog
      subject={subject}
      spell={spell}
      on.save={on.save()}
      on.close={@amending = none}
    />
  }
}

view WithdrawalDialog(subject: Subject, spell: Spell, on.save, on.close) {
  live decision = calls.deciding_on(spell)

  <dialog.AlertDialog aria-label="Withdraw {subject.kind()}" on.close={on.close()}>
    <form
      on.submit={
        match subject {
          :spell(code, number, _) =>
            await Server.spells.withdraw(code, number, @decision.seen, form)
          :incident(id) => await Server.incidents.withdraw(id, @decision.seen, form)
        }
        await on.save()
        on.close()
      }
    >
      <h2>"Withdraw {subject.label()}?"</h2>
      <p>"{period_text(spell, clock.now)} · {details_text(spell)}"</p>
      <p class="muted">"It will stop counting, but it stays in the history."</p>
      <ReasonField/>
      <AmendmentWarning subject={subject}/>
      <FormButtons label="Withdraw it" is_destructive={true} on.cancel={on.close()}/>
    </form>
  </dialog.AlertDialog>
}

view CorrectionDialog(subject: Subject, spell: Spell, on.save, on.close) {
  var draft = Draft.of(spell)

  <dialog.AlertDialog aria-label="Correct {subject.kind()}" on.close={on.close()}>
    <form
      edits={edit @draft}
      key={subject.label()}
      on.submit={
        match subject {
          :spell(code, number, _) => await Server.spells.correct(code, number, form)
          :incident(id) => await Server.incidents.correct(id, form)
        }
        await on.save()
        on.close()
      }
    >
      <h2>"Correct {subject.label()}"</h2>
      <SpellFields
        draft={edit @draft}
        end={:optional}
        what={if subject is :incident(_) { "place" } else { "lot" }}
      />
      <ReasonField/>
      <AmendmentWarning subject={subject}/>
      <FormButtons label="Save the correction" on.cancel={on.close()}/>
    </form>
  </dialog.AlertDialog>
}

pub view SpellFields(edit draft: Draft<Spell>, end: EndField, what: Str = "lot") {
  <SpellTimes draft={edit @draft} end={end}/>
  match (@draft.from.value(), @draft.until.value()) {
    (some(from), some(until)) if from < until => <output>
      "That's {minutes_text(minute_of(until) - minute_of(from))}."
    </output>
    (_, none) if end is :optional => <output>
      "With no end, the {what} counts as still out of cold."
    </output>
    else => {}
  }
  <Field label="What happened" value={edit @draft.cause} required/>
  <Field
    label="Highest temperature, if taken (°C)"
    type="number"
    step="0.1"
    value={edit @draft.peak}
  />
}

view AmendmentWarning(subject: Subject) {
  match subject {
    :spell(_, _, is_released) => if is_released { <HoldWarning/> }
    :incident(_) => <p class="muted">"Any released lot whose share changes goes back on hold."</p>
  }
}

view HoldWarning() {
  <p class="alert warning">"This lot has been released. Saving puts it back on hold."</p>
}
