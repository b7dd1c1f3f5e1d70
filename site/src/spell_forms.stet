// The buttons and dialogs for recording a spell and amending one.
import calls
import editing { Draft }
import icons { Icon }
import widgets/dialog
import widgets/toasts
import ../../share/allowance { minutes_text }
import ../../share/spell { Spell }
import ../../share/warm_time { minute_of }
import ../../src/sheet { ShownSpell }
import ../../src/spells
import ./clock
import ./layout { Field, FormButtons, ReasonField }
import ./spell_text { details_text, period_text }
import ./spell_times { EndField, SpellTimes }

type Report = running | finished

pub view ReportButtons(code: Str, is_released: Bool, on.save) {
  var report: Report? = none

  <div class="row report-buttons">
    <button on.click={@report = :running}><Icon name={icons.timer}/>"Out of cold now"</button>
    <button on.click={@report = :finished}>
      <Icon name={icons.thermometer_sun}/>"Report a spell"
    </button>
  </div>
  if @report is some(report) {
    <ReportDialog
      code={code}
      report={report}
      is_released={is_released}
      on.save={on.save()}
      on.close={@report = none}
    />
  }
}

view ReportDialog(code: Str, report: Report, is_released: Bool, on.save, on.close) {
  var opened_at = clock.confirmed_now()
  var draft = Draft<Spell>.blank().preset((edit new) => {
    suggested = @opened_at else return
    new.from.set(suggested)
    if report is :finished { new.until.set(suggested) }
  })

  <dialog.AlertDialog aria-label="A warm spell" on.close={on.close()}>
    <form
      edits={edit @draft}
      key={report}
      on.submit={
        await Server.spells.record(code, form)
        await on.save()
        toasts.show("The spell is on {code}'s record.", kind: :success)
        on.close()
      }
    >
      <h2>
        if report is :running { "{code} is out of cold" } else { "A warm spell for {code}" }
      </h2>
      <SpellFields draft={edit @draft} end={if report is :running { :hidden } else { :required }}/>
      if report is :running {
        <p class="muted">"The allowance drains until someone marks the lot as back in cold."</p>
      }
      if is_released { <HoldWarning/> }
      <FormButtons label="Record" on.cancel={on.close()}/>
    </form>
  </dialog.AlertDialog>
}

// This goes at the top of the screen, since stopping the clock is urgent.
pub view RunningSpell(code: Str, shown: ShownSpell, on.save) {
  <div class="banner running-spell">
    <Icon name={icons.timer}/>
    <div>
      <h2>"Out of cold since {clock.time_text(shown.spell.from, clock.now)}"</h2>
      <p>"{shown.spell.cause} · {shown.recorder}"</p>
    </div>
    if shown.may_amend {
      <button
        class="primary"
        aria-label="Back in cold, spell {shown.number}"
        on.click={
          await Server.spells.end(code, shown.number)
          await on.save()
        }
      >
        "Back in cold"
      </button>
    }
  </div>
}

type Amending = correction | withdrawal

pub view SpellButtons(code: Str, shown: ShownSpell, is_released: Bool, on.save) {
  var amending: Amending? = none

  <div class="row spell-buttons">
    <button
      class="small"
      aria-label="Correct spell {shown.number}"
      on.click={@amending = :correction}
    >
      "Correct"
    </button>
    <button
      class="ghost small"
      aria-label="Withdraw spell {shown.number}"
      on.click={@amending = :withdrawal}
    >
      "Withdraw"
    </button>
  </div>
  if @amending == :correction {
    <CorrectionDialog
      code={code}
      shown={shown}
      is_released={is_released}
      on.save={on.save()}
      on.close={@amending = none}
    />
  }
  if @amending == :withdrawal {
    <WithdrawalDialog
      code={code}
      shown={shown}
      is_released={is_released}
      on.save={on.save()}
      on.close={@amending = none}
    />
  }
}

view WithdrawalDialog(code: Str, shown: ShownSpell, is_released: Bool, on.save, on.close) {
  live decision = calls.deciding_on(shown.spell)

  <dialog.AlertDialog aria-label="Withdraw a spell" on.close={on.close()}>
    <form
      on.submit={
        await Server.spells.withdraw(code, shown.number, @decision.seen, form)
        await on.save()
        on.close()
      }
    >
      <h2>"Withdraw spell {shown.number}?"</h2>
      <p>"{period_text(shown.spell, clock.now)} · {details_text(shown.spell)}"</p>
      <p class="muted">"It will stop counting, but it stays in the history."</p>
      <ReasonField/>
      if is_released { <HoldWarning/> }
      <FormButtons label="Withdraw it" is_destructive={true} on.cancel={on.close()}/>
    </form>
  </dialog.AlertDialog>
}

view CorrectionDialog(code: Str, shown: ShownSpell, is_released: Bool, on.save, on.close) {
  var draft = Draft.of(shown.spell)

  <dialog.AlertDialog aria-label="Correct a spell" on.close={on.close()}>
    <form
      edits={edit @draft}
      key={shown.number}
      on.submit={
        await Server.spells.correct(code, shown.number, form)
        await on.save()
        on.close()
      }
    >
      <h2>"Correct spell {shown.number}"</h2>
      <SpellFields draft={edit @draft} end={:optional}/>
      <ReasonField/>
      if is_released { <HoldWarning/> }
      <FormButtons label="Save the correction" on.cancel={on.close()}/>
    </form>
  </dialog.AlertDialog>
}

pub view SpellFields(edit draft: Draft<Spell>, end: EndField, subject: Str = "lot") {
  <SpellTimes draft={edit @draft} end={end}/>
  match (@draft.from.value(), @draft.until.value()) {
    (some(from), some(until)) if from < until => <output>
      "That's {minutes_text(minute_of(until) - minute_of(from))}."
    </output>
    (_, none) if end is :optional => <output>
      "With no end, the {subject} counts as still out of cold."
    </output>
    else => {}
  }
  <Field label="What happened" value={edit @draft.cause} required/>
  <Field
    label="Highest temperature, if taken (°C)"
    type="number"
    step="0.1"
    value={edit @draft.peak}
  />
}

view HoldWarning() {
  <p class="alert warning">"This lot has been released. Saving puts it back on hold."</p>
}
