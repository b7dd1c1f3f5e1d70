// The buttons and dialogs for correcting or withdrawing a spell or an incident.
import calls
import editing { Draft }
import widgets/dialog
import ../../share/spell { Kind, Spell, overruled_text }
import ../../src/incidents
import ../../src/spells
import ./clock
import ./layout { FormButtons, ReasonField }
import ./spell_forms { HoldWarning, SpellFields }
import ./spell_text { details_text, period_text }
import ./subject { Subject }

// The buttons, for those who may use them. A driver who has been overruled is told by whom instead.
pub view AmendmentControls(subject: Subject, on.save) {
  (may_amend, overruled_by) = match subject {
    :spell(_, shown) => (shown.may_amend, shown.overruled_by)
    :incident(shown) => (shown.may_amend, shown.overruled_by)
  }

  if not may_amend { return }
  if overruled_by is some(corrector) {
    <small class="muted overruled">{overruled_text(corrector, subject.kind())}</small>
  } else {
    <AmendmentButtons subject={subject} spell={subject.values()} on.save={on.save()}/>
  }
}

table with_article(kind: Kind) -> Str {
  :spell    => "a spell"
  :incident => "an incident"
}

type Amending = correction | withdrawal

view AmendmentButtons(subject: Subject, spell: Spell, on.save) {
  var amending: Amending? = none

  <div class="row spell-buttons">
    <button class="small" aria-label="Correct {subject.label()}" on.click={@amending = :correction}>
      "Correct"
    </button>
    <button
      class="ghost small"
      aria-label="Withdraw {subject.label()}"
      on.click={@amending = :withdrawal}
    >
      "Withdraw"
    </button>
  </div>
  if @amending == :correction {
    <CorrectionDialog
      subject={subject}
      spell={spell}
      on.save={on.save()}
      on.close={@amending = none}
    />
  }
  if @amending == :withdrawal {
    <WithdrawalDialog
      subject={subject}
      spell={spell}
      on.save={on.save()}
      on.close={@amending = none}
    />
  }
}

view WithdrawalDialog(subject: Subject, spell: Spell, on.save, on.close) {
  live decision = calls.deciding_on(spell)

  <dialog.AlertDialog aria-label="Withdraw {with_article(subject.kind())}" on.close={on.close()}>
    <form
      on.submit={
        match subject {
          :spell(lot, shown) =>
            await Server.spells.withdraw(lot.code, shown.number, @decision.seen, form)
          :incident(shown) => await Server.incidents.withdraw(shown.id, @decision.seen, form)
        }
        await on.save()
        on.close()
      }
    >
      <h2>"Withdraw {subject.label()}?"</h2>
      <p>"{period_text(spell, clock.now)} · {details_text(spell)}"</p>
      <p class="muted">"It will stop counting, but it stays in the history."</p>
      <ReasonField/>
      <AmendmentWarning subject={subject}/>
      <FormButtons label="Withdraw it" is_destructive={true} on.cancel={on.close()}/>
    </form>
  </dialog.AlertDialog>
}

view CorrectionDialog(subject: Subject, spell: Spell, on.save, on.close) {
  var draft = Draft.of(spell)

  <dialog.AlertDialog aria-label="Correct {with_article(subject.kind())}" on.close={on.close()}>
    <form
      edits={edit @draft}
      key={subject.label()}
      on.submit={
        match subject {
          :spell(lot, shown) => await Server.spells.correct(lot.code, shown.number, form)
          :incident(shown) => await Server.incidents.correct(shown.id, form)
        }
        await on.save()
        on.close()
      }
    >
      <h2>"Correct {subject.label()}"</h2>
      <SpellFields
        draft={edit @draft}
        end={:optional}
        what={if subject is :incident(_) { "place" } else { "lot" }}
      />
      <ReasonField/>
      <AmendmentWarning subject={subject}/>
      <FormButtons label="Save the correction" on.cancel={on.close()}/>
    </form>
  </dialog.AlertDialog>
}

view AmendmentWarning(subject: Subject) {
  match subject {
    :spell(lot, _) => if lot.is_released { <HoldWarning/> }
    :incident(_) => <p class="muted">"Any released lot whose share changes goes back on hold."</p>
  }
}
