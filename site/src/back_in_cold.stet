// The question that Back in cold asks.
import widgets/dialog
import ../../src/incident_sheet { ShownIncident }
import ../../src/incidents
import ../../src/sheet { ShownSpell }
import ../../src/spells
import ./clock

// What's to be ended, as it was shown when its button was pressed.
pub type Ending = incident(ShownIncident) | spell(code: Text, shown: ShownSpell, entry_count: Size)

// Asks about each ending that it's given. A banner's own handler can't, since its question would go
// with the banner if someone else got there first, and the person wouldn't be told what happened.
pub view EndingQuestion(edit ending: Ending?, on.save) {
  action ask(asked: Ending) {
    overlap if running

    (subject, spell) = match asked {
      :incident(shown) => (shown.place, shown.spell)
      :spell(code, shown, _) => (code, shown.spell)
    }

    is_confirmed = await dialog.confirm(
      "Is {subject} back in cold?",
      detail: "This ends “{spell.cause}”, which began at {clock.time_text(spell.from, clock.now)}.",
      accept: "Yes, it's back in cold",
    )

    if not is_confirmed { return }
    match asked {
      :incident(shown) => await Server.incidents.end(shown.id, changes_seen: shown.change_count)
      :spell(code, shown, count) => await Server.spells.end(code, shown.number, entries_seen: count)
    }

    await on.save()
  }

  task take_each {
    restart on @ending

    if @ending.take() is some(asked) { ask(asked) }
  }
}
