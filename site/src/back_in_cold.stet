// The question that Back in cold asks.
import widgets/dialog
import ../../src/incidents
import ../../src/spells
import ./clock
import ./subject { Subject }

// Asks about each subject that it's given, as that was shown when its button was pressed. A
// banner's own handler can't, since its question would go with the banner if someone else got there
// first, and the person wouldn't be told what happened.
pub view EndingQuestion(edit ending: Subject?, on.save) {
  action ask(asked: Subject) {
    overlap if running

    spell = asked.values()
    is_confirmed = await dialog.confirm(
      "Is {asked.what_warmed()} back in cold?",
      detail: "This ends “{spell.cause}”, which began at {clock.time_text(spell.from, clock.now)}.",
      accept: "Yes, it's back in cold",
    )

    if not is_confirmed { return }
    match asked {
      :incident(shown) => await Server.incidents.end(shown.id, changes_seen: shown.change_count)
      :spell(lot, shown) =>
        await Server.spells.end(lot.code, shown.number, entries_seen: lot.entry_count)
    }

    await on.save()
  }

  task take_each {
    restart on @ending

    if @ending.take() is some(asked) { ask(asked) }
  }
}
