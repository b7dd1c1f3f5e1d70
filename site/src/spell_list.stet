// A lot's spells as they stand, in order of time.
import ../../share/allowance { minutes_text }
import ../../src/sheet { ShownSpell, SinceSigned }
import ./clock
import ./spell_text { SpellChanges, details_text, minutes_of, period_text }

// A running spell is counted up to `as_of`. `actions` draws a spell's buttons.
pub view SpellList(spells: [ShownSpell], as_of: Moment, actions: view(ShownSpell)) {
  <section>
    <h2>"Warm spells"</h2>
    if spells.is_empty() { <p class="muted">"No spells have been recorded."</p> }
    <ul class="spells">
      for shown in spells.sorted_by(it => it.spell.from) {
        <li class.withdrawn={shown.is_withdrawn} class.unsigned={shown.since_signed is not :same}>
          <strong class="length">{minutes_text(minutes_of(shown.spell, as_of))}</strong>
          <div>
            <SpellFacts shown={shown}/>
            actions(shown)
          </div>
        </li>
      }
    </ul>
  </section>
}

table change_label(change: SinceSigned) -> Str? {
  :same         => none
  :added        => "New since signed"
  :changed(_)   => "Changed since signed"
  :withdrawn(_) => "Withdrawn since signed"
}

view SpellFacts(shown: ShownSpell) {
  <div class="facts">
    <p class="row">
      <span class="period">{period_text(shown.spell, clock.now)}</span>
      if shown.is_withdrawn {
        <span class="badge">"Not counted"</span>
      } else if shown.spell.until is none {
        <span class="badge running">"Out of cold"</span>
      }
      if change_label(shown.since_signed) is some(label) { <span class="badge held">{label}</span> }
    </p>
    <p>{details_text(shown.spell)}</p>
    <small class="muted">"Spell {shown.number}, recorded by {shown.recorder}"</small>
    if shown.since_signed is :changed(was) | :withdrawn(was) and was != shown.spell {
      <SpellChanges was={was} now={shown.spell}/>
    }
  </div>
}
