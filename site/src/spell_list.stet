// A lot's own spells as they stand, and then its shares of incidents, each in order of time.
import ../../share/allowance { minutes_text }
import ../../share/spell { Spell, is_any_running, used_minutes }
import ../../src/history { ShownShare }
import ../../src/sheet { ShownSpell, SinceSigned }
import ./clock
import ./share_text { IncidentName, ShareChanges, periods_text }
import ./spell_text { SpellChanges, details_text, minutes_of, period_text }

// A running spell is counted up to `as_of`. `actions` draws a spell's buttons.
pub view SpellList(
  spells: [ShownSpell],
  shares: [ShownShare],
  as_of: Moment,
  actions: view(ShownSpell),
) {
  <section>
    <h2>"Warm spells"</h2>
    if spells.is_empty() and shares.is_empty() {
      <p class="muted">"No spells have been recorded."</p>
    }
    <ul class="spells">
      for shown in spells.sorted_by(it => it.spell.from) {
        <li class.withdrawn={shown.is_withdrawn} class.unsigned={shown.since_signed is not :same}>
          <strong class="length">{minutes_text(minutes_of(shown.spell, as_of))}</strong>
          <div>
            <SpellFacts shown={shown}/>
            actions(shown)
          </div>
        </li>
      }
      for i, share in shares.sorted_by(it => last_known(it)[0].from) key i {
        <ShareItem share={share} as_of={as_of}/>
      }
    </ul>
  </section>
}

table change_label(change: SinceSigned) -> Str? {
  :same         => none
  :added        => "New since signed"
  :changed(_)   => "Changed since signed"
  :withdrawn(_) => "Withdrawn since signed"
}

view SpellFacts(shown: ShownSpell) {
  <div class="facts">
    <p class="row">
      <span class="period">{period_text(shown.spell, clock.now)}</span>
      if shown.is_withdrawn {
        <span class="badge">"Not counted"</span>
      } else if shown.spell.until is none {
        <span class="badge running">"Out of cold"</span>
      }
      if change_label(shown.since_signed) is some(label) { <span class="badge held">{label}</span> }
    </p>
    <p>{details_text(shown.spell)}</p>
    <small class="muted">"Spell {shown.number}, recorded by {shown.recorder}"</small>
    if shown.since_signed is :changed(was) | :withdrawn(was) and was != shown.spell {
      <SpellChanges was={was} now={shown.spell}/>
    }
  </div>
}

// A share that has gone since the signature is shown as it was signed.
fn last_known(share: ShownShare) -> List<Spell> {
  if share.now.is_empty() { share.was } else { share.now }
}

fn share_label(share: ShownShare) -> Str {
  if share.was.is_empty() { return "New since signed" }
  if share.now.is_empty() { "Gone since signed" } else { "Changed since signed" }
}

view ShareItem(share: ShownShare, as_of: Moment) {
  live spells = last_known(share)

  <li
    class="from-incident"
    class.withdrawn={share.now.is_empty()}
    class.unsigned={share.was != share.now}
  >
    <strong class="length">{minutes_text(used_minutes(@spells, as_of))}</strong>
    <div>
      <div class="facts">
        <p class="row">
          <span class="period">{periods_text(@spells, clock.now)}</span>
          <span class="badge">"From an incident"</span>
          if share.now.is_empty() {
            <span class="badge">"Not counted"</span>
          } else if is_any_running(share.now) {
            <span class="badge running">"Out of cold"</span>
          }
          if share.was != share.now { <span class="badge held">{share_label(share)}</span> }
        </p>
        <p>{details_text(@spells[0])}</p>
        <small class="muted"><IncidentName share={share}/>", reported by {share.reporter}"</small>
        if share.was != share.now and not share.was.is_empty() and not share.now.is_empty() {
          <ShareChanges share={share}/>
        }
      </div>
    </div>
  </li>
}
