// Every entry in a lot's or an incident's history, newest first.
import locale
import ../../share/allowance { minutes_text }
import ../../share/spell { Spell }
import ../../src/history { Happening, ShownEntry }
import ../../src/summary { ShownLeg }
import ./clock
import ./journey_list { leg_text }
import ./share_text { IncidentName, ShareChanges }
import ./spell_text { SpellChanges, details_text, period_text }

pub view LotHistory(code: Str, entries: [ShownEntry]) {
  <HistoryList entries={entries}>
    view did(entry) { "{deed(entry.what)}" }
    view details(entry) { <Particulars code={code} entry={entry}/> }
  </HistoryList>
}

// An incident's history is told as that of its one spell.
pub view IncidentHistory(entries: [ShownEntry]) {
  <HistoryList entries={entries}>
    view did(entry) { "{incident_deed(entry.what)}" }
    view details(entry) { <SpellParticulars what={entry.what}/> }
  </HistoryList>
}

view HistoryList(entries: [ShownEntry], did: view(ShownEntry), details: view(ShownEntry)) {
  <section>
    <h2>"History"</h2>
    <ol class="history" reversed>
      for entry in entries.reversed() {
        <li class.unsigned={entry.is_unsigned} class.decision={entry.what is :decided(_)}>
          <span class="entry-number">"{entry.number}"</span>
          <div>
            <p class="headline"><strong>{entry.author}</strong>" " did(entry)</p>
            <small class="muted">"{entry.role.title()} · {locale.date_time(entry.at)}"</small>
            if entry.is_unsigned { <small class="since">" · since signed"</small> }
            details(entry)
          </div>
        </li>
      }
    </ol>
  </section>
}

pub fn deed(what: Happening) -> Text {
  match what {
    :registered(_) => "registered the lot"
    :moved(_) => "added a leg"
    :leg_withdrawn(_, _) => "withdrew a leg"
    :recorded(number, _) => "recorded spell {number}"
    :ended(number, _) => "ended spell {number}"
    :corrected(number, _, _, _) => "corrected spell {number}"
    :withdrawn(number, _, _) => "withdrew spell {number}"
    :decided(signature) => "{signature.verdict.name} the lot"
    :incident_reported => "reported an incident"
    :incident_ended => "ended an incident"
    :incident_corrected(_) => "corrected an incident"
    :incident_withdrawn(_) => "withdrew an incident"
  }
}

table incident_deed(what: Happening) -> Text {
  :ended(_, _)           => "ended the incident"
  :corrected(_, _, _, _) => "corrected the incident"
  :withdrawn(_, _, _)    => "withdrew the incident"
  else                   => "reported the incident"
}

pub view Particulars(code: Str, entry: ShownEntry) {
  match entry.what {
    :registered(leg) | :moved(leg) => <LegLine leg={leg}/>
    :leg_withdrawn(leg, reason) => {
      <LegLine leg={leg}/>
      <blockquote>{reason}</blockquote>
    }
    :recorded(_, _)
      | :ended(_, _)
      | :corrected(_, _, _, _)
      | :withdrawn(_, _, _) => <SpellParticulars what={entry.what}/>
    :decided(signature) => {
      <p>
        <a href="/lots/{code}/signed/{entry.number}">
          "Signed on {signature.entries_seen.with_noun("entry", "entries")}, with {minutes_text(signature.used)} used"
        </a>
      </p>
      if not signature.note.is_blank() { <blockquote>{signature.note}</blockquote> }
    }
    :incident_reported | :incident_ended => {}
    :incident_corrected(reason) | :incident_withdrawn(reason) => <blockquote>{reason}</blockquote>
  }
  for i, share in entry.shares key i {
    <div class="share-change">
      <p><IncidentName share={share}/></p>
      <ShareChanges share={share}/>
    </div>
  }
}

view SpellParticulars(what: Happening) {
  match what {
    :recorded(_, spell) | :ended(_, spell) => <SpellLine spell={spell}/>
    :corrected(_, was, now, reason) => {
      <SpellChanges was={was} now={now}/>
      <blockquote>{reason}</blockquote>
    }
    :withdrawn(_, spell, reason) => {
      <SpellLine spell={spell}/>
      <blockquote>{reason}</blockquote>
    }
    else => {}
  }
}

view LegLine(leg: ShownLeg) { <p>"{leg.place} · {leg_text(leg, clock.now)}"</p> }

view SpellLine(spell: Spell) {
  <p>"{period_text(spell, clock.now)} · {details_text(spell)}"</p>
}
