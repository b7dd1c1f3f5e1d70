// A quality lead's controls for releasing or rejecting a lot.
import calls { Seen }
import widgets/dialog
import ../../share/allowance { minutes_text }
import ../../share/spell { used_minutes }
import ../../share/standing { Verdict }
import ../../src/decisions { Reading }
import ../../src/history { ShownEntry }
import ../../src/sheet { Sheet }
import ./clock
import ./history_list { Particulars, deed }
import ./layout { FormButtons, ReasonField }
import ./standing_banner { obstacle }

// The screen follows other people's entries, but being drawn isn't the same as being read. So what
// she signs for stops short of any that have come since she opened it, until she says otherwise.
pub view DecisionControls(shown: Sheet) {
  var acknowledged = shown.entries.size
  var deciding: Verdict? = none
  live unread = shown.entries.filter(entry => entry.number > @acknowledged and not entry.is_mine)
  live reading = Reading {
    code: shown.summary.code,
    entry_count: if @unread.first() is some(first) { first.number - 1 } else { shown.entries.size },
  }

  <div class="row">
    if shown.summary.standing is not :rejected {
      <button disabled={not @unread.is_empty()} on.click={@deciding = :rejected}>"Reject"</button>
    }
    if shown.summary.standing is not :released {
      is_blocked = not @unread.is_empty() or obstacle(shown, clock.now) is not none
      <button class="primary" disabled={is_blocked} on.click={@deciding = :released}>
        "Release"
      </button>
    }
  </div>
  if not @unread.is_empty() {
    <Unread code={shown.summary.code} entries={@unread} on.read={@acknowledged = value}/>
  }
  if @deciding is some(verdict) {
    <SigningDialog shown={shown} reading={@reading} verdict={verdict} on.close={@deciding = none}/>
  }
}

// `on.read` is given the number of the last entry that was listed.
view Unread(code: Str, entries: [ShownEntry], on.read: Int) {
  last = entries.last() else return

  <div class="unread" role="alert">
    <h3>"{entries.size.with_noun("entry", "entries")} came in while you were reading"</h3>
    for entry in entries {
      <div>
        <strong>"{entry.author} {deed(entry.what)}"</strong>
        <Particulars code={code} entry={entry}/>
      </div>
    }
    <button on.click={on.read(last.number)}>"I've read this"</button>
  </div>
}

view SigningDialog(shown: Sheet, reading: Reading, verdict: Verdict, on.close) {
  <dialog.AlertDialog aria-label="Sign a decision" on.close={on.close()}>
    if verdict is :released {
      <form
        on.submit={
          // allow(unchecked-edit): a reading leaves out the entries that a refresh has brought.
          await Server.decisions.release(Seen.of(reading), form)
          on.close()
        }
      >
        <h2>"Release {reading.code}?"</h2>
        <WhatIsSigned shown={shown} reading={reading}/>
        <div><label>"Note, if any" <textarea name="note"></textarea></label></div>
        <FormButtons label="Sign and release" on.cancel={on.close()}/>
      </form>
    } else {
      <form
        on.submit={
          // allow(unchecked-edit): a reading leaves out the entries that a refresh has brought.
          await Server.decisions.reject(Seen.of(reading), form)
          on.close()
        }
      >
        <h2>"Reject {reading.code}?"</h2>
        <WhatIsSigned shown={shown} reading={reading}/>
        <ReasonField/>
        <FormButtons label="Sign and reject" is_destructive={true} on.cancel={on.close()}/>
      </form>
    }
  </dialog.AlertDialog>
}

view WhatIsSigned(shown: Sheet, reading: Reading) {
  if reading.entry_count < shown.entries.size {
    <p class="alert warning">
      "The entries have just changed. Cancel, and read them before you sign."
    </p>
  } else {
    entries = reading.entry_count.with_noun("entry", "entries")
    used = minutes_text(used_minutes(shown.summary.spells, clock.now))
    <p>
      "You're signing on {entries}, with {used} used of {minutes_text(shown.summary.product.allowance)}."
    </p>
  }
}
