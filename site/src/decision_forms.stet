// A quality lead's controls for releasing or rejecting a lot.
import calls { Seen }
import widgets/dialog
import ../../share/allowance { minutes_text }
import ../../share/spell { used_minutes }
import ../../share/standing { Verdict }
import ../../src/decisions { Reading }
import ../../src/history { ShownEntry }
import ../../src/sheet { Sheet }
import ./bookmark { Bookmark }
import ./clock
import ./history_list { Particulars, deed }
import ./layout { FormButtons, ReasonField }
import ./lot_warnings { LotWarnings }
import ./standing_banner { obstacle }

// What she's about to sign. It's fixed as the dialog opens, so the server refuses it if any entry
// comes behind the dialog, whoever made that.
data Signing { verdict: Verdict, reading: Reading }

pub view DecisionControls(shown: Sheet, edit bookmark: Bookmark) {
  var signing: Signing? = none
  live unread = @bookmark.unread(shown.entries)

  fn begin(verdict: Verdict) {
    reading = Reading { code: shown.summary.code, entry_count: shown.entries.size }
    @signing = Signing { verdict, reading }
  }

  <div class="row">
    if shown.summary.standing is not :rejected {
      <button disabled={not @unread.is_empty()} on.click={begin(:rejected)}>"Reject"</button>
    }
    if shown.summary.standing is not :released {
      is_blocked = not @unread.is_empty() or obstacle(shown, clock.now) is not none
      <button class="primary" disabled={is_blocked} on.click={begin(:released)}>"Release"</button>
    }
  </div>
  if not @unread.is_empty() {
    <Unread code={shown.summary.code} entries={@unread} on.read={@bookmark.mark_read(value)}/>
  }
  if @signing is some(signing) {
    <SigningDialog
      shown={shown}
      reading={signing.reading}
      verdict={signing.verdict}
      on.save={@bookmark.count_save()}
      on.close={@signing = none}
    />
  }
}

// `on.read` is given the number of the last entry that was listed.
view Unread(code: Str, entries: [ShownEntry], on.read: Int) {
  last = entries.last() else return

  <div class="unread" role="alert">
    <h3>"{entries.size.with_noun("entry", "entries")} came in after you opened this lot"</h3>
    for entry in entries {
      <div>
        <strong>"{entry.author} {deed(entry.what)}"</strong>
        <Particulars code={code} entry={entry}/>
      </div>
    }
    <button on.click={on.read(last.number)}>"I've read this"</button>
  </div>
}

view SigningDialog(shown: Sheet, reading: Reading, verdict: Verdict, on.save, on.close) {
  <dialog.AlertDialog aria-label="Sign a decision" on.close={on.close()}>
    if verdict is :released {
      <form
        on.submit={
          // allow(unchecked-edit): the reading was fixed as this dialog opened.
          await Server.decisions.release(Seen.of(reading), form)
          await on.save()
          on.close()
        }
      >
        <h2>"Release {reading.code}?"</h2>
        <WhatIsSigned shown={shown} reading={reading}/>
        <div><label>"Note, if any" <textarea name="note"></textarea></label></div>
        <FormButtons label="Sign and release" on.cancel={on.close()}/>
      </form>
    } else {
      <form
        on.submit={
          // allow(unchecked-edit): the reading was fixed as this dialog opened.
          await Server.decisions.reject(Seen.of(reading), form)
          await on.save()
          on.close()
        }
      >
        <h2>"Reject {reading.code}?"</h2>
        <WhatIsSigned shown={shown} reading={reading}/>
        <ReasonField/>
        <FormButtons label="Sign and reject" is_destructive={true} on.cancel={on.close()}/>
      </form>
    }
  </dialog.AlertDialog>
}

view WhatIsSigned(shown: Sheet, reading: Reading) {
  if reading.entry_count < shown.entries.size {
    <p class="alert warning">
      "The entries have just changed. Cancel, and read them before you sign."
    </p>
  } else {
    entries = reading.entry_count.with_noun("entry", "entries")
    used = minutes_text(used_minutes(shown.summary.spells, clock.now))
    <p>
      "You're signing on {entries}, with {used} used of {minutes_text(shown.summary.product.allowance)}."
    </p>
  }
  <LotWarnings lot={shown.summary} warnings={shown.warnings}/>
}
