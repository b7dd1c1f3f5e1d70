// The fields for a spell's start and its end, which a change of the clocks mustn't bring closer.
import editing { Draft }
import ../../share/spell { Spell }
import ./clock
import ./clock_changes { namesakes, was_skipped }
import ./layout { Field }

pub type EndField = hidden | required | optional

// Of a time that came twice, it takes the one that makes the spell longer, until told otherwise.
pub view SpellTimes(edit draft: Draft<Spell>, end: EndField) {
  var skipped: List<Text> = []

  fn read_start() {
    from = @draft.from.value() else return
    typed = Text(@draft.from.text())
    if was_skipped(typed, from) {
      editing.enter_invalid(edit @draft.from, typed)
      @skipped.push(typed)
    } else if namesakes(from) is [first, _] {
      @draft.from.set(first)
    }
  }

  fn read_end() {
    until = @draft.until.value() else return
    typed = Text(@draft.until.text())
    if was_skipped(typed, until) {
      editing.enter_invalid(edit @draft.until, typed)
      @skipped.push(typed)
    } else if namesakes(until) is [first, second] {
      @draft.until.set(if clock.may_have_come(second) { second } else { first })
    }
  }

  <div class="pair">
    <Field
      label="Out of cold from"
      type="datetime-local"
      value={edit @draft.from}
      required
      on.input={read_start()}
    />
    if end is not :hidden {
      <Field
        label="Back in cold at"
        type="datetime-local"
        value={edit @draft.until}
        required={end is :required}
        on.input={read_end()}
      />
    }
  </div>
  if @skipped.has(@draft.from.text()) or @skipped.has(@draft.until.text()) {
    <p class="alert warning">
      "The clocks skipped that time. Enter both times by a clock that has been put forward."
    </p>
  }
  if @draft.from.value() is some(from) {
    <WhichTime what="It went out" moment={from} on.pick={@draft.from.set(value)}/>
  }
  if @draft.until.value() is some(until) {
    <WhichTime what="It came back" moment={until} on.pick={@draft.until.set(value)}/>
  }
}

view WhichTime(what: Str, moment: Moment, on.pick: Moment) {
  [first, second] = namesakes(moment) else return

  <div>
    <label>
      "That time came twice. {what}"
      <select
        value={if moment == first { "first" } else { "second" }}
        on.change={on.pick(if value == "first" { first } else { second })}
      >
        <option value="first">"before the clocks went back"</option>
        <option value="second">"after the clocks went back"</option>
      </select>
    </label>
  </div>
}
