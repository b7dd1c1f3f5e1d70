// These tests break each rule in `State.rules` on purpose. The mutations never do, so nothing else
// would notice if a rule were weakened or removed.
import ../share/standing { Verdict }
import ./goods { salmon }
import ./lot { Person, clock, driven_by, entry_by, lot_after, verdict_on, warm }

// Returns whether the rules let `user_id` make this edit.
fn is_allowed(
  user_id: Str,
  role: Int = 0,
  before: State = State {},
  make_edit: fn(edit State),
) -> Bool {
  var after = copy before, tx = saved_state.fake_tx(user_id, Moment.epoch(), role)
  make_edit(edit after)
  saved_state.run_rules(before, after, edit tx)
  tx.broken_rule is none  // It's an Error, whose text() is the rule's message, or else its name.
}

test "only a lead or an admin can set someone else's name" {
  expect is_allowed("ann", current => current.names.put("ann", "Ann"))
  expect not is_allowed("bo", current => current.names.put("ann", "Ann"))
  expect is_allowed("bo", Role.lead.rank(), current => current.names.put("ann", "Ann"))
}

// An earlier build could have saved these.
pub fn with_twins() -> State {
  var saved = State {}
  for (id, name) in [("ada", "Admin"), ("dev", "Dev"), ("twin", "dev"), ("mia", "Mia")] {
    saved.names.put(id, name)
  }

  for (id, name) in [("1", "Sea bass"), ("2", "Seabass"), ("3", "Cod")] {
    saved.goods.put(id, SavedProduct { product: Product { ..salmon, name }, set_by: "Ines" })
  }

  saved
}

test "nobody is given a name that someone else has, but saved twins keep theirs" {
  (id, name, is_fair) = each(
    ("new", "D ev", false),
    ("new", "Admin", false),
    ("mia", "Dev", false),
    ("ada", "Dev", false),
    ("new", "Dev 2", true),
    ("twin", "Dev", true),
  )

  expect is_allowed("ada", Role.admin.rank(), with_twins(), it => it.names.put(id, name)) == is_fair
}

test "no goods are given a name that others have, but saved twins keep theirs" {
  (id, name, is_fair) =
    each(("4", "C od", false), ("3", "Seabass", false), ("4", "Hake", true), ("2", "Seabass", true))
  saved = SavedProduct { product: Product { ..salmon, name, allowance: 5 }, set_by: "Ines" }
  expect is_allowed("ines", Role.lead.rank(), with_twins(), it => it.goods.put(id, saved))
    == is_fair
}

test "only a quality lead sets an allowance" {
  role = each(Role.driver, Role.dock, Role.lead, Role.admin)
  saved = SavedProduct { product: salmon, set_by: "Ann" }
  expect is_allowed("ann", role.rank(), current => current.goods.put("1", saved)) == (role is :lead)
}

// Returns the rule that's broken if this person changes a lot from `was` to `now`, or "".
pub fn broken_by(name: Str, role: Role, was: Lot?, now: Lot?, at: Moment = clock(9, 0)) -> Text {
  var before = State {}
  before.names.put(name, name)
  before.goods.put("1", SavedProduct { product: salmon, set_by: "Ines" })
  if was is some(old_lot) { before.lots.put("L-1", Private("L-1", old_lot)) }

  var after = copy before, tx = saved_state.fake_tx(name, at, role.rank())
  match now {
    some(new_lot) => after.lots.put("L-1", Private("L-1", new_lot))
    none => after.lots.remove("L-1")
  }

  saved_state.run_rules(before, after, edit tx)
  if tx.broken_rule is some(rule) { "{rule.text()}" } else { "" }
}

fn with_entry(take grown: Lot, entry: Entry) -> Lot {
  grown.history.push(entry)
  grown
}

test "a lot only changes by a new entry in its history" {
  was = lot_after([:recorded(warm(clock(6, 0), clock(6, 30)))])
  grown = with_entry(was, entry_by("ines", :lead, :moved(driven_by("mia"))))
  expect broken_by("ines", :lead, was, grown) == ""

  var rewritten = copy grown, relaxed = copy grown
  rewritten.history[1].event = :recorded(warm(clock(6, 0), clock(6, 5)))
  relaxed.product.allowance = 999
  for now in [none, some(was.as_of(1)), some(rewritten), some(relaxed)] {
    expect broken_by("ines", :lead, was, now).contains("only changes by a new entry")
  }
}

test "a lot starts with one entry and its goods' allowance" {
  expect broken_by("omar", :dock, none, lot_after([])) == ""
  relaxed = Lot { ..lot_after([]), product: Product { ..salmon, allowance: 999 } }
  for added in [relaxed, lot_after([verdict_on(1)])] {
    expect broken_by("omar", :dock, none, added).contains("a lot starts with")
  }

  // This register has goods in it, so it's too late for samples.
  sample = Lot { ..lot_after([]), is_sample: true }
  expect broken_by("admin", :admin, none, sample).contains("a lot starts with")
}

test "an entry says who really made it, and when" {
  (was, honest) = (lot_after([]), entry_by("omar", :dock, :moved(driven_by("mia"))))
  forgeries = [
    Entry { ..honest, author: Person { id: "lena", name: "omar" } },
    Entry { ..honest, author: Person { id: "omar", name: "lena" } },
    Entry { ..honest, role: :lead },
    Entry { ..honest, at: clock(8, 0) },
  ]

  for forged in forgeries {
    expect broken_by("omar", :dock, was, with_entry(was, forged)).contains("who really made it")
  }
}

test "no spell or leg is more than a minute in the future" {
  (was, minute) = (lot_after([:recorded(warm(clock(6, 0), none))]), each(1, 2))
  time = clock(9, minute)
  for event in [
    Event.moved(driven_by("mia", since: time)),
    Event.recorded(warm(time, none)),
    Event.amended(1, :corrected(warm(clock(6, 0), time), "Misread")),
    Event.amended(1, :ended(time)),
  ] {
    now = with_entry(was, entry_by("omar", :dock, event))
    expect broken_by("omar", :dock, was, now).contains("in the future") == (minute == 2)
  }
}

test "only what stands is amended, and a spell ends once" {
  report = Event.recorded(warm(clock(6, 0), clock(6, 30)))
  was = lot_after([report, report, :amended(2, :withdrawn("Twice")), :leg_withdrawn(1, "Wrong")])
  for event in [
    Event.amended(1, :ended(clock(6, 5))),
    Event.amended(2, :corrected(warm(clock(6, 0), none), "Misread")),
    Event.amended(3, :withdrawn("Wrong lot")),
    Event.leg_withdrawn(1, "Wrong truck"),
    Event.leg_withdrawn(2, "Wrong truck"),
  ] {
    now = with_entry(was, entry_by("omar", :dock, event))
    expect broken_by("omar", :dock, was, now).contains("only what stands is amended")
  }
}

test "a driver only reports on lots that they carried, and only amends their own spells" {
  report = Event.recorded(warm(clock(6, 0), clock(6, 30)))
  withdrawal = Event.amended(1, :withdrawn("Wrong lot"))
  was = lot_after([report, :moved(driven_by("mia"))])
  expect broken_by("mia", :driver, was, with_entry(was, entry_by("mia", :driver, report))) == ""
  expect broken_by("dev", :driver, was, with_entry(was, entry_by("dev", :driver, withdrawal))) == ""

  for (name, event) in [
    ("tom", report),
    ("mia", withdrawal),
    ("dev", Event.moved(driven_by("tom"))),
  ] {
    now = with_entry(was, entry_by(name, :driver, event))
    expect broken_by(name, :driver, was, now).contains("a driver only")
  }
}

test "a driver never corrects or withdraws a spell that someone else has corrected" {
  running = warm(clock(6, 0), none)
  correction = Event.amended(1, :corrected(running, "Misread"))
  corrector = each("dev", "ines")
  corrected = with_entry(lot_after([:recorded(running)]), entry_by(corrector, :lead, correction))

  // An earlier build would have let Dev correct it back.
  was = each(corrected, with_entry(corrected, entry_by("dev", :driver, correction)))
  for event in [correction, Event.amended(1, :withdrawn("Wrong lot"))] {
    broken = broken_by("dev", :driver, was, with_entry(was, entry_by("dev", :driver, event)))
    expect if corrector == "dev" { broken == "" } else { broken.contains("someone else has") }
    expect broken_by("omar", :dock, was, with_entry(was, entry_by("omar", :dock, event))) == ""
  }

  ending = entry_by("dev", :driver, :amended(1, :ended(clock(7, 0))))
  expect broken_by("dev", :driver, was, with_entry(was, ending)) == ""
}

test "nobody makes more than 100 counted entries on a lot in 24 hours" {
  report = Event.recorded(warm(clock(6, 0), none))

  // An earlier build could have saved far more than 100.
  count = each(99, 100, 500)
  was = lot_after(List.filled(count, report))
  for (name, event, later, is_limited) in [
    ("dev", report, 0s, true),
    ("dev", report, 24h - 1ms, true),
    ("dev", report, -1h, true),
    ("dev", report, 24h, false),
    ("dev", Event.amended(1, :withdrawn("Twice")), 0s, true),
    ("dev", Event.amended(1, :ended(clock(7, 0))), 0s, false),
    ("dev", verdict_on(count + 1, verdict: :rejected), 0s, false),
    ("ines", report, 0s, false),
  ] {
    entry = Entry { ..entry_by(name, :lead, event), at: clock(9, 0) + later }
    broken = broken_by(name, :lead, was, with_entry(was, entry), at: entry.at)
    expect if is_limited and count >= 100 { broken.contains("more than 100") } else { broken == "" }
  }
}

test "an admin makes no entries" {
  was = lot_after([:recorded(warm(clock(6, 0), clock(6, 30)))])
  now = with_entry(was, entry_by("ada", :admin, :amended(1, :withdrawn("Wrong lot"))))
  expect broken_by("ada", :admin, was, now).contains("an admin makes no entries")
}

test "only a quality lead releases or rejects a lot" {
  (was, decision) =
    (lot_after([]), verdict_on(1, verdict: each(Verdict.released, Verdict.rejected)))
  expect broken_by("ines", :lead, was, with_entry(was, entry_by("ines", :lead, decision))) == ""
  for role in [Role.dock, Role.admin] {
    now = with_entry(was, entry_by("omar", role, decision))
    expect broken_by("omar", role, was, now).contains("only a quality lead")
  }
}

test "a lead has seen every entry before her decision" {
  was = lot_after([:recorded(warm(clock(6, 0), clock(6, 30)))])
  now = with_entry(was, entry_by("ines", :lead, verdict_on(each(1, 3))))
  expect broken_by("ines", :lead, was, now).contains("has seen every entry")
}

test "a lot is only released in the cold, and within its allowance" {
  was = lot_after([:recorded(each(warm(clock(6, 0), clock(8, 1)), warm(clock(8, 55), none)))])
  now = with_entry(was, entry_by("ines", :lead, verdict_on(2)))
  expect broken_by("ines", :lead, was, now).contains("within its allowance")
}

// The rules let an admin load any samples at all, so only the invariants stand in the way.
fn broken_by_sample(events: [Event]) -> Text {
  before = State {}
  var after = copy before, tx = saved_state.fake_tx("admin", clock(9, 0), Role.admin.rank())
  after.lots.put("L-1", Private("L-1", Lot { ..lot_after(events), is_sample: true }))
  saved_state.run_rules(before, after, edit tx)
  if tx.broken_rule is some(rule) { "{rule.text()}" } else { "" }
}

test "no saved lot is released but unfit, even a sample" {
  expect broken_by_sample([:recorded(warm(clock(6, 0), clock(8, 0))), verdict_on(2)]) == ""
  unfit = Event.recorded(each(warm(clock(6, 0), clock(8, 1)), warm(clock(8, 55), none)))
  expect broken_by_sample([verdict_on(1), unfit]) == ""
  expect broken_by_sample([unfit, verdict_on(2), :moved(driven_by("mia"))])
    .contains("a released lot is fit to ship")
}

test "every saved signature is for all the entries before it, even a sample's" {
  expect broken_by_sample([verdict_on(each(0, 2)), verdict_on(2)]).contains("no signature skips")
}
