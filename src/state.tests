// These tests break each rule in `State.rules` on purpose. The mutations never do, so nothing else
// would notice if a rule were weakened or removed.
import ../share/standing { Verdict }
import ./goods { salmon }
import ./lot { clock, driven_by, entry_by, lot_after, sharing, verdict_on, warm }
import ./shares { amended_by, incident_by }

// Returns the rule that's broken if this person makes this edit, or "".
fn broken_by_edit(
  user_id: Str,
  role: Role,
  before: State = State {},
  at: Moment = clock(9, 0),
  make_edit: fn(edit State),
) -> Text {
  var after = copy before, tx = saved_state.fake_tx(user_id, at, role.rank())
  make_edit(edit after)
  saved_state.run_rules(before, after, edit tx)
  if tx.broken_rule is some(rule) { "{rule.text()}" } else { "" }
}

// ## Names and goods

test "only a lead or an admin can set someone else's name" {
  expect broken_by_edit("ann", :driver, it => it.names.put("ann", "Ann")) == ""
  expect broken_by_edit("bo", :driver, it => it.names.put("ann", "Ann")).contains("someone else's")
  expect broken_by_edit("bo", :lead, it => it.names.put("ann", "Ann")) == ""
}

// An earlier build could have saved these.
pub fn with_twins() -> State {
  var saved = State {}
  for (id, name) in [("ada", "Admin"), ("dev", "Dev"), ("twin", "dev"), ("mia", "Mia")] {
    saved.names.put(id, name)
  }

  for (id, name) in [("1", "Sea bass"), ("2", "Seabass"), ("3", "Cod")] {
    saved.goods.put(id, SavedProduct { product: Product { ..salmon, name }, set_by: "Ines" })
  }

  saved
}

test "nobody is given a name that someone else has, but saved twins keep theirs" {
  (id, name, is_fair) = each(
    ("new", "D ev", false),
    ("new", "Admin", false),
    ("mia", "Dev", false),
    ("ada", "Dev", false),
    ("new", "Dev 2", true),
    ("twin", "Dev", true),
  )

  broken = broken_by_edit("ada", :admin, with_twins(), it => it.names.put(id, name))
  expect if is_fair { broken == "" } else { broken.contains("a name that someone else has") }
}

test "no goods are given a name that others have, but saved twins keep theirs" {
  (id, name, is_fair) =
    each(("4", "C od", false), ("3", "Seabass", false), ("4", "Hake", true), ("2", "Seabass", true))
  saved = SavedProduct { product: Product { ..salmon, name, allowance: 5 }, set_by: "Ines" }
  broken = broken_by_edit("ines", :lead, with_twins(), it => it.goods.put(id, saved))
  expect if is_fair { broken == "" } else { broken.contains("a name that others have") }
}

test "only a quality lead sets an allowance" {
  role = each(Role.driver, Role.dock, Role.lead, Role.admin)
  saved = SavedProduct { product: salmon, set_by: "Ann" }
  broken = broken_by_edit("ann", role, it => it.goods.put("1", saved))
  expect if role is :lead { broken == "" } else { broken.contains("sets an allowance") }
}

// ## Lots

// Returns the rule that's broken if this person changes a lot from `was` to `now`, or "".
pub fn broken_by(name: Str, role: Role, was: Lot?, now: Lot?, at: Moment = clock(9, 0)) -> Text {
  var before = State {}
  before.names.put(name, name)
  before.goods.put("1", SavedProduct { product: salmon, set_by: "Ines" })
  if was is some(old_lot) { before.lots.put("L-1", Private("L-1", old_lot)) }

  broken_by_edit(name, role, before, at: at, it => match now {
    some(new_lot) => it.lots.put("L-1", Private("L-1", new_lot))
    none => it.lots.remove("L-1")
  })
}

fn with_entry(take grown: Lot, entry: Entry) -> Lot {
  grown.history.push(entry)
  grown
}

test "a lot only changes by a new entry in its history" {
  was = lot_after([:recorded(warm(clock(6, 0), clock(6, 30)))])
  grown = with_entry(was, entry_by("ines", :lead, :moved(driven_by("mia"))))
  expect broken_by("ines", :lead, was, grown) == ""

  var rewritten = copy grown, relaxed = copy grown
  rewritten.history[1].event = :recorded(warm(clock(6, 0), clock(6, 5)))
  relaxed.product.allowance = 999
  for now in [none, some(was.as_of(1)), some(rewritten), some(relaxed)] {
    expect broken_by("ines", :lead, was, now).contains("only changes by a new entry")
  }
}

test "a lot starts with one entry and its goods' allowance" {
  expect broken_by("omar", :dock, none, lot_after([])) == ""
  relaxed = Lot { ..lot_after([]), product: Product { ..salmon, allowance: 999 } }
  for added in [relaxed, lot_after([verdict_on(1)])] {
    expect broken_by("omar", :dock, none, added).contains("a lot starts with")
  }

  // This register has goods in it, so it's too late for samples.
  sample = Lot { ..lot_after([]), is_sample: true }
  expect broken_by("admin", :admin, none, sample).contains("a lot starts with")
}

test "an entry says who really made it, and when" {
  (was, honest) = (lot_after([]), entry_by("omar", :dock, :moved(driven_by("mia"))))
  forgeries = [
    Entry { ..honest, author: Person { id: "lena", name: "omar" } },
    Entry { ..honest, author: Person { id: "omar", name: "lena" } },
    Entry { ..honest, role: :lead },
    Entry { ..honest, at: clock(8, 0) },
  ]

  for forged in forgeries {
    expect broken_by("omar", :dock, was, with_entry(was, forged)).contains("who really made it")
  }
}

test "no spell or leg is more than a minute in the future" {
  (was, minute) = (lot_after([:recorded(warm(clock(6, 0), none))]), each(1, 2))
  time = clock(9, minute)
  for event in [
    Event.moved(driven_by("mia", since: time)),
    Event.recorded(warm(time, none)),
    Event.amended(1, :corrected(warm(clock(6, 0), time), "Misread")),
    Event.amended(1, :ended(time)),
  ] {
    now = with_entry(was, entry_by("omar", :dock, event))
    expect broken_by("omar", :dock, was, now).contains("in the future") == (minute == 2)
  }
}

test "only what stands is amended, and a spell ends once" {
  report = Event.recorded(warm(clock(6, 0), clock(6, 30)))
  was = lot_after([report, report, :amended(2, :withdrawn("Twice")), :leg_withdrawn(1, "Wrong")])
  for event in [
    Event.amended(1, :ended(clock(6, 5))),
    Event.amended(2, :corrected(warm(clock(6, 0), none), "Misread")),
    Event.amended(3, :withdrawn("Wrong lot")),
    Event.leg_withdrawn(1, "Wrong truck"),
    Event.leg_withdrawn(2, "Wrong truck"),
  ] {
    now = with_entry(was, entry_by("omar", :dock, event))
    expect broken_by("omar", :dock, was, now).contains("only what stands is amended")
  }
}

test "a driver only reports on lots that they carried, and only amends their own spells" {
  report = Event.recorded(warm(clock(6, 0), clock(6, 30)))
  withdrawal = Event.amended(1, :withdrawn("Wrong lot"))
  was = lot_after([report, :moved(driven_by("mia"))])
  expect broken_by("mia", :driver, was, with_entry(was, entry_by("mia", :driver, report))) == ""
  expect broken_by("dev", :driver, was, with_entry(was, entry_by("dev", :driver, withdrawal))) == ""

  for (name, event) in [
    ("tom", report),
    ("mia", withdrawal),
    ("dev", Event.moved(driven_by("tom"))),
  ] {
    now = with_entry(was, entry_by(name, :driver, event))
    expect broken_by(name, :driver, was, now).contains("a driver only")
  }
}

test "a driver never corrects or withdraws a spell that someone else has corrected" {
  running = warm(clock(6, 0), none)
  correction = Event.amended(1, :corrected(running, "Misread"))
  corrector = each("dev", "ines")
  corrected = with_entry(lot_after([:recorded(running)]), entry_by(corrector, :lead, correction))

  // An earlier build would have let Dev correct it back.
  was = each(corrected, with_entry(corrected, entry_by("dev", :driver, correction)))
  for event in [correction, Event.amended(1, :withdrawn("Wrong lot"))] {
    broken = broken_by("dev", :driver, was, with_entry(was, entry_by("dev", :driver, event)))
    expect if corrector == "dev" { broken == "" } else { broken.contains("someone else has") }
    expect broken_by("omar", :dock, was, with_entry(was, entry_by("omar", :dock, event))) == ""
  }

  ending = entry_by("dev", :driver, :amended(1, :ended(clock(7, 0))))
  expect broken_by("dev", :driver, was, with_entry(was, ending)) == ""
}

test "nobody makes more than 100 counted entries on a lot in 24 hours" {
  report = Event.recorded(warm(clock(6, 0), none))

  // An earlier build could have saved far more than 100.
  count = each(99, 100, 500)
  was = lot_after(List.filled(count, report))
  for (name, event, later, is_limited) in [
    ("dev", report, 0s, true),
    ("dev", report, 24h - 1ms, true),
    ("dev", report, -1h, true),
    ("dev", report, 24h, false),
    ("dev", Event.amended(1, :withdrawn("Twice")), 0s, true),
    ("dev", Event.amended(1, :ended(clock(7, 0))), 0s, false),
    ("dev", verdict_on(count + 1, verdict: :rejected), 0s, false),
    ("ines", report, 0s, false),
  ] {
    entry = Entry { ..entry_by(name, :lead, event), at: clock(9, 0) + later }
    broken = broken_by(name, :lead, was, with_entry(was, entry), at: entry.at)
    expect if is_limited and count >= 100 { broken.contains("more than 100") } else { broken == "" }
  }
}

test "an admin makes no entries" {
  was = lot_after([:recorded(warm(clock(6, 0), clock(6, 30)))])
  now = with_entry(was, entry_by("ada", :admin, :amended(1, :withdrawn("Wrong lot"))))
  expect broken_by("ada", :admin, was, now).contains("an admin makes no entries")
}

test "only a quality lead releases or rejects a lot" {
  (was, decision) =
    (lot_after([]), verdict_on(1, verdict: each(Verdict.released, Verdict.rejected)))
  expect broken_by("ines", :lead, was, with_entry(was, entry_by("ines", :lead, decision))) == ""
  for role in [Role.dock, Role.admin] {
    now = with_entry(was, entry_by("omar", role, decision))
    expect broken_by("omar", role, was, now).contains("only a quality lead")
  }
}

test "a lead has seen every entry before her decision" {
  was = lot_after([:recorded(warm(clock(6, 0), clock(6, 30)))])
  now = with_entry(was, entry_by("ines", :lead, verdict_on(each(1, 3))))
  expect broken_by("ines", :lead, was, now).contains("has seen every entry")
}

test "a lot is only released in the cold, and within its allowance" {
  was = lot_after([:recorded(each(warm(clock(6, 0), clock(8, 1)), warm(clock(8, 55), none)))])
  now = with_entry(was, entry_by("ines", :lead, verdict_on(2)))
  expect broken_by("ines", :lead, was, now).contains("within its allowance")
}

// The rules let an admin load any samples at all, so only the invariants stand in the way.
fn broken_by_sample(events: [Event]) -> Text {
  sample = Lot { ..lot_after(events), is_sample: true }
  broken_by_edit("admin", :admin, it => it.lots.put("L-1", Private("L-1", sample)))
}

test "no saved lot is released but unfit, even a sample" {
  expect broken_by_sample([:recorded(warm(clock(6, 0), clock(8, 0))), verdict_on(2)]) == ""
  unfit = Event.recorded(each(warm(clock(6, 0), clock(8, 1)), warm(clock(8, 55), none)))
  expect broken_by_sample([verdict_on(1), unfit]) == ""
  expect broken_by_sample([unfit, verdict_on(2), :moved(driven_by("mia"))])
    .contains("a released lot is fit to ship")
}

test "every saved signature is for all the entries before it, even a sample's" {
  expect broken_by_sample([verdict_on(each(0, 2)), verdict_on(2)]).contains("no signature skips")
}

// ## Incidents

test "only a leg or an incident changes a share, and an entry has only shares that changed" {
  (first, second) = (warm(clock(6, 0), clock(6, 30)), warm(clock(6, 0), clock(6, 40)))
  was = with_entry(lot_after([]), sharing(:incident_reported, "a", [first]))
  leg = Event.moved(driven_by("mia"))
  expect broken_by("omar", :dock, was, with_entry(was, sharing(leg, "a", [second]))) == ""
  for entry in [
    sharing(leg, "a", [first]),
    sharing(:incident_reported, "b", []),
    sharing(:recorded(first), "a", []),
    entry_by("omar", :dock, :incident_reported),
  ] {
    expect broken_by("omar", :dock, was, with_entry(was, entry))
      .contains("only shares that changed")
  }
}

test "a driver's entry changes only their own incident's share, of a lot that they carried" {
  (name, reporter, is_fair) =
    each(("dev", "dev", true), ("dev", "omar", false), ("mia", "mia", false))
  var entry = sharing(:incident_reported, "a", [warm(clock(6, 0), clock(6, 30))])
  (entry.author, entry.role) = (Person { id: name, name }, :driver)
  entry.shares[0].reporter = Person { id: reporter, name: reporter }
  broken = broken_by(name, :driver, lot_after([]), with_entry(lot_after([]), entry))
  expect if is_fair { broken == "" } else { broken.contains("a driver only") }
}

// Returns the rule that's broken if this person changes an incident from `was` to `now`, or "".
fn broken_by_incident(name: Str, role: Role, was: Incident?, now: Incident?) -> Text {
  var before = State {}
  before.names.put(name, name)
  if was is some(saved) { before.incidents.put("a", saved) }

  broken_by_edit(name, role, before, it => match now {
    some(changed) => it.incidents.put("a", changed)
    none => it.incidents.remove("a")
  })
}

fn running_since(name: Str, role: Role, from: Moment = clock(6, 0)) -> Incident {
  incident_by(name, role, "Room A", warm(from, none))
}

test "an incident only changes by a new entry in its history" {
  was = running_since("omar", :dock)
  grown = amended_by(was, "omar", :dock, :ended(clock(7, 0)))
  expect broken_by_incident("omar", :dock, none, was) == ""
  expect broken_by_incident("omar", :dock, was, grown) == ""
  tamperings: List<(Incident?, Incident?)> = [
    (was, none),
    (grown, was),
    (was, Incident { ..grown, place: "Room B" }),
    (was, Incident { ..grown, report: running_since("lena", :dock).report }),
    (none, grown),
    (none, Incident { ..was, is_sample: true }),
  ]

  for (from, to) in tamperings {
    expect broken_by_incident("omar", :dock, from, to).contains("only changes by a new entry")
  }
}

test "an incident's entry says who really made it, and is neither an admin's nor in the future" {
  (real_role, name, role, at, time) = each(
    (Role.dock, "lena", Role.dock, clock(9, 0), clock(7, 0)),
    (Role.dock, "omar", Role.lead, clock(9, 0), clock(7, 0)),
    (Role.dock, "omar", Role.dock, clock(8, 0), clock(7, 0)),
    (Role.dock, "omar", Role.dock, clock(9, 0), clock(9, 2)),
    (Role.admin, "omar", Role.admin, clock(9, 0), clock(7, 0)),
  )

  was = running_since("ines", :lead)
  var reported = running_since(name, role, from: time)
  var ended = amended_by(was, name, role, :ended(time))
  (reported.report.at, ended.changes[0].at) = (at, at)
  expect broken_by_incident("omar", real_role, none, reported).contains("who really made it")
  expect broken_by_incident("omar", real_role, was, ended).contains("who really made it")
}

test "only an incident that stands is amended, and it ends once" {
  first = each(Amendment.withdrawn("Twice"), Amendment.ended(clock(7, 0)))
  was = amended_by(running_since("omar", :dock), "omar", :dock, first)
  expect broken_by_incident("omar", :dock, was, amended_by(was, "omar", :dock, first))
    .contains("only an incident that stands")
}

test "a driver only amends an incident for their own legs, until someone else corrects it" {
  (own, ending) = (running_since("dev", :driver), Amendment.ended(clock(7, 0)))
  correction = Amendment.corrected(warm(clock(6, 5), none), "Misread")
  overruled = amended_by(own, "ines", :lead, correction)
  for (was, amendment, is_fair) in [
    (own, correction, true),
    (overruled, ending, true),
    (overruled, correction, false),
    (overruled, Amendment.withdrawn("No"), false),
    (running_since("mia", :driver), ending, false),
    (running_since("dev", :dock), ending, false),
  ] {
    broken = broken_by_incident("dev", :driver, was, amended_by(was, "dev", :driver, amendment))
    expect if is_fair { broken == "" } else { broken.contains("a driver only amends") }
  }
}
