import ./goods { salmon }

// A time on 1 March 2027, in UTC. A scene starts just after 09:00 on that day.
pub fn clock(hour: Int, minute: Int) -> Moment {
  Moment.from_seconds(1_803_859_200) + 1h * hour + 1m * minute
}

pub fn warm(from: Moment, until: Moment?, cause: Text = "On the bay") -> Spell {
  Spell { from, until, cause }
}

pub fn failure() -> Spell { warm(clock(6, 0), clock(6, 50), cause: "Chiller failed") }

// It begins at 06:00.
pub fn trip(minutes: Int) -> Spell {
  warm(clock(6, 0), clock(6, minutes), cause: "Chiller tripped")
}

pub fn entry_by(name: Str, role: Role, event: Event) -> Entry {
  Entry { at: clock(9, 0), author: Person { id: name, name }, role, event }
}

pub fn driven_by(name: Str, since: Moment = clock(5, 0)) -> Leg {
  Leg { place: "{name}'s truck", since, driver: Person { id: name, name } }
}

pub fn verdict_on(entries_seen: Int, verdict: Verdict = :released) -> Event {
  :decided(Decision { verdict, entries_seen, note: "Checked" })
}

// A lot of salmon that Dev carries, after these events, which are all entered in his name.
pub fn lot_after(events: [Event]) -> Lot {
  first = entry_by("omar", :dock, :registered(driven_by("dev")))
  var lot = Lot { product: salmon, load: "", history: [first] }
  for event in events { lot.history.push(entry_by("dev", :driver, event)) }
  lot
}

test "a spell counts as it was last amended, unless it was withdrawn" {
  lot = lot_after([
    :recorded(warm(clock(6, 0), clock(6, 30))),
    :recorded(warm(clock(7, 0), none)),
    :recorded(warm(clock(8, 0), clock(8, 5))),
    :amended(1, :corrected(warm(clock(6, 0), clock(6, 10)), "Misread")),
    :amended(2, :ended(clock(7, 20))),
    :amended(3, :withdrawn("Wrong lot")),
  ])

  expect lot.counted_spells() == [warm(clock(6, 0), clock(6, 10)), warm(clock(7, 0), clock(7, 20))]
  expect lot.as_of(2).counted_spells() == [warm(clock(6, 0), clock(6, 30))]
}

test "the journey is in order of time, and a withdrawn leg's driver didn't carry the lot" {
  lot = lot_after([
    :moved(driven_by("mia", since: clock(7, 0))),
    :moved(driven_by("tom", since: clock(4, 0))),
    :leg_withdrawn(2, "Wrong driver"),
  ])

  expect lot.journey().map(known => known.number) == [3, 1]
  expect lot.was_carried_by("dev") and lot.was_carried_by("tom") and not lot.was_carried_by("mia")
}

test "a change to the spells undoes a release, but not a rejection" {
  late = Event.recorded(warm(clock(6, 0), clock(6, 30)))
  (release, rejection) = (verdict_on(1), verdict_on(1, verdict: :rejected))
  expect lot_after([late]).standing() is :undecided
  expect lot_after([release, :moved(driven_by("mia"))]).standing() is :released
  expect lot_after([release, late]).standing() is :back_on_hold
  expect lot_after([late, release, :amended(1, :withdrawn("Oops"))]).standing() is :back_on_hold
  expect lot_after([release, late, release]).standing() is :released
  expect lot_after([release, rejection, late]).standing() is :rejected
}

// Omar's entry, which leaves the lot with these spells from one of his incidents.
pub fn sharing(event: Event, incident: Str, spells: List<Spell>) -> Entry {
  entry = entry_by("omar", :dock, event)
  Entry { ..entry, shares: [Share { incident, place: "Room A", reporter: entry.author, spells }] }
}

test "each share counts as it last stood, beside the lot's own spells" {
  (own, first, second) =
    (warm(clock(5, 0), clock(5, 9)), warm(clock(6, 0), clock(6, 30)), warm(clock(7, 0), none))
  var lot = lot_after([:recorded(own)])
  lot.history.extend([
    sharing(:incident_reported, "a", [first]),
    sharing(:incident_reported, "b", [first]),
    sharing(:moved(driven_by("mia")), "a", [first, second]),
    sharing(:incident_amended(:withdrawn("Twice")), "b", []),
  ])

  expect lot.counted_spells() == [own, first, second]
  expect lot.as_of(4).counted_spells() == [own, first, first]
}

test "a change to a share undoes a release, even if a leg made it" {
  event = each(Event.incident_reported, Event.moved(driven_by("mia")))
  var lot = lot_after([verdict_on(1)])
  lot.history.push(sharing(event, "a", [warm(clock(6, 0), clock(6, 30))]))
  expect lot.standing() is :back_on_hold
}
