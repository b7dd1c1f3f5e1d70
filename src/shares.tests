import ../share/roles { Role }
import ./incident { Change, Report }
import ./lot { Amendment, Event, Person, clock, lot_after, warm }

pub fn incident_by(name: Str, role: Role, place: Str, spell: Spell) -> Incident {
  Incident {
    place,
    report: Report { at: clock(9, 0), author: Person { id: name, name }, role, spell },
  }
}

pub fn amended_by(take grown: Incident, name: Str, role: Role, amendment: Amendment) -> Incident {
  grown.changes.push(Change { at: clock(9, 0), author: Person { id: name, name }, role, amendment })
  grown
}

fn to(place: Str, since: Moment, driver: Str? = none) -> Event {
  :moved(Leg { place, since, driver: driver.map(name => Person { id: name, name }) })
}

fn share_after(events: [Event], incident: Incident) -> List<Spell> {
  share_of(lot_after(events).journey(), incident)
}

test "a share has a part for each stay, and only the last stay can still be running" {
  events = [to("Room A", clock(5, 30)), to("Bay 2", clock(6, 10)), to("ROOMA", clock(6, 40))]
  until = each(some(clock(6, 50)), none)
  expect share_after(events, incident_by("omar", :dock, "room a", warm(clock(6, 0), until)))
    == [warm(clock(6, 0), clock(6, 10)), warm(clock(6, 40), until)]
}

test "of two legs with one start, the later entered wins, until it's withdrawn" {
  failure = incident_by("omar", :dock, "Room A", warm(clock(6, 0), clock(6, 50)))
  (room, bay) = (to("Room A", clock(6, 20)), to("Bay 2", clock(6, 20)))
  expect share_after([room, bay], failure).is_empty()
  expect share_after([bay, room], failure) == [warm(clock(6, 20), clock(6, 50))]
  expect share_after([room, bay, :leg_withdrawn(3, "Wrong lot")], failure)
    == [warm(clock(6, 20), clock(6, 50))]
}

test "a driver's incident covers only their legs, whoever corrects it, and none once withdrawn" {
  events = [to("Van", clock(6, 0), driver: "dev"), to("Van", clock(6, 30), driver: "mia")]
  reported = incident_by("dev", :driver, "Van", warm(clock(6, 10), clock(6, 20)))
  corrected = amended_by(reported, "ines", :lead, :corrected(warm(clock(6, 5), none), "Logger"))
  expect share_after(events, corrected) == [warm(clock(6, 5), clock(6, 30))]
  expect share_after(events, amended_by(corrected, "ines", :lead, :withdrawn("No"))).is_empty()
}

// In thirds of a minute after 06:00, so that ties and parts of a minute are common.
type Tick = Int where 0 <= it <= 24

table Where | spelled: Str | is_room: Bool {
  room      | "Room A"     | true
  respelled | " roomA"     | true
  bay       | "Bay 2"      | false
}

data DrawnLeg { at: Where, since: Tick, is_devs: Bool, is_withdrawn: Bool }

fn moment(tick: Int) -> Moment { clock(6, 0) + 20s * tick }

test "a share is just the minutes that a plain search finds, in the fewest parts" (
  legs: List<DrawnLeg>,
  from: Tick,
  until: Tick?,
  is_by_dev: Bool,
) {
  var events = List<Event>()
  for i, leg in legs {
    events.push(
      to(leg.at.spelled, moment(leg.since), driver: if leg.is_devs { "dev" } else { none })
    )
    if leg.is_withdrawn { events.push(:leg_withdrawn(i + 2, "Wrong")) }
  }

  var expected = List<Spell>(), was_warm = false
  for minute in 0..10 {
    begun = legs.filter(leg => not leg.is_withdrawn and leg.since / 3 <= minute)
    latest = begun.map(leg => leg.since).max()
    is_warm = from / 3 <= minute < (until else 99) / 3
      and begun.last_where(leg => leg.since == latest) is some(leg)
      and leg.at.is_room
      and (leg.is_devs or not is_by_dev)

    if is_warm and not was_warm { expected.push(warm(clock(6, minute), none)) }
    if was_warm and not is_warm { expected[expected.size - 1].until = clock(6, minute) }
    was_warm = is_warm
  }

  spell = warm(moment(from), until.map(tick => moment(tick)))
  role: Role = if is_by_dev { :driver } else { :dock }
  expect share_after(events, incident_by("dev", role, "Room A", spell)) == expected
}
