import calls { Edit, Seen }
import tasks
import server/scenarios { anonymous, kill, start }
import ../share/spell { Spell, used_minutes }
import ./account { signed_in }
import ./decisions
import ./depot { Depot, having_read }
import ./incidents { entry_counts, move, release_all, sheet_of, standings }
import ./journeys { NewLeg }
import ./lot { clock, warm }
import ./main { play }
import ./people { invited }
import ./spells
import ./sheet
import ./incident_sheet

with scenarios

// Four lots, each allowed 60 minutes, have been released with 0, 30, 45 and 0 of them used.
fn released_rooms() -> Depot {
  team = depot.without_lots(60)
  for code in ["L-3", "L-1", "L-2"] { register(team, code, "Room A") }
  register(team, "L-4", "Room B")
  team.omar.send(Server.spells.record("L-2", warm(clock(5, 0), clock(5, 30))))
  team.omar.send(Server.spells.record("L-3", warm(clock(5, 0), clock(5, 45))))
  release_all(team)
  team
}

fn register(team: Depot, code: Str, place: Str) {
  leg = NewLeg { place, since: clock(5, 0) }
  _ = team.omar.send(Server.journeys.register(code, team.salmon_id, "", leg))
}

// It begins at 06:00.
fn trip(minutes: Int) -> Spell {
  warm(clock(6, 0), clock(6, minutes), cause: "Chiller tripped")
}

fn report(team: Depot, spell: Spell, place: Str = "Room A") -> Text {
  team.omar.send(Server.incidents.report(spell, place))
}

fn correct(team: Depot, id: Str, was: Spell, now: Spell) {
  _ = team.omar.send(Server.incidents.correct(id, Edit.of(was, now), "From the logger"))
}

fn reject(team: Depot, code: Str) {
  reading = having_read(sheet_of(team, code).entries.size, code: code)
  team.ines.send(Server.decisions.reject(reading, "Crushed"))
}

fn listed(team: Depot, id: Str) -> List<Text> {
  team.ines.send(Server.incident_releases.held_lots(id)).map(it => it.summary.code)
}

test "the list has only lots that are back on hold, and that this incident has changed" {
  play(() => {
    team = released_rooms()
    register(team, "L-5", "Room A")
    (room_a, room_b) = (report(team, trip(10)), report(team, trip(10), place: "Room B"))
    expect listed(team, room_a) == ["L-1", "L-2", "L-3"] and listed(team, room_b) == ["L-4"]

    incidents.release(team, "L-2")
    reject(team, "L-3")
    expect listed(team, room_a) == ["L-1"]

    // It's on hold for a spell of its own, and she has already signed for its share.
    team.omar.send(Server.spells.record("L-2", warm(clock(7, 0), clock(7, 5))))
    expect listed(team, room_a) == ["L-1"]
    correct(team, room_a, trip(10), trip(15))
    expect listed(team, room_a) == ["L-1", "L-2"]
    expect listed(team, "no-such") fails e and e.kind is :not_found
  })
}

test "a share has changed even if a leg changed it, or it has since gone or been put back" {
  play(() => {
    team = released_rooms()
    id = report(team, trip(10))
    for code in ["L-1", "L-2", "L-3"] { incidents.release(team, code) }
    move(team, "L-1", "Room B", clock(5, 30))
    move(team, "L-2", "Room B", clock(8, 0))
    move(team, "L-4", "Room A", clock(6, 5))
    expect listed(team, id) == ["L-1", "L-4"]

    correct(team, id, trip(10), trip(20))
    correct(team, id, trip(20), trip(10))
    expect listed(team, id) == ["L-1", "L-2", "L-3", "L-4"]
  })
}

// ## Releasing

fn read_list(team: Depot, id: Str) -> Readings {
  lots = team.ines.send(Server.incident_releases.held_lots(id))
  Map.of(lots, it => (it.summary.code, it.entry_count))
}

fn confirm(team: Depot, id: Str, readings: Readings, note: Note = "") -> Outcome {
  team.ines.send(Server.incident_releases.release(id, readings, note))
}

fn changed(code: Str) -> Stay {
  Stay { code, why: "This lot's entries changed while you were reading, so it wasn't released." }
}

test "each lot gets an ordinary release, and nothing else gets an entry" {
  play(() => {
    team = released_rooms()
    id = report(team, trip(10))
    expect entry_counts(team) == [3, 4, 4, 2]
    expect confirm(team, id, read_list(team, id), note: "Probes read 2 °C")
      == Outcome { released: ["L-1", "L-2", "L-3"] }
    expect entry_counts(team) == [4, 5, 5, 2] and standings(team).all(it => it is :released)
    for (code, used) in [("L-1", 10), ("L-2", 40), ("L-3", 55)] {
      signature = sheet_of(team, code).signature else panic("it isn't signed")
      expect (signature.by, signature.note, signature.used) == ("Ines", "Probes read 2 °C", used)
      expect signature.at.round_down(1m) == clock(9, 0)
    }

    for (entry_number, used) in [(3, 30), (5, 40)] {
      signed = team.ines.send(Server.sheet.as_signed("L-2", entry_number))
      expect used_minutes(signed.summary.spells, clock(9, 0)) == used
    }

    expect team.ines.send(Server.incident_sheet.current(id)).entries.size == 1
    expect listed(team, id).is_empty()
  })
}

test "a lot that's over its allowance or still out of cold doesn't stop the rest" {
  play(() => {
    team = released_rooms()
    id = report(team, trip(30))
    team.omar.send(Server.spells.record("L-1", warm(clock(8, 55), none)))
    expect confirm(team, id, read_list(team, id)) == Outcome {
      released: ["L-2"],
      stayed: [
        Stay { code: "L-1", why: "This lot is still out of cold, so it can't be released yet." },
        Stay {
          code: "L-3",
          why: "This lot is 15 min over its allowance, so it can't be released.",
        },
      ],
    }

    expect entry_counts(team) == [4, 5, 4, 2]
  })
}

test "naming other lots in the request doesn't release them" {
  play(() => {
    team = released_rooms()
    register(team, "L-5", "Room A")
    (id, _) = (report(team, trip(10)), report(team, trip(10), place: "Room B"))
    incidents.release(team, "L-2")
    reject(team, "L-3")
    var readings = Map.of(
      ["L-1", "L-2", "L-3", "L-4", "L-5"],
      code => (Text(code), Int(sheet_of(team, code).entries.size)),
    )
    readings["L-6"] = 1

    expect confirm(team, id, readings) == Outcome { released: ["L-1"] }
    expect standings(team) == [:released, :released, :rejected, :back_on_hold]
    expect entry_counts(team) == [4, 5, 5, 3]
    expect sheet_of(team, "L-5").summary.standing is :undecided
    expect confirm(team, "no-such", readings) fails e and e.kind is :not_found
  })
}

test "a lot that has had any entry since she read the list isn't released" {
  play(() => {
    team = released_rooms()
    id = report(team, trip(10))
    readings = read_list(team, id)
    move(team, "L-2", "Bay 1", clock(8, 0))
    reject(team, "L-3")
    move(team, "L-4", "Room A", clock(6, 5))
    expect confirm(team, id, readings)
      == Outcome { released: ["L-1"], stayed: [changed("L-2"), changed("L-4")], decided: ["L-3"] }
    expect entry_counts(team) == [4, 5, 5, 3]

    // The same request can't sign for a later change, or sign twice.
    expect confirm(team, id, readings).decided == ["L-1", "L-3"]
    correct(team, id, trip(10), trip(15))
    expect confirm(team, id, readings).stayed == [changed("L-1"), changed("L-2"), changed("L-4")]
    expect standings(team) == [:back_on_hold, :back_on_hold, :rejected, :back_on_hold]
  })
}

test "only a quality lead gets the list or releases it, even on a driver's own incident" {
  play(() => {
    (team, admin, (former, former_id)) =
      (released_rooms(), signed_in("admin"), invited("Ada", :lead))
    admin.send(Server.people.set_role(former_id, :dock))
    move(team, "L-4", "Truck 7", clock(5, 30), driver_id: team.dev_id)
    for id in [
      report(team, trip(10)),
      team.dev.send(Server.incidents.report(trip(10), "Truck 7")),
    ] {
      request = Server.incident_releases.release(id, read_list(team, id), "")
      for person in [copy team.omar, copy admin, copy team.dev, copy former] {
        expect person.send(request) fails e
          and e.message == "Only a quality lead can release or reject a lot."
        expect person.send(Server.incident_releases.held_lots(id)) fails e and e.kind is :forbidden
      }

      expect anonymous().send(request) fails e and e.kind is :signed_out
    }

    expect entry_counts(team) == [3, 4, 4, 4]
  })
}

test "if two leads and a late report race, no lot is signed twice or for a spell that nobody read" {
  play(() => {
    (team, (ada, _)) = (released_rooms(), invited("Ada", :lead))
    id = report(team, trip(10))
    request = Server.incident_releases.release(id, read_list(team, id), "")
    late = Server.spells.record("L-2", warm(clock(7, 0), clock(7, 5)))
    simulate(only: [], () => {
      released = tasks
        .map_index(3, i => match i {
          0 => team.ines.send(request).released
          1 => ada.send(request).released
          else => {
            team.omar.send(late)
            List<Text>()
          }
        })
        .flat_map(codes => codes)

      was_in_time = released.has("L-2")
      expect released.size == 2 + Int(was_in_time)
      expect entry_counts(team) == [4, 5 + Int(was_in_time), 5, 2]
      expect standings(team) == [:released, :back_on_hold, :released, :released]
    })
  })
}

test "through crashes and failing disks, all of the lots are released or none" {
  set_time_limit(2m)
  play(() => {
    team = released_rooms()
    id = report(team, trip(10))
    request = Server.incident_releases.release(id, read_list(team, id), "")
    same_call = team.ines.with_header("idempotency-key", "release-again")
    _ = simulate(() => same_call.post_call(request))
    counts = entry_counts(team)
    expect counts == [3, 4, 4, 2] or counts == [4, 5, 5, 2]

    // Sent again, it's saved just once, and lasts.
    expect same_call.send(request) == Outcome { released: ["L-1", "L-2", "L-3"] }
    kill()
    start([])
    expect entry_counts(team) == [4, 5, 5, 2]
  })
}
