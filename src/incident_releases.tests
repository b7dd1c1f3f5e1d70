import calls { Edit, Seen }
import server/scenarios
import ../share/spell { Spell, used_minutes }
import ./decisions
import ./depot { Depot, having_read }
import ./incidents { entry_counts, move, release_all, sheet_of, standings }
import ./journeys { NewLeg }
import ./lot { clock, warm }
import ./main { play }
import ./spells

with scenarios

// Four lots, each allowed 60 minutes, have been released with 0, 30, 45 and 0 of them used.
fn released_rooms() -> Depot {
  team = depot.without_lots(60)
  for code in ["L-3", "L-1", "L-2"] { register(team, code, "Room A") }
  register(team, "L-4", "Room B")
  team.omar.send(Server.spells.record("L-2", warm(clock(5, 0), clock(5, 30))))
  team.omar.send(Server.spells.record("L-3", warm(clock(5, 0), clock(5, 45))))
  release_all(team)
  team
}

fn register(team: Depot, code: Str, place: Str) {
  leg = NewLeg { place, since: clock(5, 0) }
  _ = team.omar.send(Server.journeys.register(code, team.salmon_id, "", leg))
}

// It begins at 06:00.
fn trip(minutes: Int) -> Spell {
  warm(clock(6, 0), clock(6, minutes), cause: "Chiller tripped")
}

fn report(team: Depot, spell: Spell, place: Str = "Room A") -> Text {
  team.omar.send(Server.incidents.report(spell, place))
}

fn correct(team: Depot, id: Str, was: Spell, now: Spell) {
  _ = team.omar.send(Server.incidents.correct(id, Edit.of(was, now), "From the logger"))
}

fn reject(team: Depot, code: Str) {
  reading = having_read(sheet_of(team, code).entries.size, code: code)
  team.ines.send(Server.decisions.reject(reading, "Crushed"))
}

fn listed(team: Depot, id: Str) -> List<Text> {
  team.ines.send(Server.incident_releases.held_lots(id)).map(it => it.summary.code)
}

test "the list has only lots that are back on hold, and that this incident has changed" {
  play(() => {
    team = released_rooms()
    register(team, "L-5", "Room A")
    (room_a, room_b) = (report(team, trip(10)), report(team, trip(10), place: "Room B"))
    expect listed(team, room_a) == ["L-1", "L-2", "L-3"] and listed(team, room_b) == ["L-4"]

    incidents.release(team, "L-2")
    reject(team, "L-3")
    expect listed(team, room_a) == ["L-1"]

    // It's on hold for a spell of its own, and she has already signed for its share.
    team.omar.send(Server.spells.record("L-2", warm(clock(7, 0), clock(7, 5))))
    expect listed(team, room_a) == ["L-1"]
    correct(team, room_a, trip(10), trip(15))
    expect listed(team, room_a) == ["L-1", "L-2"]
    expect listed(team, "no-such") fails e and e.kind is :not_found
  })
}

test "a share has changed even if a leg changed it, or it has since gone or been put back" {
  play(() => {
    team = released_rooms()
    id = report(team, trip(10))
    for code in ["L-1", "L-2", "L-3"] { incidents.release(team, code) }
    move(team, "L-1", "Room B", clock(5, 30))
    move(team, "L-2", "Room B", clock(8, 0))
    move(team, "L-4", "Room A", clock(6, 5))
    expect listed(team, id) == ["L-1", "L-4"]

    correct(team, id, trip(10), trip(20))
    correct(team, id, trip(20), trip(10))
    expect listed(team, id) == ["L-1", "L-2", "L-3", "L-4"]
  })
}
