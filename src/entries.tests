import calls { CallError, Edit, Seen }
import test_tabs
import server/scenarios { move_clock }
import ./board
import ./decisions
import ./depot { having_read, open_depot, sheet_of }
import ./journeys { NewLeg }
import ./lot { clock, warm }
import ./main { play }
import ./spells { fill_in_report }

with scenarios

fn is_over_the_limit(refusal: CallError) -> Bool {
  refusal.message.starts_with("Nothing was saved.") and refusal.message.contains("Ask a colleague")
}

test "a driver's 101st entry on a lot waits a day, and holds up nothing else" {
  set_time_limit(2m)
  play(() => {
    (team, brief) = (open_depot(allowance: 60), warm(clock(6, 0), clock(6, 1)))
    team.register("L-2", "Truck 7", driver_id: team.dev_id)
    report = Server.spells.record("L-1", brief)
    for _ in 0..99 { team.dev.send(report) }
    team.dev.send(Server.spells.record("L-1", warm(clock(8, 50), none)))

    expect team.dev.send(report) fails e and is_over_the_limit(e)
    longer = Edit.of(brief, warm(clock(6, 0), clock(6, 2)))
    expect team.dev.send(Server.spells.correct("L-1", 1, longer, "Misread")) fails e
      and is_over_the_limit(e)
    expect team.dev.send(Server.spells.withdraw("L-1", 1, Seen.of(brief), "Twice")) fails e
      and is_over_the_limit(e)
    history = sheet_of(team.ines, "L-1").entries
    expect history.size == 101

    team.dev.send(Server.spells.end("L-1", 100))
    team.dev.send(Server.spells.record("L-2", brief))
    team.omar.send(report)

    move_clock(history[1].at + 24h - 1s - team.dev.send(Server.board.time()))
    expect team.dev.send(report) fails e and is_over_the_limit(e)
    move_clock(1s)
    team.dev.send(report)
  })
}

test "a lead who has made 100 entries on a lot can't move it, but can decide on it" {
  set_time_limit(2m)
  play(() => {
    ines = copy open_depot(allowance: 60).ines
    for _ in 0..100 {
      ines.send(Server.spells.record("L-1", warm(clock(6, 0), clock(6, 1))))
    }

    leg = NewLeg { place: "Bay 1", since: clock(8, 0) }
    expect ines.send(Server.journeys.add_leg("L-1", leg)) fails e and is_over_the_limit(e)
    expect ines.send(Server.journeys.withdraw_leg("L-1", 1, "Wrong")) fails e
      and is_over_the_limit(e)

    ines.send(Server.decisions.release(having_read(101), ""))
    expect sheet_of(ines, "L-1").signature?.used == 1
    ines.send(Server.decisions.reject(having_read(102), "Recalled"))
  })
}

test "registering counts, and the form says that nothing was saved" with test_tabs {
  set_time_limit(2m)
  play(() => {
    team = open_depot()
    for _ in 0..99 {
      team.omar.send(Server.spells.record("L-1", warm(clock(6, 0), clock(6, 1))))
    }

    tab = team.omar.open_tab("/lots/L-1")
    fill_in_report(tab, "07:00", "07:30")
    tab.click("Record")
    expect tab.is_visible(
      "Nothing was saved. You've made 100 entries on this lot in 24 hours. Ask a colleague to enter this one."
    )
    expect team.used() == [1]
  })
}
