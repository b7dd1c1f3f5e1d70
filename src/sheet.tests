import calls { Edit, Seen }
import tasks
import server/scenarios { TestClient, kill, start }
import ./decisions
import ./depot { having_read, open_depot, sheet_of }
import ./journeys { NewLeg }
import ./lot { Event, clock, driven_by, lot_after, verdict_on, warm }
import ./main { play }
import ./spells
import ./goods

with scenarios

test "a release keeps what she saw, and the lot shows what has changed since" {
  play(() => {
    team = open_depot()
    reports = [5, 6, 7, 8].map(hour => warm(clock(hour, 0), clock(hour, 10)))
    for spell in reports[..3] { team.dev.send(Server.spells.record("L-1", spell)) }
    team.ines.send(Server.decisions.release(having_read(4), "Fine"))
    signed = team.ines.send(Server.sheet.as_signed("L-1", 5))

    team.omar.send(Server.journeys.add_leg("L-1", NewLeg { place: "Van 2", since: clock(9, 0) }))
    expect sheet_of(team.ines, "L-1").summary.standing is :released

    longer = Edit.of(reports[1], warm(clock(6, 0), clock(6, 45)))
    _ = team.dev.send(Server.spells.correct("L-1", 2, longer, "Read the logger"))
    team.dev.send(Server.spells.withdraw("L-1", 3, Seen.of(reports[2]), "Wrong lot"))
    team.dev.send(Server.spells.record("L-1", reports[3]))

    now = sheet_of(team.ines, "L-1")
    expect now.summary.standing is :back_on_hold and now.signature?.used == 30
    expect now.spells.map(it => it.since_signed)
      == [:same, :changed(reports[1]), :withdrawn(reports[2]), :added]
    expect now.entries.filter(it => it.is_unsigned).map(it => it.number) == [7, 8, 9]
    expect team.ines.send(Server.sheet.as_signed("L-1", 5)) == signed
    for number in [0, 4, 10] {
      expect team.ines.send(Server.sheet.as_signed("L-1", number)) fails e and e.kind is :not_found
    }
  })
}

test "a driver sees a lot for just as long as a leg names them" {
  play(() => {
    team = open_depot()
    team.ines.send(Server.decisions.release(having_read(1), ""))
    expect sheet_of(team.mia, "L-1") fails e and e.kind is :not_found
    expect team.mia.send(Server.sheet.as_signed("L-1", 2)) fails e and e.kind is :not_found

    leg = NewLeg { place: "Van 2", since: clock(8, 0), driver_id: team.mia_id }
    team.omar.send(Server.journeys.add_leg("L-1", leg))
    team.mia.send(Server.spells.record("L-1", warm(clock(8, 0), clock(8, 5))))
    expect sheet_of(team.mia, "L-1").spells[0].may_amend
      and not sheet_of(team.dev, "L-1").spells[0].may_amend

    team.omar.send(Server.journeys.withdraw_leg("L-1", 2, "Wrong van"))
    expect sheet_of(team.mia, "L-1") fails e and e.kind is :not_found
    expect sheet_of(team.dev, "L-1").summary.spells.size == 1
  })
}

test "a lot keeps the allowance that it was registered with" {
  play(() => {
    team = open_depot()
    var longer = copy goods.salmon
    longer.allowance = 600
    _ = team.ines.send(Server.goods.update(team.salmon_id, Edit.of(goods.salmon, longer)))
    team.register("L-2", "Truck 7", driver_id: team.dev_id)
    expect sheet_of(team.ines, "L-1").summary.product.allowance == 120
    expect team.ines.send(Server.sheet.current("L-2")).summary.product.allowance == 600
  })
}

test "a lot gets the allowance of the goods that were chosen" {
  play(() => {
    (team, leg) = (open_depot(), NewLeg { place: "Bay 1", since: clock(8, 0) })
    var cod = copy goods.salmon
    (cod.name, cod.allowance) = ("Cod", 600)
    cod_id = team.ines.send(Server.goods.add(cod))
    _ = team.omar.send(Server.journeys.register("L-2", cod_id, "", leg))
    team.register("L-3", "Truck 7", driver_id: team.dev_id)
    expect team.ines.send(Server.sheet.current("L-2")).summary.product == cod
    expect team.ines.send(Server.sheet.current("L-3")).summary.product == goods.salmon
  })
}

test "if a release races two reports, both are kept and the lot isn't left released" {
  play(() => {
    team = open_depot()
    simulate(only: [], () => {
      statuses = tasks.map_index(3, i => match i {
        0 => team.ines.post_call(Server.decisions.release(having_read(1), "")).status()
        1 => team.dev.post_call(Server.spells.record("L-1", warm(clock(6, 0), clock(6, 9))))
          .status()
        else => team.omar.post_call(Server.spells.record("L-1", warm(clock(7, 0), none))).status()
      })

      now = sheet_of(team.ines, "L-1").summary
      expect now.spells.size == 2
      expect now.standing == if statuses[0] < 300 { :back_on_hold } else { :undecided }
    })
  })
}

test "a report is saved once through crashes and failing disks, and outlasts a restart" {
  play(() => {
    team = open_depot()
    team.ines.send(Server.decisions.release(having_read(1), ""))
    report = Server.spells.record("L-1", warm(clock(6, 0), clock(6, 9)))
    same_call = team.dev.with_header("idempotency-key", "late-report")
    _ = simulate(() => same_call.post_call(report))
    same_call.send(report)

    was = sheet_of(team.ines, "L-1")
    expect was.entries.size == 3 and was.summary.standing is :back_on_hold
    kill()
    start([])
    expect sheet_of(team.ines, "L-1") == was
  })
}

// This runs out of time if the work grows with the square of the history.
test "a history with thousands of any kind of entry is quick to show" {
  spell = warm(clock(6, 0), clock(6, 9))
  event = each(
    Event.moved(driven_by("mia")),
    Event.leg_withdrawn(1, "Wrong truck"),
    Event.recorded(spell),
    Event.amended(1, :corrected(spell, "Misread")),
    verdict_on(1),
  )

  saved = lot_after([Event.recorded(spell)] + List.filled(100_000, event))
  viewer = access.Viewer { id: "dev", sees_everything: false }
  expect history.shown_entries(saved, viewer).size == saved.history.size
}
