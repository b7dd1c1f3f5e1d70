import server/scenarios { anonymous }
import ./account { signed_in }
import ./depot { open_depot }
import ./lot { clock, warm }
import ./main { play }

with scenarios

test "a driver reports only on lots that they carried, and an admin or a visitor on none" {
  play(() => {
    team = open_depot()
    report = Server.spells.record("L-1", warm(clock(6, 0), clock(6, 30)))
    team.dev.send(report)
    expect team.mia.send(report) fails e and e.kind is :not_found
    expect signed_in("admin").send(report) fails e and e.kind is :forbidden
    expect anonymous().send(report) fails e and e.kind is :signed_out
  })
}

test "a driver can't end, correct or withdraw someone else's spell, but dock staff can" {
  play(() => {
    team = open_depot()
    (running, ended) = (warm(clock(8, 0), none), warm(clock(8, 0), clock(8, 5)))
    team.ines.send(Server.spells.record("L-1", running))
    correction = Server.spells.correct("L-1", 1, Edit.of(running, ended), "It was quick")
    withdrawal = Server.spells.withdraw("L-1", 1, Seen.of(running), "No")
    expect team.dev.send(Server.spells.end("L-1", 1)) fails e and e.kind is :forbidden
    expect team.dev.send(correction) fails e and e.kind is :forbidden
    expect team.dev.send(withdrawal) fails e and e.kind is :forbidden
    expect team.omar.send(correction) == ended
  })
}

test "a spell that can't have happened is refused, as a report or as a correction" {
  play(() => {
    (team, saved) = (open_depot(), warm(clock(6, 0), clock(6, 30)))
    team.dev.send(Server.spells.record("L-1", saved))
    mistakes = [
      (warm(clock(9, 2), none), "The start of the spell is in the future."),
      (warm(clock(8, 0), clock(9, 2)), "The end of the spell is in the future."),
      (warm(clock(8, 0), clock(8, 0) + 30s), "at least a minute"),
      (warm(clock(8, 0), clock(7, 0)), "at least a minute"),
      (warm(Moment.epoch(), clock(7, 0)), "too long ago"),
      (Spell { ..saved, peak: 112.0 }, "Enter a temperature"),
    ]

    for (mistake, words) in mistakes {
      expect team.dev.send(Server.spells.record("L-1", mistake)) fails e
        and e.message.contains(words)
      correction = Server.spells.correct("L-1", 1, Edit.of(saved, mistake), "Oops")
      expect team.dev.send(correction) fails e and e.message.contains(words)
    }
  })
}

test "an amendment from a screen that's out of date is refused" {
  play(() => {
    team = open_depot()
    (running, ended) = (warm(clock(8, 0), none), warm(clock(8, 0), clock(9, 0)))
    team.dev.send(Server.spells.record("L-1", running))
    team.omar.send(Server.spells.end("L-1", 1))

    expect team.dev.send(Server.spells.end("L-1", 1)) fails e
      and e.message == "That spell has already been ended."
    earlier = Edit.of(running, warm(clock(7, 0), none))
    expect team.dev.send(Server.spells.correct("L-1", 1, earlier, "Oops")) fails e
      and e.code == "changed_elsewhere"
    expect team.dev.send(Server.spells.withdraw("L-1", 1, Seen.of(running), "Oops")) fails e
      and e.code == "changed_elsewhere"
    expect team.dev.send(Server.spells.correct("L-1", 1, Edit.of(ended, ended), "Same")) fails e
      and e.message == "You haven't changed anything."

    team.dev.send(Server.spells.withdraw("L-1", 1, Seen.of(ended), "Wrong lot"))
    expect team.omar.send(Server.spells.correct("L-1", 1, Edit.of(ended, running), "Oops")) fails e
      and e.message == "That spell has been withdrawn."
  })
}
