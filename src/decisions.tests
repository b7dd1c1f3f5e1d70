import server/scenarios
import ./account { signed_in }
import ./depot { having_read, open_depot }
import ./lot { clock, warm }
import ./main { play }
import ./people { invited }
import ./spells

with scenarios

test "only a quality lead decides, and not once she's been given another role" {
  play(() => {
    (team, admin, (former, former_id)) = (open_depot(), signed_in("admin"), invited("Ada", :lead))
    admin.send(Server.people.set_role(former_id, :dock))
    for person in [copy team.dev, copy team.omar, admin, former] {
      expect person.send(Server.decisions.release(having_read(1), "")) fails e
        and e.message == "Only a quality lead can release or reject a lot."
      expect person.send(Server.decisions.reject(having_read(1), "No")) fails e
        and e.kind is :forbidden
    }
  })
}

test "a lot can use all of its allowance, with overlaps counted once, but not a minute more" {
  play(() => {
    team = open_depot()
    team.dev.send(Server.spells.record("L-1", warm(clock(6, 0), clock(7, 30))))
    team.omar.send(Server.spells.record("L-1", warm(clock(6, 30), clock(8, 0))))
    team.ines.send(Server.decisions.release(having_read(3), ""))

    team.dev.send(Server.spells.record("L-1", warm(clock(5, 10), clock(5, 11))))
    expect team.ines.send(Server.decisions.release(having_read(5), "")) fails e
      and e.message == "This lot is 1 min over its allowance, so it can't be released."
    team.ines.send(Server.decisions.reject(having_read(5), "Over"))
  })
}

test "a lot isn't released until it's back in the cold" {
  play(() => {
    team = open_depot()
    team.omar.send(Server.spells.record("L-1", warm(clock(8, 55), none)))
    expect team.ines.send(Server.decisions.release(having_read(2), "")) fails e
      and e.message.contains("still out of cold")
    team.omar.send(Server.spells.end("L-1", 1))
    team.ines.send(Server.decisions.release(having_read(3), ""))
  })
}

test "a decision is refused if an entry came while she was reading, even one that was undone" {
  play(() => {
    (team, spell) = (open_depot(), warm(clock(6, 0), clock(6, 5)))
    team.dev.send(Server.spells.record("L-1", spell))
    team.dev.send(Server.spells.withdraw("L-1", 1, Seen.of(spell), "Wrong lot"))
    for count in [1, 2, 4] {
      expect team.ines.send(Server.decisions.release(having_read(count), "")) fails e
        and e.message.contains("changed while you were reading")
      expect team.ines.send(Server.decisions.reject(having_read(count), "No")) fails e
        and e.code == "changed_elsewhere"
    }
  })
}

test "the same decision isn't made twice running" {
  play(() => {
    ines = copy open_depot().ines
    ines.send(Server.decisions.release(having_read(1), ""))
    expect ines.send(Server.decisions.release(having_read(2), "")) fails e
      and e.message == "This lot has already been released."
    ines.send(Server.decisions.reject(having_read(2), "Recalled"))
    expect ines.send(Server.decisions.reject(having_read(3), "Recalled")) fails e
      and e.message == "This lot has already been rejected."
  })
}
