import calls { Edit, Seen }
import test_tabs { css }
import server/scenarios { wait }
import ./decisions
import ./depot { having_read, open_depot, open_rooms }
import ./incidents
import ./journeys { NewLeg }
import ./lot { clock, failure, warm }
import ./main { play }
import ./sample { as_character, load_sample }
import ./spells

with scenarios, test_tabs

test "opening a lot shows who did what, the old and new values, and why" {
  play(() => {
    load_sample()
    tab = as_character(:ines).open_tab("/")
    tab.click("SAL-2041")
    expect tab.texts(css(".sums dd")) == ["2 h", "1 h 52 min", "15 min", "1 h 37 min"]
    expect tab.texts(css(".spells .length")) == ["32 min", "30 min", "25 min", "25 min"]
    expect tab.texts(css(".spells .period"))[0] == "1:10 AM to 1:42 AM"
    expect tab.texts(css(".spells .held")) == ["Changed since signed", "New since signed"]
    expect tab.texts(css(".journey small"))
      == ["From 12:00 AM", "From 1:10 AM, carried by Dev Patel", "From 4:10 AM"]

    expect tab.texts(css(".history .headline"))[..4] == [
      "Dev Patel recorded spell 4",
      "Dev Patel corrected spell 1",
      "Ines Duarte released the lot",
      "Omar Haddad recorded spell 3",
    ]
    expect tab.texts(css(".history .unsigned .entry-number")) == ["9", "8"]
    expect tab.texts(css(".history .changes dt")) == ["Until", "Length"]
    expect tab.texts(css(".history .changes dd")) == ["1:30 AM → 1:42 AM", "20 min → 32 min"]
    expect tab.is_visible("The door log shows that we closed up later than I wrote.")
    expect tab.is_visible("Driver · Mar 1, 2027, 8:15 AM")
  })
}

test "a release opens onto just what was known when it was signed" {
  play(() => {
    load_sample()
    tab = as_character(:omar).open_tab("/lots/SAL-2041")
    tab.click("Signed on 6 entries, with 55 min used")
    expect tab.is_visible("What Ines Duarte saw")
    expect tab.texts(css(".time-left")) == ["1 h 5 min left"]
    expect tab.texts(css(".spells .length")) == ["20 min", "25 min", "25 min"]
    expect tab.count(css(".history li")) == 7 and tab.count(css(".unsigned")) == 0
    expect tab.has_text(css(".banner"), "2 entries since.")
    expect tab.texts(css(".standing")) == ["Back on hold"]
  })
}

test "a printed signature says when the lot stood as it says" {
  play(() => {
    team = open_depot()
    team.ines.send(Server.decisions.release(having_read(1), ""))
    wait(90m)
    tab = team.omar.open_tab("/lots/L-1/signed/2")
    tab.set_printing(true)
    expect tab.has_text(css(".banner"), "As of Mar 1, 2027, 10:30 AM, the lot is:")
    expect tab.texts(css(".standing")) == ["Released"] and not tab.is_visible("Print")
  })
}

test "a withdrawn spell stays in view, but isn't counted" {
  play(() => {
    load_sample()
    tab = as_character(:mia).open_tab("/lots/YOG-1186")
    expect tab.texts(css(".withdrawn .length")) == ["50 min"]
    expect tab.texts(css(".sums dd")) == ["4 h", "1 h 7 min", "0 min", "1 h 7 min"]
    expect tab.is_visible("Lena Novak withdrew spell 2")

    tab.visit("/lots/SAL-2041")
    expect tab.is_visible("There's no such lot among those that you can see.")
  })
}

test "a spell that's corrected and then withdrawn still shows what was signed" {
  play(() => {
    team = open_depot()
    (signed, shorter) = (warm(clock(6, 0), clock(7, 30)), warm(clock(6, 0), clock(6, 1)))
    team.dev.send(Server.spells.record("L-1", signed))
    team.ines.send(Server.decisions.release(having_read(2), ""))
    _ = team.dev.send(Server.spells.correct("L-1", 1, Edit.of(signed, shorter), "Misread"))
    team.dev.send(Server.spells.withdraw("L-1", 1, Seen.of(shorter), "Wrong lot"))

    tab = team.ines.open_tab("/lots/L-1")
    expect tab.texts(css(".spells .held")) == ["Withdrawn since signed"]
    expect tab.texts(css(".spells .changes dd")) == ["7:30 AM → 6:01 AM", "1 h 30 min → 1 min"]
  })
}

test "every kind of entry shows its own particulars" {
  play(() => {
    (team, ended) = (open_depot(), warm(clock(8, 40), clock(9, 0)))
    corrected = Spell { ..ended, cause: "In the yard", peak: 7.5 }
    team.omar.send(Server.journeys.add_leg("L-1", NewLeg { place: "Bay 1", since: clock(8, 0) }))
    team.omar.send(Server.journeys.withdraw_leg("L-1", 2, "Wrong bay"))
    team.omar.send(Server.spells.record("L-1", warm(clock(8, 40), none)))
    team.omar.send(Server.spells.end("L-1", 1))
    _ = team.omar.send(Server.spells.correct("L-1", 1, Edit.of(ended, corrected), "Probed it"))
    team.omar.send(Server.spells.withdraw("L-1", 1, Seen.of(corrected), "Wrong lot"))

    tab = team.omar.open_tab("/lots/L-1")
    expect tab.texts(css(".history p:not(.headline)")) == [
      "8:40 AM to 9:00 AM · In the yard · reached 7.5 °C",
      "8:40 AM to 9:00 AM · On the bay",
      "Since 8:40 AM · On the bay",
      "Bay 1 · From 8:00 AM",
      "Bay 1 · From 8:00 AM",
      "Truck 7 · From 5:00 AM, carried by Dev",
    ]
    expect tab.texts(css(".changes dd")) == ["On the bay → In the yard", "Not taken → 7.5 °C"]
    expect tab.texts(css("blockquote")) == ["Wrong lot", "Probed it", "Wrong bay"]
    expect tab.count(css(".spell-buttons")) == 0
  })
}

test "a rejection's record stops the clock of a spell that was still running" {
  play(() => {
    team = open_depot()
    team.dev.send(Server.spells.record("L-1", warm(clock(8, 0), none)))
    team.ines.send(Server.decisions.reject(having_read(2), "The chiller has failed"))
    wait(30m)

    tab = team.ines.open_tab("/lots/L-1")
    expect tab.texts(css(".time-left, .length")) == ["30 min left", "1 h 30 min"]
    tab.click("Signed on 2 entries, with 1 h used")
    expect tab.texts(css(".time-left, .length")) == ["1 h left", "1 h"]

    // The spell was the last of the journey's four hours.
    bar = tab.attribute(css(".bars div"), "style") else ""
    expect bar.contains("margin-left: 75") and bar.contains("width: 25")
  })
}

test "a lot's screen says which spells come from incidents, and who changed them and why" {
  play(() => {
    team = open_rooms()
    team.omar.send(Server.spells.record("L-1", warm(clock(5, 0), clock(5, 5))))
    id = team.omar.send(Server.incidents.report(failure(), "Room A"))
    team.release_all()
    logged = Spell { ..failure(), until: clock(7, 10) }
    _ = team.ines.send(Server.incidents.correct(id, Edit.of(failure(), logged), "From the logger"))

    tab = team.ines.open_tab("/lots/L-1")
    expect tab.texts(css(".spells .length")) == ["5 min", "1 h 10 min"]
    expect tab.texts(css(".spells .badge")) == ["From an incident", "Changed since signed"]
    expect tab.count(css(".spell-buttons")) == 1 and tab.count(css(".from-incident button")) == 0
    expect tab.texts(css(".history .unsigned :is(p, dd, blockquote)")) == [
      "Ines corrected an incident",
      "From the logger",
      "Incident at Room A",
      "6:50 AM → 7:10 AM",
      "50 min → 1 h 10 min",
    ]
    expect tab.attribute(css(".from-incident a"), "href") == "/incidents/{id}"

    team.omar.send(Server.incidents.withdraw(id, Seen.of(logged), "Wrong room"))
    tab.reload()
    expect tab.texts(css(".withdrawn :is(.length, .held)")) == ["50 min", "Gone since signed"]
    expect tab.texts(css(".history .changes dd"))[0]
      == "6:00 AM to 7:10 AM · 1 h 10 min · Chiller failed → No share"

    tab.click("Signed on 3 entries, with 55 min used")
    expect tab.texts(css(".spells .length")) == ["5 min", "50 min"]
      and tab.count(css(".unsigned")) == 0
  })
}

test "a leg's entry has the shares that it changed, and a driver gets no link to others' incidents" {
  play(() => {
    team = open_rooms()
    _ = team.omar.send(Server.incidents.report(warm(clock(6, 0), none), "Room A"))
    team.release("L-2")
    team.move("L-2", "Room A", clock(8, 30))

    tab = team.dev.open_tab("/lots/L-2")
    expect tab.is_visible("Out of cold since 8:30 AM")
      and tab.count(css(".running-spell button")) == 0
    expect tab.texts(css(".spells :is(.length, .period)"))
      == ["50 min", "6:00 AM to 6:20 AM; Since 8:30 AM"]
    expect tab.texts(css(".history .unsigned :is(p, dd)")) == [
      "Omar added a leg",
      "Room A · From 8:30 AM",
      "Incident at Room A",
      "6:00 AM to 6:20 AM · 20 min · On the bay → 6:00 AM to 6:20 AM; Since 8:30 AM · On the bay",
    ]
    expect tab.count(css("main a[href^='/incidents']")) == 0
  })
}

test "a lead has to read a share that came after she opened the lot, but not her own leg's" {
  play(() => {
    team = open_rooms()
    for _ in 0..2 {
      _ = team.omar.send(Server.incidents.report(failure(), "Room B"))
    }

    tab = team.ines.open_tab("/lots/L-1")
    tab.click("Add a leg")
    tab.type("Vehicle or place", "Room B")
    tab.type("There since", "2027-03-01T06:40")
    tab.click("Add it")
    expect tab.texts(css(".spells .length")) == ["10 min", "10 min"]
      and not tab.is_disabled("Release")

    _ = team.omar.send(Server.incidents.report(failure(), "Room A"))
    wait(15s)
    expect tab.is_disabled("Release")
    expect tab.texts(css(".unread :is(strong, dd)"))
      == ["Omar reported an incident", "No share → 6:00 AM to 6:40 AM · 40 min · Chiller failed"]
  })
}

test "each screen fits a phone" {
  set_time_limit(2m)
  play(() => {
    load_sample()
    tab = as_character(:ines).open_tab("/")
    tab.resize(360, 740)
    for address in [
      "/", "/lots", "/lots/SAL-2041", "/lots/SAL-2041/signed/7", "/goods", "/people",
    ] {
      tab.visit(address)
      expect not tab.overflows_horizontally(css("html"))
    }

    tab.visit("/incidents")
    for target in ["Cold room 3", "CHK-5530", "Incidents", "Report an incident"] {
      tab.click(target)
      expect not tab.overflows_horizontally(css("html, nav, dialog"))
    }
  })
}

test "clicking and typing at random never breaks an incident's screen" {
  set_time_limit(2m)
  play(() => {
    load_sample()
    tab = as_character(:lena).open_tab("/incidents")
    tab.click("Cold room 3")
    tab.run_random_steps(60)
  })
}

test "clicking and typing at random never breaks a lot's screen" {
  set_time_limit(2m)
  play(() => {
    load_sample()
    as_character(each(:ines, :dev)).open_tab("/lots/SAL-2041").run_random_steps(80)
  })
}
