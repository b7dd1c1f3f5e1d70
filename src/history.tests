import calls { Edit, Seen }
import test_tabs { css }
import server/scenarios { wait }
import ./decisions
import ./depot { having_read, open_depot }
import ./journeys { NewLeg }
import ./lot { clock, warm }
import ./main { play }
import ./sample { as_character, load_sample }
import ./spells

with scenarios, test_tabs

test "opening a lot shows who did what, the old and new values, and why" {
  play(() => {
    load_sample()
    tab = as_character(:ines).open_tab("/")
    tab.click("SAL-2041")
    expect tab.texts(css(".sums dd")) == ["2 h", "1 h 52 min", "15 min", "1 h 37 min"]
    expect tab.texts(css(".spells .length")) == ["32 min", "30 min", "25 min", "25 min"]
    expect tab.texts(css(".spells .period"))[0] == "1:10 AM to 1:42 AM"
    expect tab.texts(css(".spells .held")) == ["Changed since signed", "New since signed"]
    expect tab.texts(css(".journey small"))
      == ["From 12:00 AM", "From 1:10 AM, carried by Dev Patel", "From 4:10 AM"]

    expect tab.texts(css(".history .headline"))[..4] == [
      "Dev Patel recorded spell 4",
      "Dev Patel corrected spell 1",
      "Ines Duarte released the lot",
      "Omar Haddad recorded spell 3",
    ]
    expect tab.texts(css(".history .unsigned .entry-number")) == ["9", "8"]
    expect tab.texts(css(".history .changes dt")) == ["Until", "Length"]
    expect tab.texts(css(".history .changes dd")) == ["1:30 AM → 1:42 AM", "20 min → 32 min"]
    expect tab.is_visible("The door log shows that we closed up later than I wrote.")
    expect tab.is_visible("Driver · Mar 1, 2027, 8:15 AM")
  })
}

test "a release opens onto just what was known when it was signed" {
  play(() => {
    load_sample()
    tab = as_character(:omar).open_tab("/lots/SAL-2041")
    tab.click("Signed on 6 entries, with 55 min used")
    expect tab.is_visible("What Ines Duarte saw")
    expect tab.texts(css(".time-left")) == ["1 h 5 min left"]
    expect tab.texts(css(".spells .length")) == ["20 min", "25 min", "25 min"]
    expect tab.count(css(".history li")) == 7 and tab.count(css(".unsigned")) == 0
    expect tab.has_text(css(".banner"), "2 entries since.")
    expect tab.texts(css(".standing")) == ["Back on hold"]
  })
}

test "a printed signature says when the lot stood as it says" {
  play(() => {
    team = open_depot()
    team.ines.send(Server.decisions.release(having_read(1), ""))
    wait(90m)
    tab = team.omar.open_tab("/lots/L-1/signed/2")
    tab.set_printing(true)
    expect tab.has_text(css(".banner"), "As of Mar 1, 2027, 10:30 AM, the lot is:")
    expect tab.texts(css(".standing")) == ["Released"] and not tab.is_visible("Print")
  })
}

test "a withdrawn spell stays in view, but isn't counted" {
  play(() => {
    load_sample()
    tab = as_character(:mia).open_tab("/lots/YOG-1186")
    expect tab.texts(css(".withdrawn .length")) == ["50 min"]
    expect tab.texts(css(".sums dd")) == ["4 h", "55 min", "0 min", "55 min"]
    expect tab.is_visible("Lena Novak withdrew spell 2")

    tab.visit("/lots/SAL-2041")
    expect tab.is_visible("There's no such lot among those that you can see.")
  })
}

test "a spell that's corrected and then withdrawn still shows what was signed" {
  play(() => {
    team = open_depot()
    (signed, shorter) = (warm(clock(6, 0), clock(7, 30)), warm(clock(6, 0), clock(6, 1)))
    team.dev.send(Server.spells.record("L-1", signed))
    team.ines.send(Server.decisions.release(having_read(2), ""))
    _ = team.dev.send(Server.spells.correct("L-1", 1, Edit.of(signed, shorter), "Misread"))
    team.dev.send(Server.spells.withdraw("L-1", 1, Seen.of(shorter), "Wrong lot"))

    tab = team.ines.open_tab("/lots/L-1")
    expect tab.texts(css(".spells .held")) == ["Withdrawn since signed"]
    expect tab.texts(css(".spells .changes dd")) == ["7:30 AM → 6:01 AM", "1 h 30 min → 1 min"]
  })
}

test "every kind of entry shows its own particulars" {
  play(() => {
    (team, ended) = (open_depot(), warm(clock(8, 40), clock(9, 0)))
    corrected = Spell { ..ended, cause: "In the yard", peak: 7.5 }
    team.omar.send(Server.journeys.add_leg("L-1", NewLeg { place: "Bay 1", since: clock(8, 0) }))
    team.omar.send(Server.journeys.withdraw_leg("L-1", 2, "Wrong bay"))
    team.omar.send(Server.spells.record("L-1", warm(clock(8, 40), none)))
    team.omar.send(Server.spells.end("L-1", 1))
    _ = team.omar.send(Server.spells.correct("L-1", 1, Edit.of(ended, corrected), "Probed it"))
    team.omar.send(Server.spells.withdraw("L-1", 1, Seen.of(corrected), "Wrong lot"))

    tab = team.omar.open_tab("/lots/L-1")
    expect tab.texts(css(".history p:not(.headline)")) == [
      "8:40 AM to 9:00 AM · In the yard · reached 7.5 °C",
      "8:40 AM to 9:00 AM · On the bay",
      "Since 8:40 AM · On the bay",
      "Bay 1 · From 8:00 AM",
      "Bay 1 · From 8:00 AM",
      "Truck 7 · From 5:00 AM, carried by Dev",
    ]
    expect tab.texts(css(".changes dd")) == ["On the bay → In the yard", "Not taken → 7.5 °C"]
    expect tab.texts(css("blockquote")) == ["Wrong lot", "Probed it", "Wrong bay"]
    expect tab.count(css(".spell-buttons")) == 0
  })
}

test "a rejection's record stops the clock of a spell that was still running" {
  play(() => {
    team = open_depot()
    team.dev.send(Server.spells.record("L-1", warm(clock(8, 0), none)))
    team.ines.send(Server.decisions.reject(having_read(2), "The chiller has failed"))
    wait(30m)

    tab = team.ines.open_tab("/lots/L-1")
    expect tab.texts(css(".time-left, .length")) == ["30 min left", "1 h 30 min"]
    tab.click("Signed on 2 entries, with 1 h used")
    expect tab.texts(css(".time-left, .length")) == ["1 h left", "1 h"]

    // The spell was the last of the journey's four hours.
    bar = tab.attribute(css(".bars div"), "style") else ""
    expect bar.contains("margin-left: 75") and bar.contains("width: 25")
  })
}

test "each screen fits a phone" {
  set_time_limit(2m)
  play(() => {
    load_sample()
    tab = as_character(:ines).open_tab("/")
    tab.resize(360, 740)
    for address in [
      "/", "/lots", "/lots/SAL-2041", "/lots/SAL-2041/signed/7", "/goods", "/people",
    ] {
      tab.visit(address)
      expect not tab.overflows_horizontally(css("html"))
    }
  })
}

test "clicking and typing at random never breaks a lot's screen" {
  set_time_limit(2m)
  play(() => {
    load_sample()
    as_character(each(:ines, :dev)).open_tab("/lots/SAL-2041").run_random_steps(80)
  })
}
