import test_tabs { BrowserTab, css }
import server/scenarios { becomes_true, wait }
import ./account { signed_in }
import ./decisions
import ./depot { having_read, open_depot }
import ./journeys { NewLeg }
import ./lot { clock, warm }
import ./main { play }
import ./sample { as_character, load_sample }
import ./spells

with scenarios, test_tabs

test "the control room shows each allowance, with the most urgent lots first" {
  play(() => {
    tab = signed_in("admin").open_tab("/")
    expect tab.has_text(css(".empty"), "No lots are in play.")
    tab.type("A password for these accounts", "a-password")
    tab.click("Load the sample depot")
    expect tab.has_text(css(".toast"), "sign in as ines@depot.example")

    expect tab.texts(css(".lot-card h3")) == [
      "SAL-2041", "OYS-0312", "CHK-5530", "RSP-0877", "YOG-1186", "SLD-7702", "YOG-1179",
      "SAL-2033",
    ]
    expect tab.texts(css(".time-left")) == [
      "23 min left", "15 min over", "6 min left", "33 min left", "2 h 53 min left",
      "2 h 45 min left", "2 h 50 min left", "1 h 25 min over",
    ]
    expect tab.texts(css(".figure small"))[0] == "1 h 37 min used of 2 h"
    expect tab.texts(css(".level-nearly_spent h3")) == ["SAL-2041", "CHK-5530", "RSP-0877"]
    expect tab.texts(css(".stats dd")) == ["6", "1", "1", "3", "1"]
    expect tab.texts(css(".lot-card footer small")) == ["Signed at 55 min used"]
  })
}

test "a driver's board has only the lots that they carried" {
  play(() => {
    load_sample()
    tab = as_character(:tom).open_tab("/")
    expect tab.texts(css(".lot-card h3")) == ["OYS-0312", "YOG-1179", "SAL-2033"]
  })
}

test "a running spell drains the allowance as she watches, through amber to red" {
  play(() => {
    team = open_depot()
    tab = team.ines.open_tab("/")
    team.dev.send(Server.spells.record("L-1", warm(clock(7, 31), none)))
    expect becomes_true(15s, () => tab.texts(css(".level-ample .time-left")) == ["31 min left"])
    wait(65s)
    expect tab.texts(css(".level-nearly_spent .time-left")) == ["30 min left"]
    wait(31m)
    expect tab.texts(css(".level-exceeded .time-left")) == ["1 min over"]
  })
}

test "a decided lot leaves the board after two days, and a late report brings it back" {
  play(() => {
    team = open_depot()
    team.register("L-2", "Truck 7", driver_id: team.dev_id)
    team.ines.send(Server.decisions.release(having_read(1), ""))
    wait(47h)
    expect team.ines.send(Server.board.lots()).size == 2
    wait(2h)
    expect team.ines.send(Server.board.lots()).map(it => it.summary.code) == ["L-2"]
    team.dev.send(Server.spells.record("L-1", warm(clock(6, 0), clock(6, 5))))
    tab = team.ines.open_tab("/")
    expect tab.texts(css(".standing")) == ["Back on hold", "Awaiting release"]
    tab.close()

    // It then stays for as long as it's on hold.
    wait(49h)
    expect team.ines.send(Server.board.lots()).size == 2
  })
}

test "a card draws the allowance along the journey, beside the line that she signed" {
  play(() => {
    team = open_depot()
    team.dev.send(Server.spells.record("L-1", warm(clock(5, 30), clock(6, 0))))
    team.omar.send(Server.journeys.add_leg("L-1", NewLeg { place: "Bay 1", since: clock(8, 0) }))
    team.ines.send(Server.decisions.release(having_read(3), ""))
    team.dev.send(Server.spells.record("L-1", warm(clock(7, 15), clock(8, 15))))

    tab = team.ines.open_tab("/")
    expect tab.texts(css(".stretches span")) == ["Truck 7", "−1 h 15 min", "Bay 1", "−15 min"]
    expect tab.attribute(css("polyline.current"), "points")
      == "0.0,0.0 8.3,0.0 16.7,25.0 37.5,25.0 50.0,62.5 62.5,75.0 100.0,75.0"
    expect tab.attribute(css("polyline.signed"), "points")
      == "0.0,0.0 8.3,0.0 16.7,25.0 50.0,25.0 100.0,25.0"
  })
}

// ## Long journeys

fn is_any_label_cut(tab: BrowserTab) -> Bool {
  tab.overflows_horizontally(css("html, .lot-card, .lot-card header *, .stretches, .stretches *"))
}

test "with ten legs, a card names the last and cuts no figure, and the lot's screen gives each" {
  set_time_limit(2m)
  play(() => {
    team = open_depot(allowance: 60)
    var labels: List<Text> = ["Truck 7", "No spells"]
    for hub in 1..=9 {
      since = clock(5, 20 * hub)
      team.omar.send(Server.journeys.add_leg("L-1", NewLeg { place: "Hub {hub}", since }))
      team.omar.send(Server.spells.record("L-1", warm(since + 1m, since + 12m)))
      labels.extend(["Hub {hub}", "−11 min"])
    }

    tab = team.ines.open_tab("/")
    for width in [1440, 390] {
      tab.resize(width, 900)
      tab.visit("/")
      expect tab.is_visible("1 h 39 min used of 1 h")
      expect tab.texts(css(".stretches span"))
        == ["Earlier legs", "−1 h 17 min", "Hub 8", "−11 min", "Hub 9", "−11 min"]
      expect not is_any_label_cut(tab)

      tab.click("L-1")
      expect tab.texts(css(".stretches span")) == labels
      expect not is_any_label_cut(tab)
    }
  })
}

// The first leg's spell has run for decades, and each later one's for a minute.
test "no journey, place or figure is long enough to be cut short, on any screen" {
  set_time_limit(5m)
  play(() => {
    team = open_depot(allowance: 525_599)
    team.dev.send(Server.spells.record("L-1", warm(clock(-230_000, 1), clock(5, 1))))
    place = each("Cold room at the north end of the Harbor Road depot, bay ", "W".repeat(58))
    var legs = 1, tab = team.ines.open_tab("/")
    for goal in [2, 3, 4, 7, 30] {
      while legs < goal {
        legs += 1
        (here, since) = ("{place}{legs}", clock(5, 5 * legs))
        team.omar.send(Server.journeys.add_leg("L-1", NewLeg { place: here, since }))
        team.omar.send(Server.spells.record("L-1", warm(since, since + 1m)))
      }

      // The time before the first leg has a label too.
      for (address, least_labels) in [("/", 1), ("/lots/L-1", legs + 1)] {
        tab.visit(address)
        expect tab.count(css(".stretches li")) >= least_labels
        expect tab.texts(css(".stretches li:last-child span")) == ["{place}{legs}", "−1 min"]
        for width in [360, 800, 1440] {
          tab.resize(width, 900)
          expect not is_any_label_cut(tab)
        }
      }
    }
  })
}
