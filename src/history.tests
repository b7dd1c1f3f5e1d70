import test_tabs { css }
import server/scenarios
import ./main { play }
import ./sample { as_character, load_sample }

with scenarios, test_tabs

test "opening a lot shows who did what, the old and new values, and why" {
  play(() => {
    load_sample()
    tab = as_character(:ines).open_tab("/")
    tab.click("SAL-2041")
    expect tab.texts(css(".sums dd")) == ["2 h", "1 h 52 min", "15 min", "1 h 37 min"]
    expect tab.texts(css(".spells .length")) == ["32 min", "30 min", "25 min", "25 min"]
    expect tab.texts(css(".spells .period"))[0] == "1:10 AM to 1:42 AM"
    expect tab.texts(css(".spells .held")) == ["Changed since signed", "New since signed"]
    expect tab.texts(css(".journey small"))
      == ["From 12:00 AM", "From 1:10 AM, carried by Dev Patel", "From 4:10 AM"]

    expect tab.texts(css(".history .headline"))[..4] == [
      "Dev Patel recorded spell 4",
      "Dev Patel corrected spell 1",
      "Ines Duarte released the lot",
      "Omar Haddad recorded spell 3",
    ]
    expect tab.texts(css(".history .unsigned .entry-number")) == ["9", "8"]
    expect tab.texts(css(".history .changes dt")) == ["Until", "Length"]
    expect tab.texts(css(".history .changes dd")) == ["1:30 AM → 1:42 AM", "20 min → 32 min"]
    expect tab.is_visible("The door log shows that we closed up later than I wrote.")
    expect tab.is_visible("Driver · Mar 1, 2027, 8:15 AM")
  })
}

test "a release opens onto just what was known when it was signed" {
  play(() => {
    load_sample()
    tab = as_character(:omar).open_tab("/lots/SAL-2041")
    tab.click("Signed on 6 entries, with 55 min used")
    expect tab.is_visible("What Ines Duarte saw")
    expect tab.texts(css(".time-left")) == ["1 h 5 min left"]
    expect tab.texts(css(".spells .length")) == ["20 min", "25 min", "25 min"]
    expect tab.count(css(".history li")) == 7 and tab.count(css(".unsigned")) == 0
    expect tab.has_text(css(".banner"), "2 entries since.")
    expect tab.texts(css(".standing")) == ["Back on hold"]
  })
}

test "a withdrawn spell stays in view, but isn't counted" {
  play(() => {
    load_sample()
    tab = as_character(:mia).open_tab("/lots/YOG-1186")
    expect tab.texts(css(".withdrawn .length")) == ["50 min"]
    expect tab.texts(css(".sums dd")) == ["4 h", "55 min", "0 min", "55 min"]
    expect tab.is_visible("Lena Novak withdrew spell 2")

    tab.visit("/lots/SAL-2041")
    expect tab.is_visible("There's no such lot among those that you can see.")
  })
}

test "each screen fits a phone" {
  set_time_limit(2m)
  play(() => {
    load_sample()
    tab = as_character(:ines).open_tab("/")
    tab.resize(360, 740)
    for address in [
      "/", "/lots", "/lots/SAL-2041", "/lots/SAL-2041/signed/7", "/goods", "/people",
    ] {
      tab.visit(address)
      expect not tab.overflows_horizontally(css("html"))
    }
  })
}

test "clicking and typing at random never breaks a lot's screen" {
  set_time_limit(2m)
  play(() => {
    load_sample()
    as_character(each(:ines, :dev)).open_tab("/lots/SAL-2041").run_random_steps(80)
  })
}
