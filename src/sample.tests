import test_tabs { BrowserTab, open_tab }
import extra/data_table { Query }
import server/scenarios { TestClient, anonymous, as_user, wait }
import ./account { signed_in }
import ./depot { open_depot }
import ./incident_sheet
import ./incidents
import ./main { play }
import ./people { invited }
import ./lot { failure }
import ./sheet

pub fn load_sample() { signed_in("admin").send(Server.sample.load("a-password")) }

pub fn as_character(character: Character) -> TestClient {
  signing_in = Server.account.sign_in(character.email(), "a-password")
  as_user(character.name).with_login(anonymous().post_call(signing_in))
}

test "an admin loads the sample once, and its people can sign in" with scenarios {
  play(() => {
    expect invited("Ada", :lead).0.send(Server.sample.load("a-password")) fails e
      and e.kind is :forbidden
    load_sample()
    for character in Character.all {
      expect as_character(character).send(Server.account.me()).role == character.role
    }

    expect load_sample() fails e and e.message == "The sample can only go in an empty register."
  })
}

fn sign_in_as(tab: BrowserTab, character: Character) {
  tab.type("Email", character.email())
  tab.type("Password", "a-password")
  tab.click("Sign in")
}

test "the example in README.md runs as it's shown" with scenarios, test_tabs {
  set_time_limit(2m)
  play(() => {
    lead = open_tab("/")
    account.sign_in_by_form(lead, "admin", "a-password")
    lead.type("A password for these accounts", "a-password")
    for label in ["Load the sample depot", "Sign out"] { lead.click(label) }

    sign_in_as(lead, :ines)
    for label in ["SLD-7702", "Release"] { lead.click(label) }
    expect lead.is_visible("You're signing on 3 entries, with 15 min used of 3 h.")
    lead.click("Sign and release")
    expect lead.is_visible("Released")

    driver = open_tab("/", browser: "private")
    sign_in_as(driver, :dev)
    for label in ["SLD-7702", "Report a spell"] { driver.click(label) }
    driver.type("Out of cold from", "2027-03-01T08:40")
    driver.type("What happened", "Doors open")
    driver.click("Record")

    wait(5s)
    expect lead.is_visible("Back on hold") and lead.is_visible("New since signed")
    expect lead.is_visible("After 1 change since then, it has used 35 min.")
    for label in ["I've read this", "Release", "Sign and release"] { lead.click(label) }
    expect lead.is_visible("Released")
    lead.click("Signed on 3 entries, with 15 min used")
    expect lead.is_visible("What Ines Duarte saw") and lead.is_visible("2 h 45 min")
  })
}

test "the sample can't be mixed into a real register" with scenarios {
  play(() => {
    if each(true, false) {
      _ = open_depot()
    } else {
      _ = invited("Omar", :dock).0.send(Server.incidents.report(failure(), "Cold room 1"))
    }

    expect signed_in("admin").send(Server.sample.offer()) is none
    expect load_sample() fails e and e.message == "The sample can only go in an empty register."
  })
}

test "the sample's incident is marked as one, and is the last entry of each lot that was there"
    with scenarios {
  play(() => {
    load_sample()
    ines = as_character(:ines)
    [listed] = ines.send(Server.incident_sheet.page(Query {})).rows else panic("it has one")
    lots = ines.send(Server.incident_sheet.current(listed.id)).lots
    expect listed.is_sample
    expect lots.map(it => it.summary.code) == ["CHK-5530", "YOG-1186"]
    for warmed in lots {
      expect warmed.share == [listed.spell]
      times = ines.send(Server.sheet.current(warmed.summary.code)).entries.map(it => it.at)
      expect times.last() == listed.reported and times == times.sorted()
    }
  })
}

test "the sample doesn't add a second person of one name" with scenarios {
  play(() => {
    signed_in("admin").send(Server.people.invite("dev patel", "dev@example.com", :driver))
    expect load_sample() fails e
      and e.message == "The sample has a Dev Patel, and someone here already has that name."
  })
}

test "the rules would have let its author make each of the sample's later entries" {
  scene = Scene { now: lot.clock(9, 0), ids: Map.of(Character.all, it => (it, Text(it.full_name))) }
  for story in sample_lots.stories {
    told = story.play(scene)
    for count in 1..told.history.size {
      entry = told.history[count]
      (was, now) = (told.as_of(count), told.as_of(count + 1))
      expect state.broken_by(entry.author.name, entry.role, was, now, at: entry.at) == ""
    }
  }
}
