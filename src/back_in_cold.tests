// Back in cold asks first, since another banner's button can move under the pointer.
import calls { Edit, Seen }
import test_tabs { BrowserTab, css }
import server/scenarios { wait }
import ../share/spell { Spell }
import ./depot { Depot, sheet_of, six_released }
import ./incident_sheet
import ./incidents
import ./lot { clock, warm }
import ./main { play }
import ./spells

with scenarios, test_tabs

const yes = "Yes, it's back in cold"

// Two things are running, which are either incidents or spells on L-1. Omar has their screen open.
data Scene { team: Depot, tab: BrowserTab, incident_id: Text? }

fn first() -> Spell { warm(clock(8, 40), none, cause: "Chiller failed") }

fn Scene.new(are_incidents: Bool) -> Scene {
  (team, second) = (six_released(), warm(clock(8, 45), none, cause: "Doors open"))
  if not are_incidents {
    for spell in [first(), second] { team.omar.send(Server.spells.record("L-1", spell)) }
    return Scene { team, tab: team.omar.open_tab("/lots/L-1"), incident_id: none }
  }

  incident_id = team.omar.send(Server.incidents.report(first(), "Room A"))
  _ = team.omar.send(Server.incidents.report(second, "Truck 7"))
  Scene { team, tab: team.omar.open_tab("/"), incident_id }
}

fn Scene.first_button(self) -> Text {
  if @incident_id is none { "Back in cold, spell 1" } else { "Back in cold, Room A" }
}

fn Scene.noun(self) -> Text {
  if @incident_id is none { "spell" } else { "incident" }
}

// The causes of what's still running.
fn Scene.running(self) -> List<Text> {
  if @incident_id is none {
    spells = sheet_of(@team.ines, "L-1").summary.spells
    return spells.filter(spell => spell.until is none).map(spell => Text(spell.cause))
  }

  @team.ines.send(Server.incident_sheet.running()).map(it => Text(it.spell.cause))
}

fn Scene.entry_count(self) -> Int { sheet_of(@team.ines, "L-1").entries.size }

// What Ines does to the first of the two.
type Interference = end | withdraw | end_and_restart | correct

fn Scene.interfere(self, how: Interference) {
  if how is :end | :end_and_restart {
    match @incident_id {
      some(id) => @team.ines.send(Server.incidents.end(id))
      none => @team.ines.send(Server.spells.end("L-1", 1))
    }
  }

  match (how, @incident_id) {
    (:end, _) => {}
    (:end_and_restart, _) => @correct(Spell { ..first(), until: clock(9, 0) }, first())
    (:correct, _) => @correct(first(), Spell { ..first(), peak: 9.0 })
    (:withdraw, some(id)) => @team.ines.send(Server.incidents.withdraw(id, Seen.of(first()), "No"))
    (:withdraw, none) => @team.ines.send(Server.spells.withdraw("L-1", 1, Seen.of(first()), "No"))
  }
}

fn Scene.correct(self, was: Spell, now: Spell) {
  _ = match @incident_id {
    some(id) => @team.ines.send(Server.incidents.correct(id, Edit.of(was, now), "The logger"))
    none => @team.ines.send(Server.spells.correct("L-1", 1, Edit.of(was, now), "The logger"))
  }
}

test "Back in cold names what it would end, and saves nothing until that's confirmed" {
  play(() => {
    scene = Scene(each(true, false))
    (tab, before) = (scene.tab, scene.entry_count())
    tab.click(scene.first_button())
    expect tab.texts(css("dialog :is(h2, p)")) == [
      if scene.incident_id is none { "Is L-1 back in cold?" } else { "Is Room A back in cold?" },
      "This ends “Chiller failed”, which began at 8:40 AM.",
    ]
    tab.click("Cancel")
    expect scene.running() == ["Chiller failed", "Doors open"] and scene.entry_count() == before

    // A correction that leaves it running doesn't stop him.
    tab.click(scene.first_button())
    scene.interfere(:correct)
    wait(2s)
    tab.click(yes)
    expect scene.running() == ["Doors open"]
  })
}

test "if it's ended or withdrawn while he's being asked, he's told so and nothing is saved" {
  set_time_limit(2m)
  play(() => {
    scene = Scene(each(true, false))
    (how, fate) = each(
      (Interference.end, "has already been ended"),
      (Interference.withdraw, "has been withdrawn"),
      (
        Interference.end_and_restart,
        "was ended meanwhile and is running again, so nothing was saved",
      ),
    )

    scene.tab.click(scene.first_button())
    scene.interfere(how)
    (running, before) = (scene.running(), scene.entry_count())
    wait(each(0s, 5s))
    scene.tab.click(yes)
    expect scene.tab.is_visible("That {scene.noun()} {fate}.")
    expect running.has("Doors open")
      and scene.running() == running
      and scene.entry_count() == before
  })
}

test "a correction that ended it meanwhile stops him too, but the ending of another spell doesn't" {
  play(() => {
    (scene, ended) = (Scene(false), Spell { ..first(), until: clock(8, 50) })
    scene.tab.click(scene.first_button())
    scene.correct(first(), ended)
    scene.correct(ended, first())
    before = scene.entry_count()
    wait(5s)
    scene.tab.click(yes)
    expect scene.tab.is_visible(
      "That spell was ended meanwhile and is running again, so nothing was saved."
    )
    expect scene.entry_count() == before

    scene.tab.click(scene.first_button())
    scene.team.ines.send(Server.spells.end("L-1", 2))
    wait(5s)
    scene.tab.click(yes)
    expect sheet_of(scene.team.ines, "L-1").summary.spells.map(spell => spell.until)
      == [some(clock(9, 0)), some(clock(9, 0))]
  })
}

test "a spell, a share and an incident each have their own banner, and their own words in a history" {
  play(() => {
    (team, failing) = (six_released(), Spell { ..first(), peak: 9.0 })
    id = team.report(failing)
    doors = Spell { from: clock(8, 45), until: none, cause: "Doors open", peak: 7.0 }
    team.omar.send(Server.spells.record("L-1", doors))
    (tab, banners) = (team.omar.open_tab("/"), css(".running-spell :is(h2, p, button)"))
    expect tab.texts(banners) == [
      "Room A has been out of cold since 8:40 AM",
      "Chiller failed · reached 9.0 °C · Omar",
      "Back in cold",
    ]
    tab.visit("/lots/L-1")
    expect tab.texts(banners) == [
      "Out of cold since 8:45 AM",
      "Doors open · Omar",
      "Back in cold",
      "Out of cold since 8:40 AM",
      "Incident at Room A · Chiller failed · Omar",
      "This stops when the incident ends, or when a new leg takes the lot elsewhere.",
    ]

    team.omar.send(Server.incidents.end(id))
    ended = Seen.of(Spell { ..failing, until: clock(9, 0) })
    team.ines.send(Server.incidents.withdraw(id, ended, "Faulty sensor"))
    tab.reload()
    expect tab.texts(css(".headline"))[..2]
      == ["Ines withdrew an incident", "Omar ended an incident"]
    tab.visit("/incidents/{id}")
    expect tab.texts(css(".headline"))[..2]
      == ["Ines withdrew the incident", "Omar ended the incident"]
  })
}

test "on a phone, a second tap on the same spot doesn't end the next one" {
  set_time_limit(2m)
  play(() => {
    scene = Scene(each(true, false))
    tab = scene.tab
    tab.resize(390, 800)
    button = tab.bounding_box(scene.first_button())
    tab.tap(scene.first_button())
    wait(1s)
    spot = if each(true, false) { button } else { tab.bounding_box(yes) }
    tab.tap(yes)
    wait(500ms)
    tab.finger_down(css("html"), spot.x + spot.width / 2.0, spot.y + spot.height / 2.0)
    tab.finger_up()
    wait(5s)
    expect scene.running() == ["Doors open"]
  })
}

test "an incident's own screen asks too, and says if it has been ended meanwhile" {
  play(() => {
    scene = Scene(true)
    scene.tab.click("Room A")
    scene.tab.click(scene.first_button())
    scene.interfere(:end)
    wait(5s)
    scene.tab.click(yes)
    expect scene.tab.is_visible("That incident has already been ended.")
  })
}

test "the question fits a phone, with the longest place and cause" {
  play(() => {
    (team, place) = (six_released(), "W".repeat(60))
    _ = team.omar.send(Server.incidents.report(Spell { ..first(), cause: "W".repeat(200) }, place))
    tab = team.omar.open_tab("/")
    tab.resize(360, 740)
    tab.click("Back in cold, {place}")
    expect not tab.overflows_horizontally(css("dialog, dialog :is(h2, p)"))
  })
}
