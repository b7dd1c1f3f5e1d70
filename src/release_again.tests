// Steps for the scenes that use Release again, by calling the server or through the page.
import test_tabs { BrowserTab, css }
import ./depot { Depot }
import ./incident_releases { Outcome, Readings }
import ./lot { Note }

pub fn read_list(team: Depot, id: Str) -> Readings {
  lots = team.ines.send(Server.incident_releases.held_lots(id))
  Map.of(lots, it => (it.summary.code, it.entry_count))
}

pub fn confirm(team: Depot, id: Str, readings: Readings, note: Note = "") -> Outcome {
  team.ines.send(Server.incident_releases.release(id, readings, note))
}

pub fn open_dialog(team: Depot, id: Str) -> BrowserTab {
  tab = team.ines.open_tab("/incidents/{id}")
  tab.click("Release again")
  tab
}

// Each row of the dialog, with bars between its cells.
pub fn rows(tab: BrowserTab) -> List<Text> {
  tab.texts(css("dialog tbody :is(td, th)")).chunks(6).map(cells => cells.join(" | "))
}

pub fn told(tab: BrowserTab) -> List<Text> { tab.texts(css(".release-outcome :is(h2, li, p)")) }
