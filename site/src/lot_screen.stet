// One lot, as it stands now.
import ../../src/sheet
import ./clock
import ./history_list { HistoryList }
import ./journey_list { JourneyList }
import ./layout { Shell }
import ./lot_overview { AllowancePanel, LotHeading }
import ./spell_list { SpellList }

view LotScreen(code: Text) at "/lots/{code}" in Shell {
  live shown = await Server.sheet.current(code)

  <title>"{code} · Time Out of Cold"</title>
  <header>
    <LotHeading lot={@shown.summary}/>
  </header>
  <AllowancePanel lot={@shown.summary} as_of={clock.now}/>
  <div class="lot-columns">
    <div>
      <SpellList spells={@shown.spells} as_of={clock.now}/>
      <JourneyList journey={@shown.summary.journey}/>
    </div>
    <HistoryList code={code} entries={@shown.entries}/>
  </div>
}
