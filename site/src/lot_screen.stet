// One lot, as it stands now.
import ../../src/account
import ../../src/sheet
import ./amendment_forms { AmendmentControls }
import ./back_in_cold { EndingQuestion }
import ./bookmark { Bookmark }
import ./clock
import ./decision_forms { DecisionControls }
import ./history_list { LotHistory }
import ./journey_forms { AddLegButton, WithdrawLegButton }
import ./journey_list { JourneyList }
import ./layout { Shell }
import ./lot_overview { AllowancePanel, LotHeading }
import ./lot_warnings { LotWarnings }
import ./running_banners { RunningShare, RunningSpell }
import ./spell_forms { ReportButtons }
import ./spell_list { SpellList }
import ./standing_banner { StandingBanner }
import ./subject { ItsLot, Subject }

// By code. A lead may look at other screens before she signs, and returning isn't reading again.
var bookmarks = Map<Text, Bookmark>()

view LotScreen(typed_code: Text) at "/lots/{typed_code}" in Shell {
  live me = await Server.account.me()
  live shown = await Server.sheet.current(typed_code)
  live code = @shown.summary.code
  live may_move = @me.duties.has(:keep_journeys)
  live lot = ItsLot(@shown)
  var bookmark = @bookmarks.get(@code) else Bookmark(@shown.entries.size)
  var ending: Subject? = none

  task keep_bookmark {
    restart on @bookmark

    @bookmarks[@code] = @bookmark
  }

  <title>"{@code} · Time Out of Cold"</title>
  <header>
    <LotHeading lot={@shown.summary}/>
    if @me.duties.has(:report_spells) {
      <ReportButtons code={@code} is_released={@lot.is_released} on.save={@bookmark.count_save()}/>
    }
  </header>
  for spell in @shown.spells if spell.spell.until is none and not spell.is_withdrawn {
    <RunningSpell shown={spell} on.end={@ending = :spell(@lot, spell)}/>
  }
  <EndingQuestion ending={edit @ending} on.save={@bookmark.count_save()}/>
  for i, share in @shown.shares key i { <RunningShare share={share}/> }
  <StandingBanner shown={@shown}>
    if @me.duties.has(:decide) {
      <DecisionControls shown={@shown} bookmark={edit @bookmark}/>
    }
  </StandingBanner>
  <LotWarnings lot={@shown.summary} warnings={@shown.warnings} links_incidents={true}/>
  <AllowancePanel lot={@shown.summary} as_of={clock.now}/>
  <div class="lot-columns">
    <div>
      <SpellList spells={@shown.spells} shares={@shown.shares} as_of={clock.now}>
        view actions(spell) {
          <AmendmentControls subject={:spell(@lot, spell)} on.save={@bookmark.count_save()}/>
        }
      </SpellList>
      <JourneyList journey={@shown.summary.journey}>
        view actions(leg) {
          if @may_move {
            <WithdrawLegButton code={@code} leg={leg} on.save={@bookmark.count_save()}/>
          }
        }
        if @may_move {
          <AddLegButton code={@code} on.save={@bookmark.count_save()}/>
        }
      </JourneyList>
    </div>
    <LotHistory code={@code} entries={@shown.entries}/>
  </div>
}
