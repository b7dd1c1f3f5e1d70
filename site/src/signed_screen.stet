// What was known when a lot was released or rejected. It's made to be printed too.
import icons { Icon }
import locale
import ../../src/sheet
import ./clock
import ./gauge { StandingBadge }
import ./history_list { LotHistory }
import ./journey_list { JourneyList }
import ./layout { Shell }
import ./lot_overview { AllowancePanel, LotHeading }
import ./spell_list { SpellList }

view SignedScreen(typed_code: Text, entry: Size) at "/lots/{typed_code}/signed/{entry}" in Shell {
  live signed = await Server.sheet.as_signed(typed_code, entry)
  live current = await Server.sheet.current(typed_code)
  live code = @current.summary.code
  live later = @current.entries.size - entry

  signature = @signed.signature else return

  <title>"{@code} as signed · Time Out of Cold"</title>
  <header>
    <LotHeading lot={@signed.summary}/>
    <a class="button" href="/lots/{@code}">"See the lot as it is now"</a>
    <button on.click={Window.print()}><Icon name={icons.printer}/>"Print"</button>
  </header>
  <div class="banner">
    <Icon name={icons.signature}/>
    <div>
      <h2>"What {signature.by} saw"</h2>
      <p>
        "This is the lot as it was {signature.verdict.name} on {locale.date_time(signature.at)}."
      </p>
    </div>
    <p class="row">
      "{@later.with_noun("entry", "entries")} since. As of {locale.date_time(clock.now)}, the lot is:"
      <StandingBadge standing={@current.summary.standing}/>
    </p>
  </div>
  <AllowancePanel lot={@signed.summary} as_of={signature.at}/>
  <div class="lot-columns">
    <div>
      <SpellList spells={@signed.spells} shares={@signed.shares} as_of={signature.at}/>
      <JourneyList journey={@signed.summary.journey}/>
    </div>
    <LotHistory code={@code} entries={@signed.entries}/>
  </div>
}
