// Why Release again leaves a lot on hold. The server decides by this, and the dialog lists by it.
import ./allowance { minutes_text, obstacle_to_release }
import ./product { Allowance }
import ./spell { Spell, is_any_running, used_minutes }
import ./warning { Warnings, leaves_some_out, uncounted_minutes, uncounted_text }

// Returns none if the lot can be released again.
pub fn why_it_stays(
  spells: [Spell],
  allowance: Allowance,
  has_other_changes: Bool,
  warnings: Warnings,
  now: Moment,
) -> Text? {
  claim (result is none)
    == (obstacle_to_release(spells, allowance, now) is none
      and not has_other_changes
      and not leaves_some_out(warnings.exposed(), spells, now)
      and used_minutes(spells, now) <= (warnings.goods_allowance else allowance))

  // She couldn't sign for such a lot on its own screen either.
  if obstacle_to_release(spells, allowance, now) is some(why) { return why }

  var reasons = List<Text>()
  if has_other_changes {
    reasons.push("Another spell or share on this lot has changed since its release.")
  }

  exposed = warnings.exposed()
  uncounted = uncounted_minutes(exposed, spells, now)
  if uncounted > 0 {
    reasons.push(uncounted_text(uncounted))
  } else if is_any_running(exposed) {
    reasons.push("A driver's incident is still running where this lot is.")
  }

  if warnings.goods_allowance is some(lower) and used_minutes(spells, now) > lower {
    reasons.push(
      "This lot is allowed {minutes_text(allowance)}, but has used more than the {minutes_text(lower)} that its goods now allow."
    )
  }

  if reasons.is_empty() { return none }
  "{reasons.join(" ")} It has to be signed on its own screen."
}
