// Why Release again leaves a lot on hold. The server decides by this, and the dialog lists by it.
import ./allowance { obstacle_to_release }
import ./product { Allowance }
import ./spell { Spell }

// Returns none if the lot can be released again.
pub fn why_it_stays(
  spells: [Spell],
  allowance: Allowance,
  has_other_changes: Bool,
  now: Moment,
) -> Text? {
  // She couldn't sign for such a lot on its own screen either.
  if obstacle_to_release(spells, allowance, now) is some(why) { return why }
  if not has_other_changes { return none }
  "Another spell or share on this lot has changed since its release. It has to be signed on its own screen."
}
