// Says where a lot stands, and why.
import icons { Icon }
import locale
import ../../share/allowance { minutes_text, obstacle_to_release }
import ../../share/spell { used_minutes }
import ../../src/history { Signature }
import ../../src/sheet { Sheet }
import ./clock

// `children` are the lead's buttons.
pub view StandingBanner(shown: Sheet, children: view()) {
  live lot = shown.summary

  <div class="banner standing-{@lot.standing.name}">
    match @lot.standing {
      :undecided => <Icon name={icons.hourglass}/>
      :released => <Icon name={icons.circle_check}/>
      :back_on_hold => <Icon name={icons.circle_pause}/>
      :rejected => <Icon name={icons.ban}/>
    }
    <div role="status">
      <h2>{@lot.standing.title()}</h2>
      if shown.signature is some(signature) {
        <p>{signature_text(signature)}</p>
      } else if obstacle(shown, clock.now) is none {
        <p>"This lot is on hold until a quality lead releases it."</p>
      }
      changes = shown.entries.count(entry => entry.is_unsigned)
      if changes > 0 {
        used = minutes_text(used_minutes(@lot.spells, clock.now))
        <p>
          <strong>
            "After {changes.with_noun("change", "changes")} since then, it has used {used}."
          </strong>
        </p>
      }
      if not @lot.standing.is_settled() and obstacle(shown, clock.now) is some(why) { <p>{why}</p> }
    </div>
    children()
  </div>
}

pub fn obstacle(shown: Sheet, now: Moment) -> Text? {
  obstacle_to_release(shown.summary.spells, shown.summary.product.allowance, now)
}

fn signature_text(signature: Signature) -> Text {
  Signature { by, verdict, at, used, .. } = signature
  "{by} {verdict.name} it on {locale.date_time(at)}, with {minutes_text(used)} used."
}
