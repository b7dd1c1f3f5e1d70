// The legs of a lot's journey.
import ../../src/summary { ShownLeg }
import ./clock { time_text }

pub fn leg_text(leg: ShownLeg, now: Moment) -> Text {
  since = "From {time_text(leg.since, now)}"
  if leg.driver is some(driver) { "{since}, carried by {driver}" } else { since }
}

// `actions` draws a leg's buttons, and `children` goes under the list.
pub view JourneyList(journey: [ShownLeg], actions: view(ShownLeg), children: view()) {
  <section>
    <h2>"Journey"</h2>
    if journey.is_empty() { <p class="muted">"Every leg has been withdrawn."</p> }
    <ul class="list journey">
      for leg in journey {
        <li>
          <div><span>{leg.place}</span><small>{leg_text(leg, clock.now)}</small></div>
          actions(leg)
        </li>
      }
    </ul>
    children()
  </section>
}
