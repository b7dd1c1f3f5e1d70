// A lot, as it's saved. All that happens to one is an entry at the end of its history. Its spells,
// its journey and its standing are worked out from those entries, so they can't disagree with them.
import ../share/product { Product }
import ../share/roles { Role }
import ../share/spell { Reason, Spell }
import ../share/standing { Standing, Verdict }
import ./lot_meaning {
  are_legs_of, are_shares_of, are_spells_of, counts, has_carried, is_released, was_last_released,
  is_spell_withdrawn, last_other_corrector, share_in, incidents_in, with_incidents, latest_spell,
  reports,
}
import ./share_meaning { is_journey_of }

pub type Load = Text where it.char_count() <= 100, "Keep this to 100 characters."
pub type Note = Text where it.char_count() <= 500, "Keep this to 500 characters."

pub type Place = Text
  where not it.is_blank() and it.char_count() <= 60, "Say where, in up to 60 characters."

// `product` is a copy, so a later change to the goods leaves this lot's allowance alone.
pub data Lot { product: Product, load: Load, history: List<Entry>, is_sample: Bool = false }

// The author's name and role are kept as they were then. `shares` are those that the event
// changed, with their new values, so one action makes one entry.
pub data Entry { at: Moment, author: Person, role: Role, event: Event, shares: List<Share> = [] }
  where event is not :decided(_) or shares.is_empty()

pub data Person { id: Text, name: Text }

pub type Event =
  | registered(Leg)
  | moved(Leg)
  | leg_withdrawn(number: Int, reason: Reason)
  | recorded(Spell)
  | amended(number: Int, amendment: Amendment)
  | decided(Decision)
  | incident_reported
  | incident_amended(Amendment)

// A leg lasts until the next one begins.
pub data Leg { place: Place, since: Moment, driver: Person? }

pub type Amendment = ended(Moment) | corrected(spell: Spell, reason: Reason) | withdrawn(Reason)

pub fn Amendment.gives_an_end(self) -> Bool {
  self is :ended(_) | :corrected(Spell { until: some(_), .. }, _)
}

// The lot's part of the incident with this id. It has a spell for each stay, or none if it's gone.
pub data Share { incident: Text, place: Place, reporter: Person, spells: List<Spell> }

// The lead had read the first `entries_seen` entries, and those never change.
pub data Decision { verdict: Verdict, entries_seen: Int, note: Note }

// The lot as it was when it had `count` entries.
pub fn Lot.as_of(self, count: Size) -> Lot {
  claim result.history == @history[..min(count, @history.size)]
  claim result.product == @product and result.load == @load and result.is_sample == @is_sample

  Lot {
    product: @product,
    load: @load,
    history: @history.first_items(count),
    is_sample: @is_sample,
  }
}

// ## Spells

// Spells are numbered from 1, in the order that they were recorded.
pub data KnownSpell {
  number: Int,
  spell: Spell,
  recorder: Person,
  is_withdrawn: Bool = false,

  // The last person to have corrected it, other than its recorder.
  overruled_by: Person? = none,
}

// That includes a leg which changes a share.
pub fn Entry.changes_a_spell_or_share(self) -> Bool {
  @event is not :registered(_) | :moved(_) | :leg_withdrawn(_, _) | :decided(_)
    or not @shares.is_empty()
}

pub fn Lot.spells(self) -> List<KnownSpell> {
  claim are_spells_of(@history, result)

  var spells = List<KnownSpell>()
  for done, entry in @history {
    invariant are_spells_of(@history[..done], spells)

    apply_to_spells(edit spells, entry)
  }

  spells
}

pub fn apply_to_spells(edit spells: List<KnownSpell>, entry: Entry) {
  match entry.event {
    :recorded(spell) =>
      spells.push(KnownSpell { number: spells.size + 1, spell, recorder: entry.author })
    :amended(number, amendment) if 1 <= number <= spells.size =>
      spells[number - 1].amend(amendment, entry.author)
    else => {}
  }
}

pub fn KnownSpell.amend(edit self, amendment: Amendment, author: Person) {
  // Correcting a spell doesn't make it the corrector's.
  claim @recorder == old @recorder

  match amendment {
    :ended(until) => @spell.until = until
    :corrected(spell, _) => {
      @spell = spell
      if author.id != @recorder.id { @overruled_by = author }
    }
    :withdrawn(_) => @is_withdrawn = true
  }
}

pub fn Lot.spell(self, number: Int) -> KnownSpell? {
  claim result?.spell == latest_spell(@history, number)
  claim if result is some(known) {
    known.recorder == reports(@history)[number - 1].author
      and known.is_withdrawn == is_spell_withdrawn(@history, number)
      and known.overruled_by == last_other_corrector(@history, number)
  }

  @spells().first_where(known => known.number == number)
}

// The spells that drain the allowance, both its own and its shares'.
pub fn Lot.counted_spells(self) -> List<Spell> {
  claim every spell: Spell { result.has(spell) == counts(@history, spell) }

  counted(@spells(), @shares().values())
}

pub fn counted(spells: [KnownSpell], shares: [Share]) -> List<Spell> {
  claim every spell: Spell {
    result.has(spell)
      == ((any known in spells { not known.is_withdrawn and known.spell == spell })
        or any share in shares { share.spells.has(spell) })
  }

  spells.filter(known => not known.is_withdrawn).map(known => known.spell)
    + shares.flat_map(share => share.spells)
}

// ## Shares

// By the incident's id.
pub type Shares = Map<Text, Share>

pub fn Lot.shares(self) -> Shares {
  claim are_shares_of(@history, result) and result.keys() == incidents_in(@history)

  var shares = Shares()
  for done, entry in @history {
    invariant are_shares_of(@history[..done], shares)
    invariant shares.keys() == incidents_in(@history[..done])

    apply_to_shares(edit shares, entry)
  }

  shares
}

pub fn apply_to_shares(edit shares: Shares, entry: Entry) {
  claim shares.keys() == with_incidents((old shares).keys(), entry.shares)
  claim every id: Text {
    shares.get(id)
      == if share_in(entry.shares, id) is some(share) { share } else { (old shares).get(id) }
  }

  for share in entry.shares { shares[share.incident] = share }
}

pub fn spells_from(shares: Shares, incident_id: Str) -> List<Spell> {
  shares.get(incident_id)?.spells else []
}

// ## The journey

pub data KnownLeg { number: Int, leg: Leg, is_withdrawn: Bool = false }

pub fn Event.is_about_a_leg(self) -> Bool {
  self is :registered(_) | :moved(_) | :leg_withdrawn(_, _)
}

// Legs are numbered from 1, in the order that they were entered.
pub fn Lot.legs(self) -> List<KnownLeg> {
  claim are_legs_of(@history, result)

  var legs = List<KnownLeg>()
  for entry in @history { apply_to_legs(edit legs, entry) }
  legs
}

pub fn apply_to_legs(edit legs: List<KnownLeg>, entry: Entry) {
  match entry.event {
    :registered(leg) | :moved(leg) => legs.push(KnownLeg { number: legs.size + 1, leg })
    :leg_withdrawn(number, _) if 1 <= number <= legs.size => legs[number - 1].is_withdrawn = true
    else => {}
  }
}

// The legs that haven't been withdrawn, in the order that the lot traveled them.
pub fn Lot.journey(self) -> List<KnownLeg> {
  claim is_journey_of(@history, result)

  @legs().filter(known => not known.is_withdrawn).sorted_by(known => known.leg.since)
}

pub fn Lot.was_carried_by(self, driver_id: Str) -> Bool {
  claim result == has_carried(@history, driver_id)

  @legs().any(known => not known.is_withdrawn and known.leg.driver?.id == driver_id)
}

// ## Decisions

// The position in the history of the latest release or rejection.
pub fn Lot.last_decision_at(self) -> Size? {
  @history.find_last_where(entry => entry.event is :decided(_))
}

// The lot as the lead saw it at the latest decision.
pub fn Lot.as_last_signed(self) -> Lot? { @as_of(try @last_decision_at()) }

pub fn Entry.is_release(self) -> Bool { @event is :decided(Decision { verdict: :released, .. }) }

pub fn Lot.standing(self) -> Standing {
  claim (result is :released) == is_released(@history)
  claim (result is :released | :back_on_hold) == was_last_released(@history)

  at = @last_decision_at() else return :undecided
  if not @history[at].is_release() { return :rejected }
  if @history[at + 1..].any(entry => entry.changes_a_spell_or_share()) {
    :back_on_hold
  } else {
    :released
  }
}

// Whether it's back on hold, and its share of this incident has changed since it was released.
pub fn Lot.is_held_by(self, incident_id: Str) -> Bool {
  claim result == lot_meaning.is_held_by(@history, incident_id)

  at = @last_decision_at() else return false
  @history[at].is_release()
    and @history[at + 1..].any(entry => entry.shares.any(share => share.incident == incident_id))
}

// Whether any entry since the latest decision has changed a spell, or another incident's share.
pub fn Lot.has_changes_besides(self, incident_id: Str) -> Bool {
  claim result == lot_meaning.has_changes_besides(@history, incident_id)

  @history[(@last_decision_at() else 0)..].any(entry => {
    entry.event is :recorded(_) | :amended(_, _)
      or entry.shares.any(share => share.incident != incident_id)
  })
}

// ## The limit on entries

// A clock can always be stopped, and a lot can always be decided.
pub fn Event.counts_toward_limit(self) -> Bool {
  claim result == lot_meaning.counts_toward_limit(self)

  self is not :amended(_, :ended(_)) | :incident_amended(:ended(_)) | :decided(_)
}

// How many of this person's entries still count toward their limit.
pub fn Lot.entries_toward_limit(self, author_id: Str, now: Moment) -> Int {
  claim result == lot_meaning.entries_toward_limit(@history, author_id, now)

  @history.count(entry => {
    entry.author.id == author_id and entry.event.counts_toward_limit() and now - entry.at < 24h
  })
}
