// The rules for the table of lots, which `State.rules` applies. Each is proved.
part of state

// ## What a history may hold

fn lot_history_rules(before: State, after: State, edit tx: saved_state.Tx) {
  only_grows = after.lots.all_changes(before.lots, (_, old_row, new_row) => {
    was = open(old_row) else return true
    open(new_row) is some(now) and is_one_entry_on(was, now)
  })

  kept_history = tx.keeps_rule("a lot only changes by a new entry in its history", only_grows)
  proved require kept_history

  starts_clean = after.lots.all_changes(before.lots, (_, old_row, new_row) => {
    (none, some(added)) = (old_row, open(new_row)) else return true
    if added.is_sample {
      is_loading_samples(before, after, tx)
    } else {
      before.is_newly_registered(added)
    }
  })

  kept_start = tx.keeps_rule("a lot starts with one entry and its goods' allowance", starts_clean)
  proved require kept_start

  is_signed = all_new_entries(before, after, (_, entry) => {
    entry.author.id == tx.user_id
      and entry.role == roles.with_rank(tx.role)
      and entry.at == tx.now
      and entry.author.name == (before.names.get(tx.user_id) else "")
  })

  kept_signatures = tx.keeps_rule("an entry says who really made it, and when", is_signed)
  proved require kept_signatures

  are_past = all_new_entries(before, after, (_, entry) => is_all_by(entry.event, tx.now + 1m))
  kept_times = tx.keeps_rule("no spell or leg is more than a minute in the future", are_past)
  proved require kept_times

  all_follow = all_new_entries(before, after, (was, entry) => can_follow(was, entry.event))
  kept_order = tx.keeps_rule("only what stands is amended, and a spell ends once", all_follow)
  proved require kept_order
}

// ## Who may make an entry

fn lot_author_rules(before: State, after: State, edit tx: saved_state.Tx) {
  drivers_keep_to_own = all_new_entries(before, after, (was, entry) => {
    roles.with_rank(tx.role) is not :driver or is_drivers_own(was, entry, tx.user_id)
  })

  kept_drivers = tx.keeps_rule(
    "a driver only reports on lots that they carried, and only amends their own spells",
    drivers_keep_to_own,
  )
  proved require kept_drivers

  corrections_stand = all_new_entries(before, after, (was, entry) => {
    :amended(number, :corrected(_, _) | :withdrawn(_)) = entry.event else return true
    roles.with_rank(tx.role) is not :driver or was.spell(number)?.overruled_by is none
  })

  kept_corrections = tx.keeps_rule(
    "a driver never corrects or withdraws a spell that someone else has corrected",
    corrections_stand,
  )
  proved require kept_corrections

  nobody_floods = all_new_entries(before, after, (was, entry) => {
    not entry.event.counts_toward_limit()
      or was.entries_toward_limit(entry.author.id, entry.at) < 100
  })

  kept_pace =
    tx.keeps_rule("nobody makes more than 100 counted entries on a lot in 24 hours", nobody_floods)
  proved require kept_pace

  only_leads_decide = all_new_entries(before, after, (_, entry) => {
    entry.event is not :decided(_) or tx.role == Role.lead.rank()
  })

  kept_deciders = tx.keeps_rule("only a quality lead releases or rejects a lot", only_leads_decide)
  proved require kept_deciders

  admins_only_read = all_new_entries(before, after, (_, _) => not is_admin(tx))
  kept_admins = tx.keeps_rule("an admin makes no entries", admins_only_read)
  proved require kept_admins
}

// ## Decisions

fn lot_decision_rules(before: State, after: State, edit tx: saved_state.Tx) {
  saw_everything = all_new_entries(before, after, (was, entry) => {
    :decided(decision) = entry.event else return true
    decision.entries_seen == was.history.size
  })

  kept_readings = tx.keeps_rule("a lead has seen every entry before her decision", saw_everything)
  proved require kept_readings

  releases_are_fit = all_new_entries(before, after, (was, entry) => {
    not entry.is_release() or is_fit_to_ship(was, tx.now)
  })

  kept_releases =
    tx.keeps_rule("a lot is only released in the cold, and within its allowance", releases_are_fit)
  proved require kept_releases
}

// ## Shares

fn lot_share_rules(before: State, after: State, edit tx: saved_state.Tx) {
  shares_differ = all_new_entries(before, after, (was, entry) => has_only_news(was, entry))
  kept_shares = tx.keeps_rule(
    "only a leg or an incident changes a share, and an entry has only shares that changed",
    shares_differ,
  )
  proved require kept_shares
}

// ## What those rules test

fn is_one_entry_on(was: Lot, now: Lot) -> Bool {
  now.history.size == was.history.size + 1 and now.as_of(was.history.size) == was
}

fn State.is_newly_registered(self, added: Lot) -> Bool {
  added.history is [Entry { event: :registered(_), .. }]
    and @goods.all().values().any(saved => saved.product == added.product)
}

fn can_follow(was: Lot, event: Event) -> Bool {
  match event {
    :amended(number, amendment) => was.spell(number) is some(known) and can_amend(known, amendment)
    :leg_withdrawn(number, _) => was.journey().any(known => known.number == number)
    :registered(_) | :moved(_) | :recorded(_) | :decided(_) => true
    :incident_reported | :incident_amended(_) => true
  }
}

fn has_only_news(was: Lot, entry: Entry) -> Bool {
  claim result == is_news(was.history, entry)

  if entry.shares.is_empty() {
    return entry.event is not :incident_reported | :incident_amended(_)
  }

  carried = was.shares()
  entry.event is not :recorded(_) | :amended(_, _)
    and entry.shares.all(share => share.spells != lot.spells_from(carried, share.incident))
}

fn is_drivers_own(was: Lot, entry: Entry, driver_id: Str) -> Bool {
  was.was_carried_by(driver_id) and match entry.event {
    :recorded(_) => true
    :incident_reported | :incident_amended(_) =>
      entry.shares.all(share => share.reporter.id == driver_id)
    :amended(number, _) => was.spell(number)?.recorder.id == driver_id
    else => false
  }
}

// Tests each entry that a change has added, along with its lot as it was just before. It
// leaves out the entries that a sample lot is loaded with.
fn all_new_entries(before: State, after: State, rule: fn(Lot, Entry) -> Bool) -> Bool {
  after.lots.all_changes(before.lots, (_, old_row, new_row) => {
    now = open(new_row) else return true
    if old_row is none and now.is_sample { return true }
    entry = now.history.last() else return true
    rule(open(old_row) else now.as_of(0), entry)
  })
}
