// The rules that every change to the saved data has to keep. The mutations check first, so as to
// refuse in plain words. These are what a mutation that's added later can't skip.
part of state

pub State is saved_state.Stored {
  keeps_members = true
  keeps_jobs = true
  staff_role = Role.lead.rank()  // The lowest rank for an export that takes `Staff`.

  // This runs after every change, whichever mutation, job or sign-up made it. If a rule is broken,
  // nothing is saved. Each `proved require` has the prover show that no mutation breaks one.
  fn rules(before: State, after: State, edit tx: saved_state.Tx) {
    // A new table won't compile until it's listed here. Give it a rule, or write `name: _`.
    State { names, goods, lots, incidents } = after

    only_own_name = names.all_changes(before.names, (member_id, _, _) => member_id == tx.user_id)
    tx.guard_rule(
      "only a lead or an admin can set someone else's name",
      only_own_name or tx.role >= Role.lead.rank(),
    )

    is_admin = tx.role == Role.admin.rank()
    tx.guard_rule("only an admin gives a role", is_admin or tx.members.new_roles().is_empty())

    // The sample depot is invented, so its goods and its lots' past entries have no real author.
    is_loading_samples = is_admin and before.is_empty() and lots.size() > 0

    people_differ = names.all_changes(before.names, (id, was, now) => {
      name = now else return true

      // ADMIN_EMAIL adds an admin in a change of their own, and each of those is called Admin.
      if was is none and id == tx.user_id and name == "Admin" { return true }
      (was is some(old_name) and naming.key(old_name) == naming.key(name))
        or names.all()
          .to_list()
          .all(((other_id, other)) => { other_id == id or naming.key(other) != naming.key(name) })
    })

    kept_people = tx.keeps_rule(
      "nobody is given a name that someone else has",
      people_differ or is_loading_samples,
    )
    proved require kept_people
    tx.guard_rule("the sample adds no second person of one name", people_differ)

    only_leads_set_goods = goods.all_changes(before.goods, (_, _, _) => tx.role == Role.lead.rank())
    kept_goods = tx.keeps_rule(
      "only a quality lead sets an allowance",
      only_leads_set_goods or is_loading_samples,
    )
    proved require kept_goods

    goods_differ = goods.all_changes(before.goods, (id, was, now) => {
      name = now?.product.name else return true
      (was is some(saved) and naming.key(saved.product.name) == naming.key(name))
        or goods.all().to_list().all(((other_id, other)) => {
          other_id == id or naming.key(other.product.name) != naming.key(name)
        })
    })

    kept_kinds = tx.keeps_rule(
      "no goods are given a name that others have",
      goods_differ or is_loading_samples,
    )
    proved require kept_kinds

    only_grows = lots.all_changes(before.lots, (_, old_row, new_row) => {
      was = open(old_row) else return true
      open(new_row) is some(now) and is_one_entry_on(was, now)
    })

    kept_history = tx.keeps_rule("a lot only changes by a new entry in its history", only_grows)
    proved require kept_history

    starts_clean = lots.all_changes(before.lots, (_, old_row, new_row) => {
      (none, some(added)) = (old_row, open(new_row)) else return true
      if added.is_sample { is_loading_samples } else { before.is_newly_registered(added) }
    })

    kept_start = tx.keeps_rule("a lot starts with one entry and its goods' allowance", starts_clean)
    proved require kept_start

    is_signed = all_new_entries(before, after, (_, entry) => {
      entry.author.id == tx.user_id
        and entry.role == roles.with_rank(tx.role)
        and entry.at == tx.now
        and entry.author.name == (before.names.get(tx.user_id) else "")
    })

    kept_signatures = tx.keeps_rule("an entry says who really made it, and when", is_signed)
    proved require kept_signatures

    are_past = all_new_entries(before, after, (_, entry) => is_all_by(entry.event, tx.now + 1m))
    kept_times = tx.keeps_rule("no spell or leg is more than a minute in the future", are_past)
    proved require kept_times

    all_follow = all_new_entries(before, after, (was, entry) => can_follow(was, entry.event))
    kept_order = tx.keeps_rule("only what stands is amended, and a spell ends once", all_follow)
    proved require kept_order

    drivers_keep_to_own = all_new_entries(before, after, (was, entry) => {
      roles.with_rank(tx.role) is not :driver or is_drivers_own(was, entry, tx.user_id)
    })

    kept_drivers = tx.keeps_rule(
      "a driver only reports on lots that they carried, and only amends their own spells",
      drivers_keep_to_own,
    )
    proved require kept_drivers

    corrections_stand = all_new_entries(before, after, (was, entry) => {
      :amended(number, :corrected(_, _) | :withdrawn(_)) = entry.event else return true
      roles.with_rank(tx.role) is not :driver or was.spell(number)?.overruled_by is none
    })

    kept_corrections = tx.keeps_rule(
      "a driver never corrects or withdraws a spell that someone else has corrected",
      corrections_stand,
    )
    proved require kept_corrections

    nobody_floods = all_new_entries(before, after, (was, entry) => {
      not entry.event.counts_toward_limit() or was.recent_entries(entry.author.id, entry.at) < 100
    })

    kept_pace = tx.keeps_rule(
      "nobody makes more than 100 counted entries on a lot in 24 hours",
      nobody_floods,
    )
    proved require kept_pace

    only_leads_decide = all_new_entries(before, after, (_, entry) => {
      entry.event is not :decided(_) or tx.role == Role.lead.rank()
    })

    kept_deciders =
      tx.keeps_rule("only a quality lead releases or rejects a lot", only_leads_decide)
    proved require kept_deciders

    admins_only_read = all_new_entries(before, after, (_, _) => not is_admin)
    kept_admins = tx.keeps_rule("an admin makes no entries", admins_only_read)
    proved require kept_admins

    saw_everything = all_new_entries(before, after, (was, entry) => {
      :decided(decision) = entry.event else return true
      decision.entries_seen == was.history.size
    })

    kept_readings = tx.keeps_rule("a lead has seen every entry before her decision", saw_everything)
    proved require kept_readings

    releases_are_fit = all_new_entries(before, after, (was, entry) => {
      not entry.is_release() or is_fit_to_ship(was, tx.now)
    })

    kept_releases = tx.keeps_rule(
      "a lot is only released in the cold, and within its allowance",
      releases_are_fit,
    )
    proved require kept_releases

    shares_differ = all_new_entries(before, after, (was, entry) => has_only_news(was, entry))
    kept_shares = tx.keeps_rule(
      "only a leg or an incident changes a share, and an entry has only shares that changed",
      shares_differ,
    )
    proved require kept_shares

    incidents_grow = incidents.all_changes(before.incidents, (_, was, now) => match (was, now) {
      (none, some(added)) => if added.is_sample {
        is_loading_samples
      } else {
        added.changes.is_empty()
      }
      (some(saved), some(grown)) => is_one_change_on(saved, grown)
      (_, none) => was is none
    })

    kept_incidents =
      tx.keeps_rule("an incident only changes by a new entry in its history", incidents_grow)
    proved require kept_incidents

    author = Person { id: tx.user_id, name: before.names.get(tx.user_id) else "" }
    role = roles.with_rank(tx.role)
    reports_are_fair = incidents.all_changes(before.incidents, (_, was, now) => {
      (none, some(added)) = (was, now) else return true
      Report { at, spell, .. } = added.report
      added.is_sample
        or (added.report.author == author
          and added.report.role == role
          and at == tx.now
          and not is_admin
          and is_all_by(:recorded(spell), tx.now + 1m))
    })

    changes_are_fair = all_new_changes(before, after, (_, change) => {
      change.author == author
        and change.role == role
        and change.at == tx.now
        and not is_admin
        and is_all_by(:incident_amended(change.amendment), tx.now + 1m)
    })

    kept_reports = tx.keeps_rule(
      "an incident's entry says who really made it and when, and is neither an admin's nor in the future",
      reports_are_fair and changes_are_fair,
    )
    proved require kept_reports

    changes_follow =
      all_new_changes(before, after, (was, change) => can_amend(was.known(), change.amendment))
    kept_changes =
      tx.keeps_rule("only an incident that stands is amended, and it ends once", changes_follow)
    proved require kept_changes

    drivers_amend_own = all_new_changes(before, after, (was, change) => {
      role is not :driver
        or (was.driver()?.id == tx.user_id
          and (change.amendment is :ended(_) or was.known().overruled_by is none))
    })

    kept_owners = tx.keeps_rule(
      "a driver only amends an incident for their own legs, and only ends one that someone else has corrected",
      drivers_amend_own,
    )
    proved require kept_owners

    // No mutation makes a lot unsound, or leaves it with a wrong share. The samples' soundness is
    // left to the guard in `invariants`, and their shares to a test.
    if not tx.skips_proof and not is_loading_samples {
      proved require if are_all_sound(before.lots) { are_all_sound(lots) }
      proved require if are_shares_exact(before.lots, before.incidents) {
        are_shares_exact(lots, incidents)
      }
    }
  }

  // This is tested after each change, and at a start on the rows that another build saved.
  fn invariants(before: State, after: State, edit checks: saved_state.Checks) {
    are_sound = after.lots.all_changes(before.lots, (_, _, row) => {
      open(row) is not some(saved) or passes_inspection(saved)
    })

    checks.guard_rule("a released lot is fit to ship, and no signature skips an entry", are_sound)
  }
}

// This is private, so that only the rules can open a lot without saying who's asking.
fn open(row: Private<Lot>?) -> Lot? {
  stored = try row
  copy try stored.read(private_rows.read_as(stored.owner))
}

pub spec fn are_all_samples(lots: Lots) -> Bool {
  every code: Text {
    if open(lots.row(code)) is some(found) { found.is_sample }
  }
}

pub spec fn are_all_sound(lots: Lots) -> Bool {
  every code: Text {
    if open(lots.row(code)) is some(saved) { is_sound(saved) }
  }
}

// Every lot carries exactly its share of every incident.
pub spec fn are_shares_exact(lots: Lots, incidents: Incidents) -> Bool {
  every code: Text {
    if open(lots.row(code)) is some(saved) { carries_shares(saved.history, incidents) }
  }
}

pub spec fn lot_at(lots: Lots, code: Str) -> Lot? { open(lots.row(code)) }

pub spec fn ends_with_decision(lots: Lots, code: Str) -> Bool {
  open(lots.row(code))?.history.last()?.event is some(:decided(_))
}

pub proof fn a_new_register_is_sound() { claim are_all_sound(State {}.lots) }

// That's so of a new register, and of one that was saved before there were incidents.
pub proof fn shares_start_exact(lots: Lots) {
  require every code: Text {
    if open(lots.row(code)) is some(saved) {
      every entry in saved.history { entry.shares.is_empty() }
    }
  }

  claim are_shares_exact(lots, State {}.incidents)
}

fn is_one_entry_on(was: Lot, now: Lot) -> Bool {
  now.history.size == was.history.size + 1 and now.as_of(was.history.size) == was
}

fn is_one_change_on(was: Incident, now: Incident) -> Bool {
  now.changes.size == was.changes.size + 1
    and Incident { ..now, changes: now.changes.first_items(was.changes.size) } == was
}

fn State.is_newly_registered(self, added: Lot) -> Bool {
  added.history is [Entry { event: :registered(_), .. }]
    and @goods.all().values().any(saved => saved.product == added.product)
}

fn is_all_by(event: Event, latest: Moment) -> Bool {
  match event {
    :registered(leg) | :moved(leg) => leg.since <= latest
    :recorded(spell)
      | :amended(_, :corrected(spell, _))
      | :incident_amended(:corrected(spell, _)) =>
        spell.from <= latest and (spell.until else latest) <= latest
    :amended(_, :ended(until)) | :incident_amended(:ended(until)) => until <= latest
    :amended(_, :withdrawn(_)) | :leg_withdrawn(_, _) | :decided(_) => true
    :incident_reported | :incident_amended(:withdrawn(_)) => true
  }
}

fn can_follow(was: Lot, event: Event) -> Bool {
  match event {
    :amended(number, amendment) => was.spell(number) is some(known) and can_amend(known, amendment)
    :leg_withdrawn(number, _) => was.journey().any(known => known.number == number)
    :registered(_) | :moved(_) | :recorded(_) | :decided(_) => true
    :incident_reported | :incident_amended(_) => true
  }
}

// An ending gives no reason and shows no old value, so it mustn't serve as a correction.
fn can_amend(known: KnownSpell, amendment: Amendment) -> Bool {
  not known.is_withdrawn and (amendment is not :ended(_) or known.spell.until is none)
}

fn has_only_news(was: Lot, entry: Entry) -> Bool {
  claim result == is_news(was.history, entry)

  if entry.shares.is_empty() {
    return entry.event is not :incident_reported | :incident_amended(_)
  }

  carried = was.shares()
  entry.event is not :recorded(_) | :amended(_, _)
    and entry.shares.all(share => share.spells != lot.spells_from(carried, share.incident))
}

fn is_drivers_own(was: Lot, entry: Entry, driver_id: Str) -> Bool {
  was.was_carried_by(driver_id) and match entry.event {
    :recorded(_) => true
    :incident_reported | :incident_amended(_) =>
      entry.shares.all(share => share.reporter.id == driver_id)
    :amended(number, _) => was.spell(number)?.recorder.id == driver_id
    else => false
  }
}

// Tests each entry that a change has added, along with its lot as it was just before. It
// leaves out the entries that a sample lot is loaded with.
fn all_new_entries(before: State, after: State, rule: fn(Lot, Entry) -> Bool) -> Bool {
  after.lots.all_changes(before.lots, (_, old_row, new_row) => {
    now = open(new_row) else return true
    if old_row is none and now.is_sample { return true }
    entry = now.history.last() else return true
    rule(open(old_row) else now.as_of(0), entry)
  })
}

// Tests each amendment of an incident, along with the incident as it was just before.
fn all_new_changes(before: State, after: State, rule: fn(Incident, Change) -> Bool) -> Bool {
  after.incidents.all_changes(before.incidents, (_, old_row, new_row) => {
    (some(was), some(change)) = (old_row, new_row?.changes.last()) else return true
    rule(was, change)
  })
}
