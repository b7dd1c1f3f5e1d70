// The rules that every change to the saved data has to keep. The mutations check first, so as to
// refuse in plain words. These are what a mutation that's added later can't skip. Those on names
// and goods are here, and the rest are in lot_rules.stet and incident_rules.stet.
//
// Every rule is tested at each save, and nothing is saved if one is broken. A `keeps_rule`, with
// its `proved require`, also has the prover show that no mutation can break it. A `guard_rule` is
// only tested, and each says why.
part of state

pub State is saved_state.Stored {
  keeps_members = true
  keeps_jobs = true
  staff_role = Role.lead.rank()  // The lowest rank for an export that takes `Staff`.

  // This runs after every change, whichever mutation or job made it.
  fn rules(before: State, after: State, edit tx: saved_state.Tx) {
    // A new table won't compile until it's listed here. Give it rules too.
    State { names: _, goods: _, lots, incidents } = after

    people_rules(before, after, edit tx)
    goods_rules(before, after, edit tx)
    lot_history_rules(before, after, edit tx)
    lot_author_rules(before, after, edit tx)
    lot_decision_rules(before, after, edit tx)
    lot_share_rules(before, after, edit tx)
    incident_rules(before, after, edit tx)

    // No mutation makes a lot unsound, or leaves it with a wrong share. The samples' soundness is
    // left to the guard in `invariants`, and their shares to a test.
    if not tx.skips_proof and not is_loading_samples(before, after, tx) {
      proved require if are_all_sound(before.lots) { are_all_sound(lots) }
      proved require if are_shares_exact(before.lots, before.incidents) {
        are_shares_exact(lots, incidents)
      }
    }
  }

  // This is tested after each change, and at a start on the rows that another build saved.
  fn invariants(before: State, after: State, edit checks: saved_state.Checks) {
    are_sound = after.lots.all_changes(before.lots, (_, _, row) => {
      open(row) is not some(saved) or passes_inspection(saved)
    })

    // The proof in `rules` leaves out the samples, and can't know what another build saved.
    checks.guard_rule("a released lot is fit to ship, and no signature skips an entry", are_sound)
  }
}

// ## People

fn people_rules(before: State, after: State, edit tx: saved_state.Tx) {
  only_own_name = after.names.all_changes(before.names, (id, _, _) => id == tx.user_id)
  kept_names = tx.keeps_rule(
    "only a lead or an admin can set someone else's name",
    only_own_name or tx.role >= Role.lead.rank(),
  )
  proved require kept_names

  // Roles are kept by Stet's own accounts, and the prover can't tell which a change has given.
  tx.guard_rule("only an admin gives a role", is_admin(tx) or tx.members.new_roles().is_empty())

  people_differ = after.names.all_changes(before.names, (id, was, now) => {
    name = now else return true

    // ADMIN_EMAIL adds an admin in a change of their own, and each of those is called Admin.
    if was is none and id == tx.user_id and name == "Admin" { return true }
    is_no_new_twin(after.names, id, was, name, other => other)
  })

  kept_people = tx.keeps_rule(
    "nobody is given a name that someone else has",
    people_differ or is_loading_samples(before, after, tx),
  )
  proved require kept_people

  // The prover can't follow the loop that adds the sample's people.
  tx.guard_rule("the sample adds no second person of one name", people_differ)
}

// ## Goods

fn goods_rules(before: State, after: State, edit tx: saved_state.Tx) {
  is_sample = is_loading_samples(before, after, tx)
  only_leads = after.goods.all_changes(before.goods, (_, _, _) => tx.role == Role.lead.rank())
  kept_goods = tx.keeps_rule("only a quality lead sets an allowance", only_leads or is_sample)
  proved require kept_goods

  goods_differ = after.goods.all_changes(before.goods, (id, was, now) => {
    saved = now else return true
    is_no_new_twin(after.goods, id, was, saved, other => other.product.name)
  })

  kept_kinds =
    tx.keeps_rule("no goods are given a name that others have", goods_differ or is_sample)
  proved require kept_kinds
}

// ## What several tables' rules test

fn is_admin(tx: saved_state.Tx) -> Bool { tx.role == Role.admin.rank() }

// The sample depot is invented, so its goods and its lots' past entries have no real author.
fn is_loading_samples(before: State, after: State, tx: saved_state.Tx) -> Bool {
  is_admin(tx) and before.is_empty() and after.lots.size() > 0
}

// The row with this id has a name that no other has. Earlier builds saved some twins, so it may
// also keep the name that it had.
fn is_no_new_twin<T: Copy + Owned>(
  rows: store.Table<Text, T>,
  id: Str,
  was: T?,
  now: T,
  name_of: fn(T) -> Text,
) -> Bool {
  key = naming.key(name_of(now))
  (was is some(earlier) and naming.key(name_of(earlier)) == key)
    or rows.all()
      .to_list()
      .all(((other_id, other)) => { other_id == id or naming.key(name_of(other)) != key })
}

fn is_all_by(event: Event, latest: Moment) -> Bool {
  match event {
    :registered(leg) | :moved(leg) => leg.since <= latest
    :recorded(spell)
      | :amended(_, :corrected(spell, _))
      | :incident_amended(:corrected(spell, _)) =>
        spell.from <= latest and (spell.until else latest) <= latest
    :amended(_, :ended(until)) | :incident_amended(:ended(until)) => until <= latest
    :amended(_, :withdrawn(_)) | :leg_withdrawn(_, _) | :decided(_) => true
    :incident_reported | :incident_amended(:withdrawn(_)) => true
  }
}

// An ending gives no reason and shows no old value, so it mustn't serve as a correction.
fn can_amend(known: KnownSpell, amendment: Amendment) -> Bool {
  not known.is_withdrawn and (amendment is not :ended(_) or known.spell.until is none)
}

// This is private, so that only the rules can open a lot without saying who's asking.
fn open(row: Private<Lot>?) -> Lot? {
  stored = try row
  copy try stored.read(private_rows.read_as(stored.owner))
}

// ## For claims about the lots

pub spec fn are_all_samples(lots: Lots) -> Bool {
  every code: Text {
    if open(lots.row(code)) is some(found) { found.is_sample }
  }
}

pub spec fn are_all_sound(lots: Lots) -> Bool {
  every code: Text {
    if open(lots.row(code)) is some(saved) { is_sound(saved) }
  }
}

// Every lot carries exactly its share of every incident.
pub spec fn are_shares_exact(lots: Lots, incidents: Incidents) -> Bool {
  every code: Text {
    if open(lots.row(code)) is some(saved) { carries_shares(saved.history, incidents) }
  }
}

pub spec fn lot_at(lots: Lots, code: Str) -> Lot? { open(lots.row(code)) }

pub spec fn ends_with_decision(lots: Lots, code: Str) -> Bool {
  open(lots.row(code))?.history.last()?.event is some(:decided(_))
}

pub proof fn a_new_register_is_sound() { claim are_all_sound(State {}.lots) }

// That's so of a new register, and of one that was saved before there were incidents.
pub proof fn shares_start_exact(lots: Lots) {
  require every code: Text {
    if open(lots.row(code)) is some(saved) {
      every entry in saved.history { entry.shares.is_empty() }
    }
  }

  claim are_shares_exact(lots, State {}.incidents)
}
