// A quality lead's decision to release or reject a lot.
import calls { Seen }
import server/backend { Tx, User }
import ../share/allowance { obstacle_to_release }
import ../share/lot_code
import ../share/roles { Role }
import ../share/spell { Reason }
import ./access
import ./entries
import ./lot { Decision, Lot, Note }
import ./lot_meaning { is_released }
import ./soundness
import ./state { State }

// What the lead had in front of her. A history only grows, so its length says all that was in it.
pub data Reading { code: Text, entry_count: Int }

export mutation release(user: User, edit db: State, edit tx: Tx, seen: Seen<Reading>, note: Note) {
  claim if succeeds and state.are_all_sound((old db).lots) { state.are_all_sound(db.lots) }

  // It saves her decision on that lot, and touches no other.
  claim if succeeds {
    db.lots.differs_only_at((old db).lots, lot_code.as_saved(seen.value.code))
      and state.ends_with_decision(db.lots, lot_code.as_saved(seen.value.code))
  }

  // It's refused for these reasons, and no others.
  claim if access.find_lot(old db, user, seen.value.code) returns was {
    succeeds
      == (user.role == Role.lead.rank()
        and seen.value.entry_count == was.history.size
        and soundness.is_fit(was)
        and not is_released(was.history))
  }

  found = lot_as_read(db, user, seen)
  if found.standing() is :released { fail calls.invalid("This lot has already been released.") }
  spells = found.counted_spells()
  proof soundness.counting_decides_fitness(found, spells, tx.now)
  if obstacle_to_release(spells, found.product.allowance, tx.now) is some(why) {
    fail calls.invalid(why)
  }

  decision = Decision { verdict: :released, entries_seen: seen.value.entry_count, note }
  entries.append(edit db, tx, seen.value.code, found, :decided(decision))
}

// This also takes back a release.
export mutation reject(
  user: User,
  edit db: State,
  edit tx: Tx,
  seen: Seen<Reading>,
  reason: Reason,
) {
  found = lot_as_read(db, user, seen)
  if found.standing() is :rejected { fail calls.invalid("This lot has already been rejected.") }

  decision = Decision { verdict: :rejected, entries_seen: seen.value.entry_count, note: reason }
  entries.append(edit db, tx, seen.value.code, found, :decided(decision))
}

fn lot_as_read(db: State, user: User, seen: Seen<Reading>) -> Lot {
  access.permit(user, :decide)
  found = access.find_lot(db, user, seen.value.code)
  seen.check_unchanged(
    Reading { code: seen.value.code, entry_count: found.history.size },
    message: "This lot's entries changed while you were reading. Look at them again before you sign.",
  )

  found
}
