// Releasing again, in one go, the lots that an incident has put back on hold.
import server/backend { User }
import ./access
import ./state { State }
import ./summary { Summary }

// A history only grows, so `entry_count` says all that the summary was worked out from.
pub data HeldLot { summary: Summary, entry_count: Int }

// In order of code. It includes those that can't be released.
export query held_lots(user: User, db: State, id: Text) -> List<HeldLot> {
  access.permit(user, :decide)
  _ = access.find_incident(db, user, id)
  var held = List<HeldLot>()
  for row in db.lots.all() {
    saved = access.open(user, row.value()) else continue
    if saved.is_held_by(id) {
      held.push(HeldLot { summary: Summary(row.key(), saved), entry_count: saved.history.size })
    }
  }

  held
}
