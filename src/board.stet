// The lots that are in play: those that wait for a decision, and any with a recent entry.
import server/backend { Now, User }
import ../share/warning { WarningFigures }
import ./access
import ./state { State }
import ./summary { Summary }
import ./warnings { Lookout }

const stays_for = 48h

pub data Card { summary: Summary, warnings: WarningFigures }

export query lots(user: User, db: State, now: Now) -> List<Card> {
  waiting = db.lots.all_by(it => it.waiting).values()
  recent = db.lots.all_by(it => it.settled).from(now - stays_for).values()
  lookout = Lookout(db, user)
  (waiting + recent).filter_map(row => {
    saved = try access.open(user, row)
    summary = Summary(row.owner, saved)
    warnings = lookout.warnings(saved).figures(summary.spells, now)
    Card { summary, warnings }
  })
}

// The page counts running spells by this, since a device's own clock may be wrong.
export query time(_user: User, now: Now) -> Moment { now }

// Every screen follows this, so that it hears from the server even when nothing is happening.
export query minute(_user: User, now: Now) -> Moment { now.round_down(1m) }
