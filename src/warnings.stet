// Finds a lot's warnings. They're worked out for each reply, and never saved.
import server/backend { User }
import ../share/spell { Spell }
import ../share/warning { Exposure, Warnings }
import ./access
import ./lot { Lot }
import ./naming
import ./shares
import ./state { State }

// A driver's incident that stands.
data Watched { id: Text, place: Text, place_key: Text, reporter: Text, spell: Spell }

// What lots are compared with. It's gathered once, however many lots a reply has.
pub type Lookout { incidents: List<Watched> = [] }

// A driver's is empty, since a warning would tell them of other people's incidents.
pub fn Lookout.new(db: State, user: User) -> Lookout {
  var lookout = Lookout {}
  if not access.may(user, :see_everything) { return lookout }
  for row in db.incidents.all() {
    saved = row.value()
    known = saved.known()
    if saved.driver() is none or known.is_withdrawn { continue }
    lookout.incidents.push(Watched {
      id: row.key(),
      place: saved.place,
      place_key: naming.key(saved.place),
      reporter: known.recorder.name,
      spell: known.spell,
    })
  }

  lookout
}

pub fn Lookout.warnings(self, saved: Lot) -> Warnings { Warnings { exposures: @exposures(saved) } }

fn Lookout.exposures(self, saved: Lot) -> List<Exposure> {
  journey = saved.journey()

  // Most incidents were somewhere else, and this rules those out cheaply.
  visited = journey.map(known => naming.key(known.leg.place))
  var found = List<Exposure>()
  for watched in @incidents {
    if not visited.has(watched.place_key) { continue }
    spells = shares.parts_at(journey, watched.place, :anyone, watched.spell)
    if spells.is_empty() { continue }
    found.push(Exposure {
      incident: watched.id,
      place: watched.place,
      reporter: watched.reporter,
      spells,
    })
  }

  found
}
