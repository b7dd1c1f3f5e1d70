// The places that are already in use, for forms to suggest, since a misspelled one is another.
import server/backend { User }
import ./access
import ./naming
import ./state { State }

// Those that contain what was typed, in order, and each in just one of its spellings. They come
// from the legs and incidents that the user can see, and leave out any that were withdrawn.
export query matching(user: User, db: State, typed: Text) -> List<Text> {
  var spellings = Set<Text>()
  for row in db.lots.all() {
    saved = access.open(user, row.value()) else continue
    for known in saved.journey() { spellings.add(known.leg.place) }
  }

  viewer = access.viewer(user)
  for row in db.incidents.all() {
    saved = row.value()
    if viewer.may_see_incident(saved.report.author) and not saved.known().is_withdrawn {
      spellings.add(saved.place)
    }
  }

  wanted = naming.key(typed)
  var by_key = Map<Text, Text>()
  for place in spellings {
    key = naming.key(place)
    if key.contains(wanted) and not by_key.has(key) { by_key[key] = place }
  }

  by_key.keys().sorted().map(key => by_key[key])
}
