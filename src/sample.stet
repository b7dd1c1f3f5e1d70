// Lets an admin fill an empty register with an invented depot, to try the app with.
import calls
import server/backend { After, Password, Staff, Tx, User }
import server/members
import server/private_rows { Private }
import ../share/roles { Role }
import ./access
import ./account
import ./incident { Incident }
import ./sample_lots
import ./sample_story { Character, Scene }
import ./state { SavedProduct, State, database }

pub data SampleAccount { key email: Text, name: Text, role: Role }

// The accounts that loading the sample would add, or none if it can no longer be loaded.
export query offer(user: User, db: State) -> List<SampleAccount>? {
  access.permit(user, :load_samples)
  if not db.is_empty() { return none }
  Character.all.map(it => SampleAccount { email: it.email(), name: it.full_name, role: it.role })
}

// Hashing needs a port, which a transaction can't use, so Loading's `save` is the transaction.
export mutation load(staff: Staff, password: Password) -> After<Loading, ()> {
  access.permit(User.of_staff(staff), :load_samples)
  After(Loading { password: backend.hash_password(password, database) })
}

data Loading { password: members.PasswordHash }

Loading is backend.Change {
  fn save(self, staff: Staff, edit db: State, edit tx: Tx) {
    access.permit(User.of_staff(staff), :load_samples)
    if not db.is_empty() {
      fail calls.invalid("The sample can only go in an empty register.")
    }

    var scene = Scene { now: tx.now.round_down(1m), ids: Map() }
    for character in Character.all {
      id = copy members.add_account(edit tx, character.email(), @password, database).id
      members.confirm_address(edit tx, id, character.email(), members.as_staff(staff), database)
      members.set_role(edit tx, id, character.role.rank(), members.as_staff(staff), database)
      if account.is_name_taken(db, id, character.full_name) {
        fail calls.invalid(
          "The sample has a {character.full_name}, and someone here already has that name."
        )
      }

      db.names.put(id, character.full_name)
      scene.ids[character] = id
    }

    for product in sample_lots.goods {
      db.goods.insert(tx.new_id(), SavedProduct { product, set_by: Character.ines.full_name })
    }

    (incident_id, reported) = (tx.new_id(), scene.incident())
    db.incidents.insert(incident_id, reported)
    add_lots(edit db.lots, scene, incident_id, reported)
  }
}

fn add_lots(edit lots: state.Lots, scene: Scene, incident_id: Str, reported: Incident) {
  require lots.size() == 0
  claim lots.size() > 0 and state.are_all_samples(lots)

  for done, story in sample_lots.stories {
    invariant lots.size() == done and state.are_all_samples(lots)

    var told = story.play(scene)
    sample_story.add_share(edit told, incident_id, reported)
    lots.insert(story.code, Private(story.code, told))
  }
}
