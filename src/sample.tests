import server/scenarios { TestClient, anonymous, as_user }
import ./account { signed_in }
import ./depot { open_depot }
import ./main { play }
import ./people { invited }
import ./lot

pub fn load_sample() { signed_in("admin").send(Server.sample.load("a-password")) }

pub fn as_character(character: Character) -> TestClient {
  signing_in = Server.account.sign_in(character.email(), "a-password")
  as_user(character.name).with_login(anonymous().post_call(signing_in))
}

test "an admin loads the sample once, and its people can sign in" with scenarios {
  play(() => {
    expect invited("Ada", :lead).0.send(Server.sample.load("a-password")) fails e
      and e.kind is :forbidden
    load_sample()
    for character in Character.all {
      expect as_character(character).send(Server.account.me()).role == character.role
    }

    expect load_sample() fails e and e.message == "The sample can only go in an empty register."
  })
}

test "the sample can't be mixed into a real register" with scenarios {
  play(() => {
    _ = open_depot()
    expect signed_in("admin").send(Server.sample.offer()) is none
    expect load_sample() fails e and e.message == "The sample can only go in an empty register."
  })
}

test "the sample doesn't add a second person of one name" with scenarios {
  play(() => {
    signed_in("admin").send(Server.people.invite("dev patel", "dev@example.com", :driver))
    expect load_sample() fails e
      and e.message == "The sample has a Dev Patel, and someone here already has that name."
  })
}

test "the rules would have let its author make each of the sample's later entries" {
  scene = Scene { now: lot.clock(9, 0), ids: Map.of(Character.all, it => (it, Text(it.full_name))) }
  for story in sample_lots.stories {
    told = story.play(scene)
    for count in 1..told.history.size {
      entry = told.history[count]
      (was, now) = (told.as_of(count), told.as_of(count + 1))
      expect state.broken_by(entry.author.name, entry.role, was, now, at: entry.at) == ""
    }
  }
}
