// The sample depot's people, and a short way to write down what they did.
import ../share/product { Product }
import ../share/roles { Role }
import ../share/spell { Cause, Degrees, Reason, Spell }
import ../share/standing { Verdict }
import ./incident { Incident, Report }
import ./lot { Decision, Entry, Event, Leg, Load, Lot, Note, Person, Place }
import ./shares

pub table Character | full_name: Str | role: Role {
  ines              | "Ines Duarte"  | :lead
  omar              | "Omar Haddad"  | :dock
  lena              | "Lena Novak"   | :dock
  dev               | "Dev Patel"    | :driver
  mia               | "Mia Larsen"   | :driver
  tom               | "Tom Okafor"   | :driver
}

pub fn Character.email(self) -> Text { "{@name}@depot.example" }

// Minutes before the sample was loaded.
pub type Ago = u16

// Each step says when an entry was made, and who made it.
pub data Story { code: Text, product: Product, load: Load, steps: List<(Ago, Character, Step)> }

pub type Step =
  | stay(Place)
  | drive(place: Place, driver: Character)
  | warm(from: Ago, until: Ago?, cause: Cause, peak: Degrees?)
  | correct(number: Int, from: Ago, until: Ago, reason: Reason)
  | withdraw(number: Int, reason: Reason)
  | decide(verdict: Verdict, note: Note)

pub data Scene { now: Moment, ids: Map<Character, Text> }

fn Scene.time(self, ago: Ago) -> Moment { @now - 1m * Int(ago) }

fn Scene.person(self, character: Character) -> Person {
  Person {
    id: @ids.get(character) else panic("everyone has an account"),
    name: character.full_name,
  }
}

pub fn Story.play(self, scene: Scene) -> Lot {
  claim result.is_sample

  var told = Lot { product: @product, load: @load, history: [], is_sample: true }
  for (ago, character, step) in @steps {
    event = scene.event(told, ago, step)
    told.history.push(Entry {
      at: scene.time(ago),
      author: scene.person(character),
      role: character.role,
      event,
    })
  }

  told
}

// It warms two lots, and comes after their last steps.
pub fn Scene.incident(self) -> Incident {
  claim result.is_sample

  spell = Spell { from: @time(130), until: @time(118), cause: "The compressor tripped", peak: 6.2 }
  report = Report { at: @time(110), author: @person(:lena), role: Character.lena.role, spell }
  Incident { place: "Cold room 3", report, is_sample: true }
}

pub fn add_share(edit told: Lot, id: Str, reported: Incident) {
  claim told.is_sample == old told.is_sample

  share = shares.if_changed(told.journey(), told.shares(), id, reported) else return
  Report { at, author, role, .. } = reported.report
  told.history.push(Entry { at, author, role, event: :incident_reported, shares: [share] })
}

fn Scene.event(self, so_far: Lot, ago: Ago, step: Step) -> Event {
  match step {
    :stay(place) => begin(so_far, Leg { place, since: @time(ago), driver: none })
    :drive(place, driver) =>
      begin(so_far, Leg { place, since: @time(ago), driver: @person(driver) })
    :warm(from, until, cause, peak) =>
      :recorded(Spell { from: @time(from), until: until.map(it => @time(it)), cause, peak })
    :correct(number, from, until, reason) => {
      was = so_far.spell(number)?.spell else panic("a story records a spell before correcting it")
      :amended(number, :corrected(Spell { ..was, from: @time(from), until: @time(until) }, reason))
    }
    :withdraw(number, reason) => :amended(number, :withdrawn(reason))
    :decide(verdict, note) =>
      :decided(Decision { verdict, entries_seen: so_far.history.size, note })
  }
}

fn begin(so_far: Lot, leg: Leg) -> Event {
  if so_far.history.is_empty() { :registered(leg) } else { :moved(leg) }
}
