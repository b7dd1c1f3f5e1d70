// Compares the server with a plain model of the rules, which keeps no history. The store's rules
// only say what's never saved. This also says what's accepted, and what each person is then shown.
import calls { Edit, Seen }
import extra/data_table { Query }
import server/scenarios { TestClient }
import ../share/spell { Spell }
import ../share/standing { Standing }
import ./account { signed_in }
import ./all_lots
import ./board
import ./decisions
import ./depot { Depot, having_read, open_depot, sheet_of }
import ./journeys { NewLeg }
import ./lot { clock, warm }
import ./main { play }
import ./spells

type Who = ines | omar | dev | mia | admin
type Number = Int where 1 <= it <= 3

// In minutes after midnight. The first two overlap, and together use just all of the allowance.
table Period | from: Int | until: Int? {
  early      | 360       | 450
  late       | 390       | 480
  brief      | 300       | 301
  running    | 530       | none
}

fn Period.spell(self) -> Spell {
  warm(clock(0, @from), @until.map(minute => clock(0, minute)))
}

type Action =
  | record(Period)
  | correct(Number, Period)
  | end(Number)
  | withdraw(Number)
  | hand_to_mia
  | withdraw_leg(Number)
  | release
  | stale_release
  | reject

fn Action.counts_toward_limit(self) -> Bool {
  self is not :end(_) | :release | :stale_release | :reject
}

data ModelSpell { spell: Spell, recorder: Who, is_withdrawn: Bool = false }

// `corrections` has who made each, and to which spell. A leg is its driver, or none once it's
// withdrawn. `signed` has the spells at the last decision.
data Model {
  spells: List<ModelSpell> = [],
  corrections: List<(Who, Number)> = [],
  legs: List<Who?> = [some(Who.dev)],
  standing: Standing = :undecided,
  signed: List<ModelSpell>? = none,
  entry_count: Int = 1,

  // Who made each entry that counts toward their limit. A scene is over within a day.
  authors_toward_limit: List<Who> = [Who.omar],
}

fn Model.is_seen_by(self, who: Who) -> Bool { who is not :dev | :mia or @legs.has(who) }

fn Model.counted(self) -> List<Spell> {
  @spells.filter(it => not it.is_withdrawn).map(it => it.spell)
}

fn Model.used(self) -> Int {
  List
    .filled_by(540, minute => clock(0, minute))
    .count(now => @counted().any(it => it.from <= now < (it.until else clock(9, 0))))
}

fn Model.amendable(self, who: Who, number: Number) -> Spell? {
  found = try @spells.get(number - 1)
  if found.is_withdrawn or (who is :dev | :mia and found.recorder != who) { return none }
  found.spell
}

fn Model.correctable(self, who: Who, number: Number) -> Spell? {
  is_taken = @corrections.any(((by, which)) => which == number and by != who)
  if who is :dev | :mia and is_taken { none } else { @amendable(who, number) }
}

fn Model.accepts(self, who: Who, action: Action) -> Bool {
  if action.counts_toward_limit() and @authors_toward_limit.count(by => by == who) >= 100 {
    return false
  }

  who is not :admin and @is_seen_by(who) and match action {
    :record(_) => true
    :correct(number, period) => @correctable(who, number) is some(was) and was != period.spell()
    :end(number) => @amendable(who, number) is some(was) and was.until is none
    :withdraw(number) => @correctable(who, number) is not none
    :hand_to_mia => who is :ines | :omar
    :withdraw_leg(number) =>
      who is :ines | :omar and number <= @legs.size and @legs[number - 1] is not none
    :release => who is :ines
      and @standing is not :released
      and @used() <= 120
      and @counted().all(it => it.until is not none)
    :stale_release => false
    :reject => who is :ines and @standing is not :rejected
  }
}

fn Model.apply(edit self, who: Who, action: Action) {
  match action {
    :record(period) => @spells.push(ModelSpell { spell: period.spell(), recorder: who })
    :correct(number, period) => {
      @spells[number - 1].spell = period.spell()
      @corrections.push((who, number))
    }
    :end(number) => @spells[number - 1].spell.until = clock(9, 0)
    :withdraw(number) => @spells[number - 1].is_withdrawn = true
    :hand_to_mia => @legs.push(Who.mia)
    :withdraw_leg(number) => @legs[number - 1] = none
    :release | :stale_release => @standing = :released
    :reject => @standing = :rejected
  }

  @entry_count += 1
  if action.counts_toward_limit() { @authors_toward_limit.push(who) }
  if action is :release | :reject { @signed = @spells }
  if @standing is :released and @signed != @spells { @standing = :back_on_hold }
}

// Returns the reply's status.
fn send(team: Depot, client: TestClient, model: Model, action: Action) -> Int {
  reading = having_read(model.entry_count - Int(action is :stale_release))
  reply = match action {
    :record(period) => client.post_call(Server.spells.record("L-1", period.spell()))
    :correct(number, period) => {
      change = Edit.of(model.spell_or_any(number), period.spell())
      client.post_call(Server.spells.correct("L-1", number, change, "Misread"))
    }
    :end(number) => client.post_call(Server.spells.end("L-1", number))
    :withdraw(number) => {
      seen = Seen.of(model.spell_or_any(number))
      client.post_call(Server.spells.withdraw("L-1", number, seen, "Wrong lot"))
    }
    :hand_to_mia => {
      leg = NewLeg { place: "Van 2", since: clock(8, 0), driver_id: team.mia_id }
      client.post_call(Server.journeys.add_leg("L-1", leg))
    }
    :withdraw_leg(number) => client.post_call(Server.journeys.withdraw_leg("L-1", number, "Oops"))
    :release | :stale_release => client.post_call(Server.decisions.release(reading, ""))
    :reject => client.post_call(Server.decisions.reject(reading, "Spoiled"))
  }

  reply.status()
}

fn Model.spell_or_any(self, number: Number) -> Spell {
  @spells.get(number - 1)?.spell else Period.brief.spell()
}

fn compare(client: TestClient, who: Who, model: Model) {
  cards = client.send(Server.board.lots()).map(it => (it.summary.standing, it.summary.spells))
  lines =
    client.send(Server.all_lots.page(Query {})).rows.map(it => (it.standing, Int(it.used), it.left))
  if not model.is_seen_by(who) {
    expect cards.is_empty() and lines.is_empty()
    expect sheet_of(client, "L-1") fails e and e.kind is :not_found
    return
  }

  expect cards == [(model.standing, model.counted())]
  expect lines == [(model.standing, model.used(), 120 - model.used())]
  shown = sheet_of(client, "L-1")
  expect shown.entries.size == model.entry_count
  expect shown.summary.journey.size == model.legs.count(it => it is not none)
  for i, spell in shown.spells {
    is_changed = model.signed is some(signed) and signed.get(i) != model.spells[i]
    expect (spell.since_signed is not :same) == is_changed
    if Number.of(i + 1) is some(number) {
      expect spell.may_amend == (who is not :admin and model.amendable(who, number) is not none)
      expect (spell.may_amend and spell.overruled_by is none)
        == (who is not :admin and model.correctable(who, number) is not none)
    }
  }
}

type Steps = List<(Who, Action)> where 8 <= it.size <= 16

test "the server accepts, refuses and shows just what a plain model does" (steps: Steps)
    with scenarios {
  set_time_limit(5m)
  play_beside_model(steps)
}

// Drawn steps seldom have several people amend one spell.
test "whoever has amended a driver's spell, the driver may do just what the model says"
    with scenarios {
  set_time_limit(5m)
  first = (each(Who.dev, Who.omar), each(Action.end(1), Action.correct(1, :early)))
  second = each(Action.correct(1, :late), Action.withdraw(1))
  play_beside_model([(Who.dev, Action.record(:running)), first, (Who.dev, second)])
}

test "the server agrees with the model when someone is at their limit of entries" with scenarios {
  set_time_limit(5m)
  flooder = each(Who.ines, Who.omar, Who.dev)
  actions: List<Action> = [
    :record(:running), :correct(1, :early), :withdraw(2), :hand_to_mia, :withdraw_leg(2),
    :correct(3, :running), :end(3), :reject, :record(:late),
  ]

  play_beside_model(actions.map(action => (flooder, action)), flooder: flooder)
}

// A `flooder` makes 98 reports before the steps begin.
fn play_beside_model(steps: [(Who, Action)], flooder: Who? = none) {
  play(() => {
    team = open_depot()
    clients = [copy team.ines, copy team.omar, copy team.dev, copy team.mia, signed_in("admin")]
    var model = Model {}
    if flooder is some(who) {
      for _ in 0..98 {
        expect send(team, clients[Int(who)], model, :record(:brief)) < 300
        model.apply(who, :record(:brief))
      }
    }

    for (first, action) in steps {
      // If it's refused, Ines tries it too, so that the history gets somewhere.
      for who in [first, Who.ines] {
        status = send(team, clients[Int(who)], model, action)
        expect status < 500 and (status < 300) == model.accepts(who, action)
        if status < 300 {
          model.apply(who, action)
          break
        }
      }

      for who in Who.all { compare(clients[Int(who)], who, model) }
    }
  })
}
