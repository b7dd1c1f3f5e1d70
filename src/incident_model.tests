// Compares the server with a plain model of incidents. The model saves no shares. It looks up where
// each lot was at each minute, so its answers can't depend on the order that things were entered.
import calls { Edit, Seen }
import server/scenarios { TestClient }
import ../share/product { Allowance, Product }
import ../share/spell { Spell, used_minutes }
import ../share/standing { Standing }
import ./board
import ./decisions
import ./depot { Depot, having_read, sheet_of }
import ./goods { salmon }
import ./incident_releases
import ./incidents
import ./journeys { NewLeg }
import ./lot { clock, warm }
import ./main { play }
import ./incident_sheet
import ./spells

type Who = omar | ines | dev | mia
type Pick = Int where 0 <= it <= 2

// The model counts tens of minutes from 08:00, and it's now 09:00.
type Slot = Int where 0 <= it <= 5

const now = 6
const past_slots: List<Int> = [0, 1, 2, 3, 4, 5]

table Where | spelled: Str | is_room: Bool {
  room      | "Room A"     | true
  respelled | "rooma"      | true
  truck     | "Truck 7"    | false
}

data Warming { from: Slot, last: Slot?, is_door: Bool }

fn moment(slot: Int) -> Moment { clock(8, 10 * slot) }

fn Warming.spell(self) -> Spell {
  until = @last.map(last => moment(max(@from, last) + 1))
  warm(moment(@from), until, cause: if @is_door { "Door" } else { "Chiller" })
}

fn is_during(spell: Spell, slot: Int) -> Bool {
  spell.from <= moment(slot) < (spell.until else moment(99))
}

type Carrier = nobody | dev | mia

data ModelLeg { at: Where, since: Slot, carrier: Carrier }

// A leg or a spell is none once it's withdrawn. `changed_by` has the incidents whose shares have
// changed since the lot was last released, and "a spell" if one of its own has.
data ModelLot {
  allowance: Allowance,
  legs: List<ModelLeg?>,
  spells: List<Spell?> = [],
  standing: Standing = :undecided,
  entry_count: Int = 1,
  changed_by: List<Text> = [],
}

fn ModelLot.release(edit self) {
  (@standing, @entry_count, @changed_by) = (:released, @entry_count + 1, [])
}

data ModelIncident {
  id: Text,
  at: Where,
  spell: Spell,
  reporter: Who,
  is_withdrawn: Bool = false,
  is_overruled: Bool = false,
}

fn ModelLot.leg_in(self, slot: Int) -> ModelLeg? {
  begun = @legs.filter_map(leg => copy leg).filter(leg => leg.since <= slot)
  latest = begun.map(leg => leg.since).max()
  begun.last_where(leg => leg.since == latest)
}

// Each slot has its cause, if the lot was warm then. The last is for the time still to come.
fn ModelLot.share(self, incident: ModelIncident) -> List<Text?> {
  List.filled_by(now + 1, slot => {
    is_warm = @leg_in(slot) is some(leg)
      and leg.at.is_room == incident.at.is_room
      and (incident.reporter is :omar | :ines or leg.carrier.name == incident.reporter.name)
      and is_during(incident.spell, slot)
      and not incident.is_withdrawn

    if is_warm { some(Text(incident.spell.cause)) } else { none }
  })
}

// `allowance` is what Salmon is allowed now.
data Model {
  lots: List<ModelLot> = [],
  incidents: List<ModelIncident> = [],
  allowance: Allowance = 40,
}

// Which incident warmed the lot in which slot, and why.
fn Model.warmings(self, lot: ModelLot) -> List<(Text, Int, Text)> {
  var found = List<(Text, Int, Text)>()
  for incident in @incidents {
    for slot, cause in lot.share(incident) {
      if cause is some(text) { found.push((incident.id, slot, text)) }
    }
  }

  found
}

fn Model.is_warm(self, lot: ModelLot, slot: Int) -> Bool {
  @warmings(lot).any(it => it.1 == slot)
    or lot.spells.any(own => own is some(spell) and is_during(spell, slot))
}

fn Model.used(self, lot: ModelLot) -> Int { 10 * past_slots.count(slot => @is_warm(lot, slot)) }

fn Model.is_out(self, lot: ModelLot) -> Bool { @is_warm(lot, now) }

fn Model.is_uncounted(self, lot: ModelLot, slot: Int) -> Bool {
  not @is_warm(lot, slot) and @incidents.any(incident => {
    incident.reporter is :dev | :mia
      and not incident.is_withdrawn
      and is_during(incident.spell, slot)
      and lot.leg_in(slot)?.at.is_room == incident.at.is_room
  })
}

fn Model.uncounted(self, lot: ModelLot) -> Int {
  10 * past_slots.count(slot => @is_uncounted(lot, slot))
}

type Action =
  | report(Who, Where, Warming)
  | correct(Who, Pick, Warming)
  | end(Who, Pick)
  | withdraw(Who, Pick)
  | move(Pick, ModelLeg)
  | withdraw_leg(Pick, Pick)
  | record_spell(Pick, Warming)
  | withdraw_spell(Pick, Pick)
  | set_allowance(Slot)

fn client(team: Depot, who: Who) -> TestClient {
  match who {
    :omar => team.omar
    :ines => team.ines
    :dev => team.dev
    :mia => team.mia
  }
}

// A pick wraps round to something that exists, so that few steps are wasted.
fn Model.play(edit self, team: Depot, action: Action) {
  match action {
    :report(who, at, warming) => {
      id = client(team, who).send(Server.incidents.report(warming.spell(), at.spelled))
      @incidents.push(ModelIncident { id, at, spell: warming.spell(), reporter: who })
    }
    :correct(who, pick, _)
      | :end(who, pick)
      | :withdraw(who, pick) => if not @incidents.is_empty() {
        at = pick % @incidents.size
        @incidents[at].amend(client(team, who), who, action)
      }
    :move(pick, leg) => @move(team, pick, leg)
    :withdraw_leg(pick, leg) => if @lots.get(pick)?.legs.get(leg) is some(some(_)) {
      team.omar.send(Server.journeys.withdraw_leg("L-{pick}", leg + 1, "Wrong"))
      @lots[pick].legs[leg] = none
    }
    :record_spell(pick, warming) => if pick < @lots.size {
      team.omar.send(Server.spells.record("L-{pick}", warming.spell()))
      @lots[pick].spells.push(warming.spell())
    }
    :withdraw_spell(pick, at) => if @lots.get(pick)?.spells.get(at) is some(some(spell)) {
      team.omar.send(Server.spells.withdraw("L-{pick}", at + 1, Seen.of(spell), "Wrong"))
      @lots[pick].spells[at] = none
    }
    :set_allowance(slot) => {
      (was, next) = (
        Product { ..salmon, allowance: @allowance },
        Product { ..salmon, allowance: 10 * (slot + 1) },
      )
      @allowance = team.ines.send(Server.goods.update(team.salmon_id, Edit.of(was, next))).allowance
    }
  }
}

// The next lot that doesn't exist yet is registered.
fn Model.move(edit self, team: Depot, pick: Pick, leg: ModelLeg) {
  driver_id: Text? = match leg.carrier {
    :nobody => none
    :dev => team.dev_id
    :mia => team.mia_id
  }

  sent = NewLeg { place: leg.at.spelled, since: moment(leg.since), driver_id }
  if pick < @lots.size {
    team.omar.send(Server.journeys.add_leg("L-{pick}", sent))
    @lots[pick].legs.push(leg)
  } else {
    _ = team.omar.send(Server.journeys.register("L-{@lots.size}", team.salmon_id, "", sent))
    @lots.push(ModelLot { allowance: @allowance, legs: [some(leg)] })
  }
}

fn ModelIncident.amend(edit self, person: TestClient, who: Who, action: Action) {
  may_end = not @is_withdrawn and (who is :omar | :ines or who == @reporter)
  may_change = may_end and (who is :omar | :ines or not @is_overruled)
  var next = copy self
  (reply, is_fair) = match action {
    :correct(_, _, warming) => {
      (next.spell, next.is_overruled) = (warming.spell(), @is_overruled or who != @reporter)
      correction = Server.incidents.correct(@id, Edit.of(@spell, next.spell), "Misread")
      (person.post_call(correction), may_change and next.spell != @spell)
    }
    :end(_, _) => {
      next.spell.until = moment(now)
      (person.post_call(Server.incidents.end(@id)), may_end and @spell.until is none)
    }
    else => {
      next.is_withdrawn = true
      (person.post_call(Server.incidents.withdraw(@id, Seen.of(@spell), "Wrong")), may_change)
    }
  }

  expect reply.status() < 500 and (reply.status() < 300) == is_fair
  if is_fair { self = next }
}

// Gives each lot the entry and the standing that the last action should have.
fn Model.follow(edit self, was: Model) {
  for i, earlier in was.lots {
    var lot = copy @lots[i]
    (before, after) = (was.warmings(earlier), @warmings(lot))
    is_changed = before != after or earlier.spells != lot.spells
    lot.entry_count += Int(is_changed or earlier.legs != lot.legs)
    if is_changed and lot.standing is :released { lot.standing = :back_on_hold }
    if earlier.spells != lot.spells { lot.changed_by.push("a spell") }
    for incident in @incidents {
      if before.filter(it => it.0 == incident.id) != after.filter(it => it.0 == incident.id) {
        lot.changed_by.push(incident.id)
      }
    }

    @lots[i] = lot
  }
}

fn Model.compare(self, team: Depot) {
  cards = team.ines.send(Server.board.lots()).sorted_by(card => card.summary.code)
  for i, lot in @lots {
    shown = sheet_of(team.ines, "L-{i}")
    expect (shown.summary.standing, Int(shown.entries.size)) == (lot.standing, lot.entry_count)
    expect used_minutes(shown.summary.spells, moment(now)) == @used(lot)
    for figures in [shown.warnings.figures(shown.summary.spells, moment(now)), cards[i].warnings] {
      expect figures.uncounted == @uncounted(lot)
      expect figures.goods_allowance
        == if @allowance < lot.allowance { some(@allowance) } else { none }
    }
  }
}

fn Model.is_fit(self, lot: ModelLot) -> Bool { @used(lot) <= lot.allowance and not @is_out(lot) }

fn Model.may_release_again(self, lot: ModelLot, id: Str) -> Bool {
  @is_fit(lot)
    and lot.changed_by.all(other => other == id)
    and @used(lot) <= @allowance
    and @uncounted(lot) == 0
    and not @is_uncounted(lot, now)
}

fn Model.release_each(edit self, team: Depot) {
  for i in 0..@lots.size {
    reading = having_read(@lots[i].entry_count, code: "L-{i}")
    is_released = team.ines.post_call(Server.decisions.release(reading, "")).status() < 300
    expect is_released == (@lots[i].standing is not :released and @is_fit(@lots[i]))
    if is_released { @lots[i].release() }
  }
}

// The request names every lot, and not just those that were listed.
fn Model.release_again(edit self, team: Depot, id: Str) {
  var readings = Map<Text, Int>(), held = List<Text>(), released = List<Text>()
  for i in 0..@lots.size {
    readings["L-{i}"] = @lots[i].entry_count
    if @lots[i].standing is not :back_on_hold or not @lots[i].changed_by.has(id) { continue }
    held.push("L-{i}")
    if @may_release_again(@lots[i], id) {
      released.push("L-{i}")
      @lots[i].release()
    }
  }

  expect team.ines.send(Server.incident_sheet.current(id)).held_count == held.size
  expect team.ines.send(Server.incident_releases.held_lots(id)).map(it => it.summary.code) == held
  outcome = team.ines.send(Server.incident_releases.release(id, readings, ""))
  expect outcome.released == released
  expect outcome.stayed.map(it => it.code) == held.filter(code => not released.has(code))
}

type Steps = List<Action> where 10 <= it.size <= 20

test "each lot's warm time, entries and standing are what a plain model says" (
  first: ModelLeg,
  steps: Steps,
) with scenarios {
  set_time_limit(5m)
  play(() => {
    team = depot.without_lots(40)
    var model = Model {}
    for action in [Action.move(0, first)] + steps {
      was = copy model
      model.play(team, action)
      model.follow(was)
      model.compare(team)

      // Ines releases whatever she can after each step, so that every change meets a release.
      model.release_each(team)
    }
  })
}

// What Ines does after a step.
type Response = nothing | release_each | release_again(Pick) | reject(Pick)
type Rounds = List<(Action, Response)> where 10 <= it.size <= 20

test "Release again lists and releases the lots that a plain model says" (
  legs: [ModelLeg; 3],
  rounds: Rounds,
) with scenarios {
  set_time_limit(5m)
  play(() => {
    team = depot.without_lots(40)
    var model = Model {}
    for leg in legs { model.move(team, 2, leg) }
    model.release_each(team)
    for (action, response) in rounds {
      was = copy model
      model.play(team, action)
      model.follow(was)
      match response {
        :release_each => model.release_each(team)
        :release_again(pick) if not model.incidents.is_empty() =>
          model.release_again(team, copy model.incidents[pick % model.incidents.size].id)
        :reject(pick) if model.lots[pick].standing is not :rejected => {
          edit lot = model.lots[pick]
          team.ines.send(
            Server.decisions.reject(having_read(lot.entry_count, code: "L-{pick}"), "No")
          )
          (lot.standing, lot.entry_count) = (:rejected, lot.entry_count + 1)
        }
        else => {}
      }

      model.compare(team)
    }

    for incident in copy model.incidents { model.release_again(team, incident.id) }
    model.compare(team)
  })
}

// Among those steps, it's rare for an incident to hold a lot that's fit to ship. Here every run
// begins with that, and a few things then happen before she signs.
type Interlude = List<Action> where 1 <= it.size <= 4

test "whatever follows an incident, Release again releases just the lots that a plain model says" (
  carriers: [Carrier; 3],
  interlude: Interlude,
) with scenarios {
  set_time_limit(5m)
  play(() => {
    team = depot.without_lots(40)
    var model = Model {}
    for carrier in carriers {
      model.move(team, 2, ModelLeg { at: :room, since: 0, carrier })
    }

    model.release_each(team)
    trip = Action.report(:omar, :room, Warming { from: 1, last: 2, is_door: false })
    for action in [trip] + interlude {
      was = copy model
      model.play(team, action)
      model.follow(was)
    }

    model.release_again(team, copy model.incidents[0].id)
    model.compare(team)
  })
}
