// Plays random tellings, confirmations and cancellations on the real server, and compares all that
// it says with a slow model that's written from the brief alone.
import random
import server/scenarios
import ./crew_cover
import ./firm { Firm }
import ./main { play }
import ./network
import ./tellings

const names: List<Text> = ["Ann", "Bo", "Cy", "Di", "Ed", "Fay", "Mo"]
const south: List<Text> = ["Cy", "Di", "Ed"]

// Says whether each telling that stands, by teller and listener, has been confirmed.
type Model { told: Map<(Text, Text), Bool> = Map() }

fn Model.link(self, teller: Str, listener: Str) -> Bool { @told.get((teller, listener)) == true }

fn Model.distance(self, name: Str) -> Int? {
  if name == "Mo" { return 0 }
  if @link("Mo", name) { return 1 }
  if names.any(a => @link("Mo", a) and @link(a, name)) { return 2 }
  if names.any(a => names.any(b => @link("Mo", a) and @link(a, b) and @link(b, name))) { return 3 }
  none
}

fn Model.may_tell(self, name: Str) -> Bool { @distance(name) is some(0..=2) }

// A pair who have no telling get one. One that's waiting is usually confirmed, and else canceled.
fn take_turn(firm: Firm, edit model: Model, teller: Str, listener: Str, is_mistake: Bool) {
  is_confirmed = model.told.get((teller, listener)) else {
    is_allowed = model.may_tell(teller) and listener != teller and listener != "Mo"
    expect (firm.record(teller, listener) fails _) != is_allowed
    if is_allowed { model.told[(teller, listener)] = false }
    return
  }

  id = firm.telling(teller, listener)
  if not is_confirmed and not is_mistake {
    firm.confirm(listener, id)
    model.told[(teller, listener)] = true
    return
  }

  were_covered = names.filter(name => model.distance(name) is not none)
  _ = model.told.swap_remove((teller, listener))
  expect firm.client(teller).send(Server.tellings.impact(id)).uncovered.map(it => it.name)
    == were_covered.filter(name => model.distance(name) is none)
  firm.cancel(teller, id)
}

fn expect_same(firm: Firm, model: Model) {
  nodes = firm.client("Ann").send(Server.network.of_briefing(firm.briefing)).nodes
  expect nodes.map(node => node.name) == names
  for node in nodes {
    expect node.standing.step().map(step => Int(step)) == model.distance(node.name)
  }

  crew = copy firm.client("Cy").send(Server.crew_cover.show(firm.south)).briefings[0]
  expect crew.gaps.map(gap => gap.person.name) == south.filter(name => model.distance(name) is none)
  expect crew.tellers.on_crew.map(it => it.name).sorted() == south.filter(it => model.may_tell(it))
  expect crew.tellers.elsewhere.map(it => it.name).sorted()
    == names.filter(it => model.may_tell(it) and not south.has(it))
}

test "the server agrees with a plain model" with scenarios {
  set_time_limit(120s)
  seed = each(0..12)
  play(() => {
    // Random tellings seldom make a long chain, so it begins with two.
    firm = Firm()
    var model = Model {}, dice = random.new(u64(seed))
    for chain in [["Mo", "Fay", "Ann", "Ed"], ["Mo", "Cy", "Di", "Bo"]] {
      for i in 0..3 {
        firm.tell("{chain[i]}>{chain[i + 1]}")
        model.told[(chain[i], chain[i + 1])] = true
      }
    }

    for _ in 0..40 {
      pair = (names[dice.below(names.size)], names[dice.below(names.size)])
      for _ in 0..=dice.below(2) {
        take_turn(firm, edit model, pair.0, pair.1, is_mistake: dice.below(4) == 0)
        expect_same(firm, model)
      }
    }
  })
}
