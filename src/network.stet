// Who told whom, for the drawing.
import server/backend { User }
import ../share/steps { Standing }
import ./coverage { Coverage }
import ./state { State }
import ./tellings { Entry }

// `teller_id` is who they hang from in the drawing, which is their teller who is nearest the
// manager. A carrier works here and takes part, though they neither wrote it nor have to hear it.
pub data Node {
  key id: Text,
  name: Text,
  crew: Text,
  has_left: Bool,
  is_carrier: Bool,
  standing: Standing,
  teller_id: Text?,
}

// `nodes` are in order of name, and `history` has every telling, oldest first.
pub data Network { nodes: List<Node>, history: List<Entry> }

export query of_briefing(user: User, db: State, id: Text) -> Network {
  claim if succeeds {
    every node in result.nodes { node.standing == db.standing(id, node.id) }
  }

  cover = Coverage(db, user, id)
  history = tellings.history(db, user, id)
  tellers = Set.of(history.filter(it => it.status is not :canceled).map(it => it.teller_id))

  // Someone who isn't counted is drawn if they're in a telling that stands. If they've left, they
  // have to be its teller, so that a chain may run through them.
  people = cover.everyone(db).filter(person => {
    person.is_counted
      or person.standing is :covered(0)
      or tellers.has(person.id)
      or (not person.has_left and person.standing is not :untold)
  })

  nodes = people.map(person => Node {
    id: person.id,
    name: person.name,
    crew: person.crew,
    has_left: person.has_left,
    is_carrier: not (person.is_counted or person.has_left or person.standing is :covered(0)),
    standing: person.standing,
    teller_id: cover.nearest_teller(person.id),
  })

  Network { nodes, history }
}
