// Who told whom, for the drawing.
import server/backend { User }
import ./coverage { Colleague, Coverage }
import ./state { State }
import ./tellings { Entry }

// `teller_id` is who they hang from in the drawing, which is their teller who is nearest the
// manager.
pub data Node { person: Colleague, teller_id: Text? }

// `nodes` are in order of name, and `history` has every telling, oldest first.
pub data Network { nodes: List<Node>, history: List<Entry> }

export query of_briefing(user: User, db: State, id: Text) -> Network {
  claim if succeeds {
    every node in result.nodes { node.person.is_right(db, id) }
  }

  cover = Coverage(db, user, id)
  history = tellings.history(db, user, id)
  tellers = Set.of(history.filter(it => it.status is not :canceled).map(it => it.teller_id))

  // Someone who isn't counted is drawn if they're in a telling that stands. If they've left, they
  // have to be its teller, so that a chain may run through them.
  people = cover.everyone(db).filter(person => {
    person.is_counted
      or person.standing is :covered(0)
      or tellers.has(person.id)
      or (not person.has_left and person.standing is not :untold)
  })

  nodes = people.map(person => Node { person, teller_id: cover.nearest_teller(person.id) })
  Network { nodes, history }
}
