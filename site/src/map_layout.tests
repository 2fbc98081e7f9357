import ../../share/steps { Standing }

fn node(id: Str, standing: Standing, teller_id: Text? = none) -> Node {
  person = Colleague {
    id,
    name: id,
    crew_id: none,
    crew: "",
    has_left: false,
    is_counted: true,
    standing,
  }

  Node { person, teller_id }
}

fn told(teller: Str, listener: Str) -> Entry {
  Entry {
    id: "{teller}>{listener}",
    teller_id: teller,
    teller,
    listener_id: listener,
    listener,
    former_name: none,
    status: :confirmed,
    recorded_at: Moment.epoch(),
    confirmed_at: Moment.epoch(),
    canceled_at: none,
    canceled_by: none,
    may_cancel: false,
  }
}

// The boxes are 176 by 44. Mo's corner is at 4,44, Ann's at 232,44 and Bo's at 232,98.
test "an arrow runs from its teller's box to its listener's" {
  nodes = [node("ann", :covered(1), "mo"), node("bo", :covered(1), "mo"), node("mo", :covered(0))]
  history = [told("mo", "ann"), told("mo", "bo"), told("ann", "bo")]
  paths = Layout(Network { nodes, history }).lines.map(line => Text(line.path.cut_text(" m").0))
  expect paths
    == ["M180 66 H202 V66 H230", "M180 66 H202 V120 H230", "M408 79 C452 79 454 107 410 107"]
}

test "each person is one column on from their teller, and no two share a place" {
  nodes = [
    node("al", :cut_off),
    node("ann", :covered(1), "mo"),
    node("bo", :covered(2), "ann"),
    node("cy", :waiting, "ann"),
    node("di", :covered(3), "bo"),
    node("ed", :cut_off, "di"),
    node("fay", :covered(1), "mo"),
    node("gus", :untold),
    node("mo", :covered(0)),
  ]

  layout = Layout(Network { nodes, history: [] })
  expect layout.places.map(it => "{it.id} {it.column},{it.row}").join(" ")
    == "mo 0,0 ann 1,0 bo 2,0 di 3,0 ed 4,0 cy 2,1 fay 1,2 al 4,3"
  expect layout.untold.map(it => it.id) == ["gus"]
  expect layout.chain_to("di").map(it => it.id) == ["mo", "ann", "bo", "di"]
}
