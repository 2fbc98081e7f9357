// Where each person and telling goes in the drawing. A column is a step, and one more column has
// those who are beyond the limit. Each person hangs from their nearest teller, like a tree.
import ../../share/steps { max_steps }
import ../../src/coverage { Colleague }
import ../../src/network { Network, Node }
import ../../src/tellings { Entry }

pub const beyond_limit = max_steps + 1

pub const box_width = 176
pub const box_height = 44
const column_width = 228
const row_height = 54
const heading_height = 44

pub data Place { key id: Text, person: Colleague, teller_id: Text?, column: Int, row: Int }

pub fn column_x(column: Int) -> Int { 4 + column * column_width }
pub fn Place.x(self) -> Int { column_x(@column) }
pub fn Place.y(self) -> Int { heading_height + @row * row_height }

// A `branch` is the telling that its listener hangs from. `path` ends in an arrowhead.
pub data Line { key id: Text, entry: Entry, is_branch: Bool, path: Text }

// `untold` has the people who aren't drawn, since no telling involves them.
pub data Layout { places: List<Place>, lines: List<Line>, untold: List<Colleague> }

pub fn Layout.new(network: Network) -> Layout {
  uncanceled = network.history.filter(entry => entry.status is not :canceled)
  tellers = Set.of(uncanceled.map(entry => entry.teller_id))
  people = network.nodes.map(node => node.person)
  untold = people.filter(person => person.standing is :untold and not tellers.has(person.id))
  roots = network.nodes.filter(node => node.teller_id is none and not untold.has(node.person))

  var places = List<Place>()
  for root in roots.sorted_by(node => not node.person.standing.is_covered()) {
    column = if root.person.standing.is_covered() { 0 } else { beyond_limit }
    add_branch(edit places, network.nodes, root, column, row_count(places))
  }

  by_id = Map.of(places, place => (place.id, place))
  lines = uncanceled.filter_map(entry => {
    line_for(entry, try by_id.get(entry.teller_id), try by_id.get(entry.listener_id))
  })

  // Where lines overlap, the confirmed one is drawn last, so that it shows.
  Layout { places, lines: lines.sorted_by(line => line.entry.status is :confirmed), untold }
}

// Someone's first listener shares their row, and each of the others begins a new one.
fn add_branch(edit places: List<Place>, nodes: [Node], node: Node, column: Int, row: Int) {
  Node { person, teller_id } = node
  places.push(Place { id: person.id, person, teller_id, column, row })
  listeners = nodes.filter(other => other.teller_id == person.id)
  in_order = listeners.sorted_by(it => (not it.person.standing.is_covered(), it.person.crew[..]))
  for i, listener in in_order {
    add_branch(
      edit places,
      nodes,
      listener,
      column + 1,
      if i == 0 { row } else { row_count(places) },
    )
  }
}

fn row_count(places: [Place]) -> Int { (places.last()?.row else -1) + 1 }

fn line_for(entry: Entry, from: Place, to: Place) -> Line {
  is_branch = to.teller_id == from.id
  path = if is_branch { elbow(from, to) } else { curve(from, to) }
  Line { id: entry.id, entry, is_branch, path }
}

fn elbow(from: Place, to: Place) -> Text {
  (start_x, start_y) = (from.x() + box_width, from.y() + box_height / 2)
  (end_x, end_y) = (to.x() - 2, to.y() + box_height / 2)
  "M{start_x} {start_y} H{start_x + 22} V{end_y} H{end_x} {arrowhead(1)}"
}

// A second telling can run in any direction. It's set off center, to keep clear of the branches.
fn curve(from: Place, to: Place) -> Text {
  leaves = if to.column >= from.column { 1 } else { -1 }
  arrives = if to.column > from.column { 1 } else { -1 }
  start_x = if leaves > 0 { from.x() + box_width } else { from.x() }
  end_x = if arrives > 0 { to.x() - 2 } else { to.x() + box_width + 2 }
  (start_y, end_y) = (from.y() + box_height - 9, to.y() + 9)
  bends = "{start_x + 44 * leaves} {start_y} {end_x - 44 * arrives} {end_y}"
  "M{start_x} {start_y} C{bends} {end_x} {end_y} {arrowhead(arrives)}"
}

// The direction is 1 for right, and -1 for left.
fn arrowhead(direction: Int) -> Text {
  "m{-5 * direction} -4 l{5 * direction} 4 l{-5 * direction} 4"
}

pub fn Layout.last_column(self) -> Int {
  if @places.any(place => place.column == beyond_limit) { beyond_limit } else { max_steps }
}

// The last column has room after it for curves.
pub fn Layout.width(self) -> Int { column_x(@last_column() + 1) - 12 }
pub fn Layout.height(self) -> Int { heading_height + row_count(@places) * row_height }

// This person, and everyone whom they hang from.
pub fn Layout.chain_to(self, id: Str) -> List<Colleague> {
  place = @places.first_where(it => it.id == id) else return []
  teller_id = place.teller_id else return [place.person]
  @chain_to(teller_id) + [place.person]
}
