// The drawing of who told whom. A phone is too narrow for it, and gets the same tree as an outline.
import extra/tree_view
import extra/zoomable { Zoomable }
import ../../src/network { Network }
import ./caption { Caption, CaptionTags }
import ./map_layout { Layout, Line, Place, beyond_limit, box_height, box_width, column_x }
import ./person_dialog { PersonDialog }
import ./standing { tone_of }

pub view ChainMap(told: Network) {
  live layout = Layout(told)
  var opened_id: Text? = none

  <div class="stack">
    <div class="wide-only"><Drawing layout={@layout} on.open={@opened_id = value}/></div>
    <div class="narrow-only"><Outline layout={@layout} on.open={@opened_id = value}/></div>
    if not @layout.untold.is_empty() {
      <div class="untold">
        <h3>"Not told yet"</h3>
        for person in @layout.untold {
          <span class="tag tone-untold">{person.name} <small>" {person.crew}"</small></span>
        }
      </div>
    }
  </div>
  if told.nodes.first_where(node => @opened_id == node.person.id)?.person is some(person) {
    <PersonDialog
      person={person}
      chain={@layout.chain_to(person.id)}
      history={told.history}
      on.close={@opened_id = none}
    />
  }
}

view Drawing(layout: Layout, on.open: Text) {
  var pointed_id = ""
  live lit = layout.chain_to(@pointed_id).map(person => person.id)
  live limit_x = column_x(beyond_limit) - 18

  <Zoomable label="Who told whom" most={3.0}>
    <svg class="map" viewBox="0 0 {layout.width()} {layout.height()}">
      for column in 0..=layout.last_column() {
        <text class="heading" x={column_x(column)} y="26">{heading(column)}</text>
      }
      if layout.last_column() == beyond_limit {
        <path class="limit" d="M{@limit_x} 8 V{layout.height()}"/>
      }
      for line in layout.lines {
        <Arrow line={line} is_lit={is_lit(line, @pointed_id, @lit)}/>
      }
      for place in layout.places {
        <PersonBox
          place={place}
          class.lit={@lit.has(place.id)}
          on.pointerenter={@pointed_id = place.id}
          on.pointerleave={@pointed_id = ""}
          on.click={on.open(place.id)}
          on.keydown.enter.prevent={on.open(place.id)}
        />
      }
    </svg>
  </Zoomable>
  <ul class="map-key">
    <li><svg viewBox="0 0 32 8"><path class="arrow branch" d="M0 4 H32"/></svg>"Shortest chain"</li>
    <li><svg viewBox="0 0 32 8"><path class="arrow" d="M0 4 H32"/></svg>"Also told"</li>
    <li>
      <svg viewBox="0 0 32 8"><path class="arrow waiting" d="M0 4 H32"/></svg>"Yet to confirm"
    </li>
    <li class="end">"Choose someone to see their tellings."</li>
  </ul>
}

table heading(column: Int) -> Str {
  0    => "Manager"
  1    => "Step 1"
  2    => "Step 2"
  3    => "Step 3"
  else => "No chain within 3 steps"
}

fn is_lit(line: Line, pointed_id: Str, chain: [Text]) -> Bool {
  line.entry.listener_id == pointed_id or (line.is_branch and chain.has(line.entry.listener_id))
}

view Arrow(line: Line, is_lit: Bool) {
  <path
    class="arrow"
    class.branch={line.is_branch}
    class.waiting={line.entry.status is :waiting}
    class.lit={is_lit}
    d={line.path}
    role="img"
    aria-label="{line.entry.teller} told {line.entry.listener}"
  />
}

view PersonBox(place: Place, ...g) {
  live caption = Caption(place.person)

  <g
    class="person-box {tone_of(@caption.standing)}"
    class.uncovered={not @caption.standing.is_covered()}
    transform="translate({place.x()} {place.y()})"
    role="button"
    tabindex="0"
    aria-label={@caption.spoken()}
    ...
  >
    <rect class="face" width={box_width} height={box_height} rx="5"/>
    <rect class="edge" width="6" height={box_height} rx="2"/>
    <text class="name" x="15" y="19">{shortened(@caption.name, 19)}</text>
    <text class="note" x="15" y="35">{shortened(@caption.note(), 26)}</text>
  </g>
}

// Text in an SVG doesn't wrap, or end in "…" by itself.
fn shortened(text: Str, most: Size) -> Text {
  if text.char_count() <= most { return text }
  var start = ""
  for character in text.chars {
    if start.char_count() + 1 < most { start.push_char(character) }
  }

  "{start}…"
}

view Outline(layout: Layout, on.open: Text) {
  <tree_view.Tree
    class="outline"
    items={items_under(layout.places, none)}
    label="Who told whom"
    selects_branches={true}
    on.select={on.open(value)}
  >
    view text(row) {
      place = layout.places.first_where(it => it.id == row.id) else return
      caption = Caption(place.person)
      <span class="outline-row">
        <span class="outline-name">{caption.name}</span>
        <CaptionTags caption={caption}/>
        if caption.crew is some(crew) { <small class="muted">{crew}</small> }
      </span>
    }
  </tree_view.Tree>
}

fn items_under(places: [Place], teller_id: Text?) -> List<tree_view.Item> {
  places.filter(place => place.teller_id == teller_id).map(place => tree_view.Item {
    id: place.id,
    label: place.person.name,
    children: items_under(places, place.id),
    starts_open: true,
  })
}
