// The people in a chain, beginning with the manager.

pub view Chain(names: [Text]) {
  if names.size > 1 {
    <ol class="chain" aria-label="Shortest chain">
      for i, name in names key i { <li>{name}</li> }
    </ol>
  }
}
