// The lemmas that take a Coverage's standings and tallies back to the saved rows.
part of coverage

pub proof fn standing_is_right(cover: Coverage, db: State, person_id: Str) {
  require cover.is_of(db)
  claim cover.standing(person_id) == db.standing(cover.briefing_id, person_id)
}

pub proof fn tally_is_right(
  db: State,
  briefing_id: Str,
  listed: [Colleague],
  is_wanted: fn(Text, state.Person) -> Bool,
) {
  require lists_just(db, briefing_id, listed, is_wanted)
  claim if tally(listed) returns counted { counts_just(db, briefing_id, counted, is_wanted) }

  size_is_headcount(
    db,
    briefing_id,
    listed.filter(it => it.standing is :covered(1..=3)),
    (id, person) => is_wanted(id, person) and db.distance(briefing_id, id) is some(1..=3),
  )
  size_is_headcount(
    db,
    briefing_id,
    listed.filter(it => it.standing is not :covered(_)),
    (id, person) => is_wanted(id, person) and not db.has_chain(briefing_id, id, 3),
  )
}

// Neither the list nor the table has anyone twice, and each has everyone in the other.
proof fn size_is_headcount(
  db: State,
  briefing_id: Str,
  listed: [Colleague],
  is_wanted: fn(Text, state.Person) -> Bool,
) {
  require lists_just(db, briefing_id, listed, is_wanted)
  claim listed.size == db.headcount(is_wanted)

  spec rows = db.people.entries().filter(((id, person)) => is_wanted(id, person))
  pigeonhole(listed, it => it.id, rows.map(row => row.0))
  pigeonhole(rows, row => row.0, listed.map(it => it.id))
}
