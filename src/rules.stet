// The rules run after every change, whatever made it. If one is broken, nothing is saved. Each is
// also proved for every mutation, and state.tests breaks each on purpose.
part of state

pub State is saved_state.Stored {
  keeps_members = true
  keeps_jobs = true
  staff_role = Role.manager.rank()  // So an export that takes `Staff` is for safety managers.

  fn rules(before: State, after: State, edit tx: saved_state.Tx) {
    State { crews, people, briefings } = after
    is_manager = tx.role >= Role.manager.rank()

    roster_by_manager = crews.all_changes(before.crews, (_, _, _) => is_manager)
      and people.all_changes(before.people, (_, _, now) => is_manager and now is not none)
    kept_roster = tx.keeps_rule("only a manager changes people and crews", roster_by_manager)
    proved require kept_roster

    by_manager = briefings.all_changes(before.briefings, (_, _, _) => is_manager)
    kept_by_manager = tx.keeps_rule("only a manager can write or change a briefing", by_manager)
    proved require kept_by_manager

    same_author = briefings.all_changes(before.briefings, (_, was, now) => {
      now?.author_id == (was?.author_id else tx.user_id)
    })

    kept_same_author = tx.keeps_rule("a briefing stays, in its writer's name", same_author)
    proved require kept_same_author
  }

  fn invariants(before: State, after: State, edit checks: saved_state.Checks) {
    State { crews, people, .. } = after

    crew_exists = people.all_new_values(
      before.people,
      person => person.crew_id,
      crew_id => { crews.has(crew_id else return true) },
    )
    is_empty_if_gone =
      crews.all_changes(before.crews, (id, _, _) => crews.has(id) or after.crew_size(id) == 0)
    kept_crews = checks.keeps_rule("a person's crew exists", crew_exists and is_empty_if_gone)
    proved require kept_crews
  }
}
