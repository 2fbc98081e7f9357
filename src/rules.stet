// The rules run after every change, whatever made it. If one is broken, nothing is saved. Each is
// also proved for every mutation, and state.tests breaks each on purpose.
part of state

pub State is saved_state.Stored {
  keeps_members = true
  keeps_jobs = true
  staff_role = Role.manager.rank()  // So an export that takes `Staff` is for safety managers.

  fn rules(before: State, after: State, edit tx: saved_state.Tx) {
    State { names, briefings } = after
    is_manager = tx.role >= Role.manager.rank()

    only_own_name = names.all_changes(before.names, (id, _, _) => id == tx.user_id)
    tx.guard_rule("only a manager can set someone else's name", only_own_name or is_manager)

    by_manager = briefings.all_changes(before.briefings, (_, _, _) => is_manager)
    kept_by_manager = tx.keeps_rule("only a manager can write or change a briefing", by_manager)
    proved require kept_by_manager

    same_author = briefings.all_changes(before.briefings, (_, was, now) => {
      now?.author_id == (was?.author_id else tx.user_id)
    })

    kept_same_author = tx.keeps_rule("a briefing stays, in its writer's name", same_author)
    proved require kept_same_author
  }
}
