// Whom a teller has ticked, until that's recorded.
import json { Json }
import router
import storage

data Ticks { ids: List<Text> = [] }

Ticks is Json

// Stet would put a form's boxes back by itself, but not one whose name or crew had changed. So the
// ticks are kept here, by id, for just this account and this tab.
pub helper kept_ticks(briefing_id: Text, already_told: [Text]) {
  live kept = storage.slot("ticks {briefing_id}", Ticks {}, area: :session)
  pub live ids = @kept.value.ids

  // A link begins a new talk, where a reload or Back goes on with the last one.
  task begin {
    if router.arrival is :pushed and not @ids.is_empty() { clear() }
  }

  // These people have no box to clear, and mustn't be ticked again if that telling is canceled.
  task drop_told {
    run while @ids.any(id => already_told.has(id))

    keep(@ids.filter(id => not already_told.has(id)))
  }

  fn keep(ticked: [Text]) { @kept.set(Ticks { ids: ticked }) }

  pub fn set(id: Text, is_ticked: Bool) {
    others = @ids.filter(it => it != id)
    keep(if is_ticked { others + [id] } else { others })
  }

  pub fn clear() { keep([]) }
}
