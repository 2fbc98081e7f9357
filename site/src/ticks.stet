// Whom a teller has ticked, and under which words, until that's recorded.
import json { Json }
import router
import storage
import ../../src/briefings { Wording }

// `said` has each wording that the teller may have read out to them.
data Ticks { ids: List<Text> = [], said: List<Wording> = [] }

Ticks is Json

// Stet would put a form's boxes back by itself, but not one whose name or crew had changed, and not
// with the words. So the ticks are kept here, by id, for just this account and this tab.
pub helper kept_ticks(briefing_id: Text, already_told: [Text], wording: Wording) {
  live kept = storage.slot("ticks {briefing_id}", Ticks {}, area: :session)
  pub live ids = @kept.value.ids
  pub live said = @kept.value.said

  // Words are read out before anyone is ticked, so a tick is also under those that showed earlier.
  var shown = List<Wording>()

  task note_words {
    restart on wording

    if not @shown.has(wording) { @shown.push(wording) }
  }

  // A link begins a new talk, where a reload or Back goes on with the last one.
  task begin {
    if router.arrival is :pushed and not @ids.is_empty() { clear() }
  }

  // These people have no box to clear, and mustn't be ticked again if that telling is canceled.
  task drop_told {
    run while @ids.any(id => already_told.has(id))

    keep(@ids.filter(id => not already_told.has(id)), @said)
  }

  fn keep(ticked: [Text], under: [Wording]) {
    @kept.set(if ticked.is_empty() { Ticks {} } else { Ticks { ids: ticked, said: under } })
  }

  pub fn set(id: Text, is_ticked: Bool) {
    others = @ids.filter(it => it != id)
    if is_ticked {
      keep(others + [id], @said + @shown.filter(it => not @said.has(it)))
    } else {
      keep(others, @said)
    }
  }

  pub fn clear() { keep([], []) }

  // The teller has been told that these are the words now.
  pub fn go_on_with(current: Wording) {
    @shown = [current]
    keep(@ids, [current])
  }
}
