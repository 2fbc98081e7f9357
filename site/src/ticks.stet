// Whom a teller has ticked, and under which words, until that's recorded. A press is stopped unless
// every wording that the ticks were made under is the one that's saved.
import calls { Seen }
import json { Json }
import router
import storage
import ../../src/briefings { Wording }
import ../../src/tellings

// `ticked_under` has each wording that the teller may have read out to these people.
data Ticks { ids: List<Text> = [], ticked_under: List<Wording> = [] }

Ticks is Json { ticked_under as "said" }

// Stet would put a form's boxes back by itself, but not one whose name or crew had changed, and not
// with the words. So the ticks are kept here, by id, for just this account and this tab.
pub helper kept_ticks(briefing_id: Text, already_told: [Text], wording: Wording) {
  live kept = storage.slot("ticks {briefing_id}", Ticks {}, area: :session)
  pub live ids = @kept.value.ids
  live ticked_under = @kept.value.ticked_under

  // Words are read out before anyone is ticked, so a tick is also under those that showed earlier.
  var on_screen_so_far = List<Wording>()

  task note_words {
    restart on wording

    if not @on_screen_so_far.has(wording) { @on_screen_so_far.push(wording) }
  }

  // A link begins a new talk, where a reload or Back goes on with the last one.
  task begin {
    if router.arrival is :pushed and not @ids.is_empty() { clear() }
  }

  // These people have no box to clear, and mustn't be ticked again if that telling is canceled.
  task drop_told {
    run while @ids.any(id => already_told.has(id))

    keep(@ids.filter(id => not already_told.has(id)), @ticked_under)
  }

  fn keep(ticked: [Text], under: [Wording]) {
    @kept.set(if ticked.is_empty() { Ticks {} } else { Ticks { ids: ticked, ticked_under: under } })
  }

  pub fn set(id: Text, is_ticked: Bool) {
    others = @ids.filter(it => it != id)
    if is_ticked {
      keep(others + [id], @ticked_under + @on_screen_so_far.filter(it => not @ticked_under.has(it)))
    } else {
      keep(others, @ticked_under)
    }
  }

  pub fn clear() { keep([], []) }

  // Records those who are ticked and still `offered`. Someone who has left has no box to clear.
  //
  // The server compares the words, since a correction may not have reached this screen. Every press
  // thus awaits a mutation, which is also what makes the page count a double press as one.
  pub fn record(offered: Set<Text>, latest_words: fn() -> Wording) {
    listeners = Set.of(@ids.filter(id => offered.has(id)))
    said: List<Wording> = if @ticked_under.is_empty() { [latest_words()] } else { @ticked_under }

    // allow(unchecked-edit): These are the words that the ticks were made under.
    await Server.tellings.record(briefing_id, Seen.of(said[0]), listeners, said[1..]) catch e {
      if e.code != "changed_elsewhere" { fail e }

      // The next press is for the words that came with this refusal. `wording` doesn't have those
      // until they've been drawn.
      @on_screen_so_far = [latest_words()]
      keep(@ids, [latest_words()])
      fail calls.invalid("The words have changed, so nothing was recorded. Read them out again.")
    }

    clear()
  }
}
