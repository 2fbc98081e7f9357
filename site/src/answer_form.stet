// A manager's answer to a question, and the choice that they make if another saves one first.
import calls { Edit }
import editing { Draft }
import ../../src/questions { Answer, Asked }
import ./answers { SharingTag }

// `on.begin` keeps the form open if another manager answers first, so that the two can be compared.
pub view AnswerForm(briefing_id: Text, asked: Asked, on.begin, on.close) {
  // The draft doesn't follow the saved answer, as other forms' do. That would merge two managers'
  // changes part by part, and could share one's words by the other's choice.
  var started_from = asked.answer
  var draft = Draft<Answer>.blank().preset((edit new) => {
    if @started_from is some(answer) { new.set(answer) }
  })

  // A save is refused unless it replaces `to_replace`, and the manager is then asked about `rival`.
  // Either choice moves `to_replace` on to the rival. `started_from` has to stay behind, since an
  // untouched draft follows its preset, and "Keep mine" would then take theirs.
  var to_replace = asked.answer
  var rival: Answer? = none

  fn send(answer: Answer) {
    _ = await Server.questions.answer(
      briefing_id,
      asked.id,
      Edit.of(@to_replace, some(answer)),
    ) catch e {
      if e.code != "changed_elsewhere" { fail e }

      // The page may not have had the change yet.
      latest = await Server.questions.list(briefing_id)
      @rival = latest.asked.first_where(it => it.id == asked.id)?.answer
      return
    }

    await on.close()
  }

  fn settle(theirs: Answer, takes_theirs: Bool) {
    (@to_replace, @rival) = (some(theirs), none)
    if takes_theirs { @draft.set(theirs) }
  }

  <form edits={edit @draft} key={asked.id} on.input={on.begin()} on.submit={await send(form)}>
    <div>
      <textarea
        aria-label="Answer {asked.asker}"
        placeholder="Your answer"
        value={edit @draft.text}
        required
      ></textarea>
    </div>
    <label>
      <input type="checkbox" checked={edit @draft.is_shared}/>
      "Share the question and its answer with everyone, without {asked.asker}'s name"
    </label>
    if @rival is some(theirs) {
      <RivalAnswer answer={theirs} on.choose={settle(theirs, value)}/>
    }
    <div class="row">
      <button class="primary" aria-label="Send the answer to {asked.asker}">
        "Send the answer"
      </button>
      if asked.answer is not none {
        <button type="button" on.click={on.close()}>"Cancel"</button>
      }
    </div>
  </form>
}

// `on.choose` says whether the manager takes this answer in place of their own.
view RivalAnswer(answer: Answer, on.choose: Bool) {
  <div class="alert warning" role="alert">
    <div class="stack">
      <p>"That wasn't saved, because the answer changed to this while you were editing."</p>
      <p class="answer">{answer.text}</p>
      <div class="row"><SharingTag answer={answer}/></div>
      <div class="row">
        <button type="button" on.click={on.choose(false)}>"Keep mine"</button>
        <button type="button" on.click={on.choose(true)}>"Use theirs"</button>
      </div>
    </div>
  </div>
}
