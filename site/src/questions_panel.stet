// A briefing's questions: asking one, answering one, and the answers that are shared with everyone.
import calls { Edit }
import editing { Draft }
import icons { Icon }
import widgets/dialog
import widgets/relative_time { RelativeTime }
import widgets/toasts
import ../../src/access { SharedAnswer }
import ../../src/crew_answers { CrewAnswers }
import ../../src/questions { Answer, Asked, Questions }

pub view QuestionsPanel(briefing_id: Text, shown: Questions, is_manager: Bool) {
  <div class="stack questions">
    if shown.asked.is_empty() and shown.shared.is_empty() {
      <p class="empty">
        if is_manager {
          "Nobody has asked anything yet."
        } else {
          "No answers have been shared yet."
        }
      </p>
    }
    for asked in shown.asked {
      <AskedCard briefing_id={briefing_id} asked={asked} may_answer={is_manager}/>
    }
    if not shown.shared.is_empty() {
      <div class="card"><SharedAnswers answers={shown.shared}/></div>
    }
    if shown.may_ask {
      <div class="card"><AskForm briefing_id={briefing_id} on.sent={}/></div>
    }
  </div>
}

pub view SharedAnswers(answers: [SharedAnswer]) {
  <dl class="shared-answers">
    for i, shared in answers key i {
      <div><dt class="question">{shared.question}</dt><dd class="answer">{shared.answer}</dd></div>
    }
  </dl>
}

// What a crew's page shows under each briefing.
pub view CrewAnswerList(briefing_id: Text, answers: CrewAnswers) {
  if answers.listed.is_empty() { return }

  <div class="stack questions">
    <h3>"Questions and answers"</h3>
    <dl class="shared-answers">
      for i, answered in answers.listed key i {
        <div>
          <dt class="question">
            if answered.is_from_crew { <span class="badge mark">"From this crew"</span> }
            if answered.is_private {
              <span class="badge warning mark">"Private: don't read out"</span>
            }
            <span>{answered.question}</span>
          </dt>
          <dd class="answer">{answered.answer}</dd>
        </div>
      }
    </dl>
    if answers.more > 0 {
      <a class="more" href="/briefings/{briefing_id}?tab=questions#details">
        "and {answers.more} more"
      </a>
    }
  </div>
}

view AskedCard(briefing_id: Text, asked: Asked, may_answer: Bool) {
  var is_editing = false

  <article class="card stack asked">
    <div>
      <p class="question">{asked.text}</p>
      <small class="muted">
        "{asked.asker} · " <RelativeTime at={asked.asked_at} is_past={true}/>
      </small>
    </div>
    if may_answer and (@is_editing or asked.answer is none) {
      <AnswerForm
        briefing_id={briefing_id}
        asked={asked}
        on.begin={@is_editing = true}
        on.close={@is_editing = false}
      />
    } else if asked.answer is some(answer) {
      <p class="answer">{answer.text}</p>
      <div class="row">
        <SharingTag answer={answer}/>
        if may_answer {
          <button class="ghost small" on.click={@is_editing = true}>"Edit the answer"</button>
        }
      </div>
    } else {
      <p class="status warning">"Waiting for the safety manager"</p>
    }
  </article>
}

view SharingTag(answer: Answer) {
  <span class="badge">
    if answer.is_shared { "Shared with everyone, without a name" } else { "Private" }
  </span>
}

// `on.begin` keeps the form open if another manager answers first, so that the two can be compared.
view AnswerForm(briefing_id: Text, asked: Asked, on.begin, on.close) {
  // The draft doesn't follow the saved answer, as other forms' do. That would merge two managers'
  // changes part by part, and could share one's words by the other's choice.
  var original = asked.answer
  var draft = Draft<Answer>.blank().preset((edit new) => {
    if @original is some(answer) { new.set(answer) }
  })

  // A save is refused unless it replaces `known`. The manager is then asked about `rival`.
  var known = asked.answer
  var rival: Answer? = none

  fn send(answer: Answer) {
    _ = await Server.questions.answer(
      briefing_id,
      asked.id,
      Edit.of(@known, some(answer)),
    ) catch e {
      if e.code != "changed_elsewhere" { fail e }

      // The page may not have had the change yet.
      latest = await Server.questions.list(briefing_id)
      @rival = latest.asked.first_where(it => it.id == asked.id)?.answer
      return
    }

    await on.close()
  }

  fn settle(theirs: Answer, takes_theirs: Bool) {
    (@known, @rival) = (some(theirs), none)
    if takes_theirs { @draft.set(theirs) }
  }

  <form edits={edit @draft} key={asked.id} on.input={on.begin()} on.submit={await send(form)}>
    <div>
      <textarea
        aria-label="Answer {asked.asker}"
        placeholder="Your answer"
        value={edit @draft.text}
        required
      ></textarea>
    </div>
    <label>
      <input type="checkbox" checked={edit @draft.is_shared}/>
      "Share the question and its answer with everyone, without {asked.asker}'s name"
    </label>
    if @rival is some(theirs) {
      <RivalAnswer answer={theirs} on.choose={settle(theirs, value)}/>
    }
    <div class="row">
      <button class="primary" aria-label="Send the answer to {asked.asker}">
        "Send the answer"
      </button>
      if asked.answer is not none {
        <button type="button" on.click={on.close()}>"Cancel"</button>
      }
    </div>
  </form>
}

// `on.choose` says whether the manager takes this answer in place of their own.
view RivalAnswer(answer: Answer, on.choose: Bool) {
  <div class="alert warning" role="alert">
    <div class="stack">
      <p>"That wasn't saved, because the answer changed to this while you were editing."</p>
      <p class="answer">{answer.text}</p>
      <div class="row"><SharingTag answer={answer}/></div>
      <div class="row">
        <button type="button" on.click={on.choose(false)}>"Keep mine"</button>
        <button type="button" on.click={on.choose(true)}>"Use theirs"</button>
      </div>
    </div>
  </div>
}

view AskForm(briefing_id: Text, on.sent) {
  <form
    on.submit={
      await Server.questions.ask(briefing_id, form)
      form.reset()
      toasts.show("Your question has gone to the safety manager.", kind: :success)
      await on.sent()
    }
  >
    <div><label>"Your question" <textarea name="text" rows="3" required></textarea></label></div>
    <small class="muted">
      "Only safety managers see who asked. They may share your question and its answer, without your name."
    </small>
    <div class="row"><button class="primary">"Send the question"</button></div>
  </form>
}

pub view AskButton(briefing_id: Text) {
  var is_asking = false

  <button class="link ask" on.click={@is_asking = true}>
    <Icon name={icons.message_circle}/>
    "Ask a question"
  </button>
  if @is_asking {
    <dialog.Dialog aria-label="New question" on.close={@is_asking = false}>
      <div class="stack">
        <div class="row">
          <h2>"Ask the safety manager"</h2>
          <button class="ghost end" on.click={@is_asking = false}>"Close"</button>
        </div>
        <AskForm briefing_id={briefing_id} on.sent={@is_asking = false}/>
      </div>
    </dialog.Dialog>
  }
}
