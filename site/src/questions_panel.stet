// A briefing's Questions tab.
import widgets/relative_time { RelativeTime }
import ../../src/questions { Asked, Questions }
import ./answer_form { AnswerForm }
import ./answers { SharedAnswers, SharingTag }
import ./ask_form { AskForm }

pub view QuestionsPanel(briefing_id: Text, shown: Questions, is_manager: Bool) {
  <div class="stack questions">
    if shown.asked.is_empty() and shown.shared.is_empty() {
      <p class="empty">
        if is_manager {
          "Nobody has asked anything yet."
        } else {
          "No answers have been shared yet."
        }
      </p>
    }
    for asked in shown.asked {
      <AskedCard briefing_id={briefing_id} asked={asked} may_answer={is_manager}/>
    }
    if not shown.shared.is_empty() {
      <div class="card"><SharedAnswers answers={shown.shared}/></div>
    }
    if shown.may_ask {
      <div class="card"><AskForm briefing_id={briefing_id} on.sent={}/></div>
    }
  </div>
}

view AskedCard(briefing_id: Text, asked: Asked, may_answer: Bool) {
  var is_editing = false

  <article class="card stack asked">
    <div>
      <p class="question">{asked.text}</p>
      <small class="muted">
        "{asked.asker} · " <RelativeTime at={asked.asked_at} is_past={true}/>
      </small>
    </div>
    if may_answer and (@is_editing or asked.answer is none) {
      <AnswerForm
        briefing_id={briefing_id}
        asked={asked}
        on.begin={@is_editing = true}
        on.close={@is_editing = false}
      />
    } else if asked.answer is some(answer) {
      <p class="answer">{answer.text}</p>
      <div class="row">
        <SharingTag answer={answer}/>
        if may_answer {
          <button class="ghost small" on.click={@is_editing = true}>"Edit the answer"</button>
        }
      </div>
    } else {
      <p class="status warning">"Waiting for the safety manager"</p>
    }
  </article>
}
