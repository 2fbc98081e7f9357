// Answers as they're read, on the Questions tab, beside a teller's words and on a crew's page.
import ../../src/access { SharedAnswer }
import ../../src/crew_answers { CrewAnswers }
import ../../src/questions { Answer }

pub view SharingTag(answer: Answer) {
  <span class="badge">
    if answer.is_shared { "Shared with everyone, without a name" } else { "Private" }
  </span>
}

pub view SharedAnswers(answers: [SharedAnswer]) {
  <dl class="shared-answers">
    for i, shared in answers key i {
      <div><dt class="question">{shared.question}</dt><dd class="answer">{shared.answer}</dd></div>
    }
  </dl>
}

// What a crew's page shows under each briefing.
pub view CrewAnswerList(briefing_id: Text, answers: CrewAnswers) {
  if answers.listed.is_empty() { return }

  <div class="stack questions">
    <h3>"Questions and answers"</h3>
    <dl class="shared-answers">
      for i, answered in answers.listed key i {
        <div>
          <dt class="question">
            if answered.is_from_crew { <span class="badge mark">"From this crew"</span> }
            if answered.is_private {
              <span class="badge warning mark">"Private: don't read out"</span>
            }
            <span>{answered.question}</span>
          </dt>
          <dd class="answer">{answered.answer}</dd>
        </div>
      }
    </dl>
    if answers.more > 0 {
      <a class="more" href="/briefings/{briefing_id}?tab=questions#details">
        "and {answers.more} more"
      </a>
    }
  </div>
}
