// The first screen: what's waiting to be confirmed, and how far each briefing has got.
import icons { Icon }
import locale
import ../../share/steps { Standing, can_pass_on }
import ../../src/account
import ../../src/board { Summary, Unanswered }
import ../../src/crew_cover
import ../../src/questions
import ./confirm_card { ConfirmCard }
import ./layout { Shell }
import ./due_badge { DueBadge }
import ./for_whom { ForWhom, is_excused, no_need_to_hear }
import ./standing { tone_of }
import ./tally { TallyBar, TallyFigure, TallyKey }

view BoardScreen() at "/" in Shell {
  live me = await Server.account.me()
  live shown = await Server.board.show()
  live crews = await Server.crew_cover.overview()
  live leading = @shown.briefings.filter(it => @me.is_manager or not it.is_for_other_crews)
  live for_others = @shown.briefings.filter(it => not @me.is_manager and it.is_for_other_crews)

  <title>"Briefings"</title>
  <header>
    <hgroup>
      <h1>"Briefings"</h1>
      <p>"Heard aloud, confirmed by the listener, and at most three steps from the manager."</p>
    </hgroup>
    if @me.is_manager {
      <a class="button primary" href="/write"><Icon name={icons.pen_line}/>"Write a briefing"</a>
    }
  </header>
  for pending in @shown.pending { <ConfirmCard pending={pending}/> }
  if @crews.first_where(crew => @me.crew_led == crew.id and crew.uncovered > 0) is some(crew) {
    <p class="alert warning crew-alert">
      <span>
        "{crew.uncovered.with_noun("person on your crew is", "people on your crew are")} still uncovered. "
        <a href="/crews/{crew.id}">"See who could tell them"</a>
      </span>
    </p>
  }
  if not @shown.unanswered.is_empty() { <UnansweredList briefings={@shown.unanswered}/> }
  if @shown.briefings.is_empty() {
    <div class="empty">
      <p>"There are no open briefings."</p>
      if @me.is_manager {
        <p>
          "If you're just starting, " <a href="/crews">"add your crews"</a> " and "
          <a href="/people">"invite their people"</a> ". Then write one."
        </p>
      }
    </div>
  }
  if not @leading.is_empty() {
    <BriefingCards summaries={@leading} is_manager={@me.is_manager}/>
  }
  if not @for_others.is_empty() {
    <section class="other-crews">
      <h2>"For other crews"</h2>
      <BriefingCards summaries={@for_others} is_manager={@me.is_manager}/>
    </section>
  }
}

view UnansweredList(briefings: [Unanswered]) {
  <div class="card stack unanswered">
    <h2>"Closed, with unanswered questions"</h2>
    <ul class="list">
      for briefing in briefings {
        <li>
          <div><b>{briefing.title}</b></div>
          <QuestionsLink briefing_id={briefing.id} text={to_answer(briefing.count)}/>
        </li>
      }
    </ul>
  </div>
}

view QuestionsLink(briefing_id: Text, text: Str) {
  <a class="news" href="/briefings/{briefing_id}?tab=questions#details">
    <Icon name={icons.message_circle}/>
    {text}
  </a>
}

view ClosedScreen(page: Size = 1) at "/closed" in Shell {
  live me = await Server.account.me()
  live shown = await Server.board.closed(page)

  <title>"Closed briefings"</title>
  <h1>"Closed briefings"</h1>
  if @shown.briefings.is_empty() {
    <p class="empty">"There are none here."</p>
  }
  <BriefingCards summaries={@shown.briefings} is_manager={@me.is_manager}/>
  <nav class="row" aria-label="Pages">
    if page > 1 { <a href="/closed?page={page - 1}">"Newer"</a> }
    if @shown.has_more { <a class="end" href="/closed?page={page + 1}">"Older"</a> }
  </nav>
}

view BriefingCards(summaries: [Summary], is_manager: Bool) {
  <ul class="briefing-cards">
    for summary in summaries {
      <BriefingCard summary={summary} is_manager={is_manager}/>
    }
  </ul>
}

view BriefingCard(summary: Summary, is_manager: Bool) {
  live tally = summary.tally

  <li class="card briefing-card">
    <div>
      <h2><a href="/briefings/{summary.id}">{summary.title}</a></h2>
      <p class="muted">"{summary.author} · {locale.moment_date(summary.written_at)}"</p>
      <ForWhom crews={summary.crews}/>
    </div>
    <div class="row">
      <TallyFigure tally={@tally}/>
      <span class="end">
        <DueBadge due={summary.due} tally={@tally} is_closed={summary.is_closed}/>
      </span>
    </div>
    <TallyBar tally={@tally}/>
    <TallyKey tally={@tally}/>
    if question_news(summary.questions, is_manager) is some(news) {
      <QuestionsLink briefing_id={summary.id} text={news}/>
    }
    if not summary.is_closed { <WhereIStand summary={summary}/> }
  </li>
}

view WhereIStand(summary: Summary) {
  if not is_excused(summary) {
    <p class="mine {tone_of(summary.my_standing)}">{where_i_stand(summary.my_standing)}</p>
  } else if summary.has_pending {
    <p class="mine {tone_of(:waiting)}">{where_i_stand(:waiting)}</p>
  } else {
    <p class="mine {tone_of(:untold)}">{no_need_to_hear}</p>
  }
}

fn to_answer(count: Int) -> Text { "{count.with_noun("question", "questions")} to answer" }

fn question_news(counts: questions.Counts, is_manager: Bool) -> Text? {
  if is_manager and counts.unanswered > 0 { return to_answer(counts.unanswered) }

  if not is_manager and counts.answered > 0 {
    return "{counts.answered.with_noun("answer", "answers")} for you"
  }

  none
}

fn where_i_stand(mine: Standing) -> Text {
  match mine {
    :covered(0) => "You wrote this"
    :covered(step) if can_pass_on(step) => "You're at step {step}, and can pass it on"
    :covered(step) => "You're covered, at step {step}"
    :waiting => "Waiting for you to confirm"
    :cut_off => "Your chain is broken, so you need to hear it again"
    :untold => "You haven't been told yet"
  }
}
