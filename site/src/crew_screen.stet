// A crew's page: for each of its open briefings, who is still uncovered, who could tell them, and
// the answers to pass on.
import avatar { Avatar }
import icons { Icon }
import locale
import ../../src/crew_cover { CrewBriefing, Gap }
import ./layout { Shell }
import ./answers { CrewAnswerList }
import ./due_badge { DueBadge }
import ./for_whom { ForWhom }
import ./standing { StandingTag }
import ./tally { TallyBar, TallyFigure }
import ./teller_list { TellerList }

view CrewScreen(id: Text) at "/crews/{id}" in Shell {
  live crew = await Server.crew_cover.show(id)

  <title>{@crew.name}</title>
  <header>
    <hgroup>
      <h1>{@crew.name}</h1>
      <p>{describe_crew(@crew.site, @crew.foremen)}</p>
    </hgroup>
  </header>
  if @crew.briefings.is_empty() {
    <p class="empty">"There are no open briefings for this crew."</p>
  }
  for briefing in @crew.briefings { <BriefingGaps briefing={briefing}/> }
}

pub fn describe_crew(site: Str, foremen: [Text]) -> Text {
  led_by = if foremen.is_empty() { Text("No foreman") } else { "Led by {locale.list(foremen)}" }
  if site.is_blank() { led_by } else { "{site} · {led_by}" }
}

view BriefingGaps(briefing: CrewBriefing) {
  <article class="card stack">
    <div class="row">
      <div class="title">
        <h2><a href="/briefings/{briefing.id}">{briefing.title}</a></h2>
        <ForWhom crews={briefing.crews}/>
        <div class="row">
          <TallyFigure tally={briefing.tally}/>
          <DueBadge due={briefing.due} tally={briefing.tally} is_closed={false}/>
        </div>
      </div>
      if briefing.may_tell and not briefing.gaps.is_empty() {
        <a class="button" href="/briefings/{briefing.id}/tell" aria-label="Give {briefing.title}">
          <Icon name={icons.megaphone}/>
          "Give it yourself"
        </a>
      }
    </div>
    <TallyBar tally={briefing.tally}/>
    if not briefing.gaps.is_empty() {
      <div class="sides">
        <div>
          <h3>"Still uncovered"</h3>
          <ul class="gaps">
            for gap in briefing.gaps { <GapRow gap={gap}/> }
          </ul>
        </div>
        <div>
          <h3>"Who could tell them"</h3>
          <TellerList tellers={briefing.tellers}/>
        </div>
      </div>
    }
    <CrewAnswerList briefing_id={briefing.id} answers={briefing.answers}/>
  </article>
}

view GapRow(gap: Gap) {
  <li>
    <div class="person">
      <Avatar name={gap.person.name}/>
      <div>
        <b>{gap.person.name}</b>
        if not gap.told_by.is_empty() {
          <small>"Told by {locale.list(gap.told_by)}, and only needs to confirm"</small>
        } else if gap.person.standing is :cut_off {
          <small>"Their teller is too far from the manager now"</small>
        }
      </div>
    </div>
    <StandingTag standing={gap.person.standing}/>
  </li>
}
