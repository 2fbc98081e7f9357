// One briefing: what to say, where the user stands, and how far it has got.
import locale
import widgets/tabs
import ../../src/account
import ../../src/network
import ../../src/questions
import ../../src/reading { CrewTally }
import ./chain_map { ChainMap }
import ./confirm_card { ConfirmCard }
import ./layout { Shell }
import ./manager_buttons { ManagerButtons }
import ./my_standing { MyStanding }
import ./questions_panel { QuestionsPanel }
import ./record_table { RecordTable }
import ./script { Script }
import ./due_badge { DueBadge }
import ./for_whom { ForWhom, is_excused }
import ./tally { TallyBar, TallyFigure, TallyKey }

table Tab   | label: Str {
  map       | "Who told whom"
  questions | "Questions"
  record    | "Record"
}

view BriefingScreen(id: Text, edit tab: Tab = :map) at "/briefings/{id}" in Shell {
  live me = await Server.account.me()
  live shown = await Server.reading.briefing(id)
  live told = await Server.network.of_briefing(id)
  live asked = await Server.questions.list(id)
  live question_count = @asked.asked.size + @asked.shared.size
  live summary = @shown.summary
  live tally = @summary.tally
  live has_only_to_confirm =
    @summary.my_standing is :waiting or (is_excused(@summary) and @summary.has_pending)

  <title>{@summary.title}</title>
  <header>
    <hgroup>
      <h1>{@summary.title}</h1>
      <p class="row">
        "Written by {@summary.author} on {locale.moment_date(@summary.written_at)}"
        <DueBadge due={@summary.due} tally={@tally} is_closed={@summary.is_closed}/>
      </p>
      <ForWhom crews={@summary.crews}/>
    </hgroup>
    if @me.is_manager { <ManagerButtons summary={@summary}/> }
  </header>
  for pending in @shown.pending { <ConfirmCard pending={pending}/> }
  if @summary.is_closed {
    <p class="alert">"This briefing is closed, so it takes no more tellings or questions."</p>
  } else if not @has_only_to_confirm {
    <MyStanding shown={@shown} may_ask={@asked.may_ask}/>
  }
  <div class="overview">
    <article class="card stack">
      <h2>"What to say"</h2>
      <Script text={@shown.wording.script}/>
    </article>
    <aside class="card stack" aria-label="Coverage">
      <TallyFigure tally={@tally}/>
      <TallyBar tally={@tally}/>
      <TallyKey tally={@tally}/>
      <ul class="crew-tallies">
        for i, crew in @shown.crews key i { <CrewRow crew={crew}/> }
      </ul>
    </aside>
  </div>
  <tabs.Tabs
    id="details"
    aria-label="Details"
    items={Tab.all}
    selected={@tab}
    on.select={@tab = value}
  >
    view label(each_tab) {
      {each_tab.label}
      if each_tab is :questions and @question_count > 0 { " ({@question_count})" }
    }
  </tabs.Tabs>
  <tabs.Panel id="details">
    match @tab {
      :map => <ChainMap told={@told}/>
      :questions => <QuestionsPanel briefing_id={id} shown={@asked} is_manager={@me.is_manager}/>
      :record => <RecordTable history={@told.history} is_closed={@summary.is_closed}/>
    }
  </tabs.Panel>
}

view CrewRow(crew: CrewTally) {
  <li>
    <span>{crew.name}</span>
    <TallyBar tally={crew.tally}/>
    <span class="number muted">"{crew.tally.covered()} of {crew.tally.total()}"</span>
  </li>
}
