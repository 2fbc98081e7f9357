// One briefing: what to say, where the user stands, and how far it has got.
import locale
import widgets/tabs
import ../../src/reading { CrewTally }
import ./chain_map { ChainMap }
import ./confirm_card { ConfirmCard }
import ./layout { Shell }
import ./my_standing { MyStanding }
import ./record_table { RecordTable }
import ./script { Script }
import ./standing { DueBadge, TallyBar, TallyKey }
import ../../src/network

table Tab | label: Str {
  map     | "Who told whom"
  record  | "Record"
}

view BriefingScreen(id: Text, edit tab: Tab = :map) at "/briefings/{id}" in Shell {
  live shown = await Server.reading.briefing(id)
  live told = await Server.network.of_briefing(id)
  live summary = @shown.summary
  live tally = @summary.tally

  <title>{@summary.title}</title>
  <header>
    <hgroup>
      <h1>{@summary.title}</h1>
      <p class="row">
        "Written by {@summary.author} on {locale.moment_date(@summary.written_at)}"
        <DueBadge due={@summary.due} tally={@tally}/>
      </p>
    </hgroup>
  </header>
  for pending in @shown.pending { <ConfirmCard pending={pending}/> }
  if @shown.pending.is_empty() or @summary.my_standing.is_covered() { <MyStanding shown={@shown}/> }
  <div class="overview">
    <article class="card stack">
      <h2>"What to say"</h2>
      <Script text={@shown.wording.script}/>
    </article>
    <aside class="card stack" aria-label="Coverage">
      <p class="figure"><b>"{@tally.covered()}"</b> " of {@tally.total()} covered"</p>
      <TallyBar tally={@tally}/>
      <TallyKey tally={@tally}/>
      <ul class="crew-tallies">
        for i, crew in @shown.crews key i { <CrewRow crew={crew}/> }
      </ul>
    </aside>
  </div>
  <tabs.Tabs
    id="details"
    aria-label="Details"
    items={Tab.all}
    selected={@tab}
    on.select={@tab = value}
  >
    view label(each_tab) { {each_tab.label} }
  </tabs.Tabs>
  <tabs.Panel id="details">
    match @tab {
      :map => <ChainMap told={@told}/>
      :record => <RecordTable history={@told.history}/>
    }
  </tabs.Panel>
}

view CrewRow(crew: CrewTally) {
  <li>
    <span>{crew.name}</span>
    <TallyBar tally={crew.tally}/>
    <span class="number muted">"{crew.tally.covered()} of {crew.tally.total()}"</span>
  </li>
}
