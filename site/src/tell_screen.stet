// The words in large type to read aloud, and then a box to tick for each person who listened.
import icons { Icon }
import router
import widgets/toasts
import ../../src/coverage { Colleague, Group }
import ../../src/reading
import ./layout { Shell }
import ./answers { SharedAnswers }
import ./script { Script }
import ./standing { NotCountedTag, StandingTag }
import ./ticks { kept_ticks }

view TellScreen(id: Text) at "/briefings/{id}/tell" in Shell {
  live talk = await Server.reading.talk(id)
  live ticks = kept_ticks(id, @talk.already_told, @talk.wording)

  fn record() {
    offered = Set.of(@talk.groups.flat_map(group => group.people.map(person => person.id)))
    await @ticks.record(offered, latest_words: () => @talk.wording)
    toasts.show("Recorded. It counts for each listener once they confirm it.", kind: :success)
    router.push("/briefings/{id}")
  }

  <title>"Give “{@talk.wording.title}”"</title>
  <form class="talk" autocomplete="off" data-never-store="" on.submit={await record()}>
    <a class="back" href="/briefings/{id}"><Icon name={icons.arrow_left}/>"Back to the briefing"</a>
    <article class="card stack">
      <hgroup>
        <p class="eyebrow">"First, say this aloud"</p>
        <h1>{@talk.wording.title}</h1>
      </hgroup>
      <Script text={@talk.wording.script} is_large={true}/>
      if not @talk.answers.is_empty() {
        <p class="eyebrow">"Others have asked"</p>
        <SharedAnswers answers={@talk.answers}/>
      }
    </article>
    <div class="card stack">
      <hgroup>
        <p class="eyebrow">"Then tick who listened"</p>
        <p>"Once they confirm, they'll be covered at step {@talk.listeners_step} or nearer."</p>
      </hgroup>
      if @talk.groups.is_empty() {
        <p class="empty">"There's nobody to tell yet."</p>
      }
      for i, group in @talk.groups key group.crew_id else "" {
        <CrewTicks
          group={group}
          already_told={@talk.already_told}
          ticks={@ticks}
          starts_open={i == 0}
        />
      }
    </div>
    <footer>
      <button class="primary">"Record who listened"</button>
      <button
        type="button"
        on.click={
          @ticks.clear()
          router.push("/briefings/{id}")
        }
      >
        "Cancel"
      </button>
    </footer>
  </form>
}

view CrewTicks(group: Group, already_told: [Text], ticks: kept_ticks, starts_open: Bool) {
  live uncovered = group.people.count(person => not person.standing.is_covered())
  var has_had_tick = false

  // A crew unfolds to show a tick that a reload or a move has brought. Clearing one folds nothing.
  task unfold {
    run while group.people.any(person => ticks.ids.has(person.id))

    @has_had_tick = true
  }

  <details open={starts_open or @has_had_tick}>
    <summary>
      {group.name}
      <small class="muted">
        if not group.people.any(person => person.is_counted) {
          " not counted"
        } else if @uncovered == 0 {
          " all covered"
        } else {
          " {@uncovered} uncovered"
        }
      </small>
    </summary>
    <div class="ticks">
      for person in group.people {
        <Tick person={person} is_told={already_told.has(person.id)} ticks={ticks}/>
      }
    </div>
  </details>
}

view Tick(person: Colleague, is_told: Bool, ticks: kept_ticks) {
  if is_told {
    <div class="tick told">
      <Icon name={icons.check}/>
      <span>{person.name}</span>
      <small>"You've told them"</small>
    </div>
  } else {
    <label class="tick">
      <input
        type="checkbox"
        value={person.id}
        checked={ticks.ids.has(person.id)}
        on.change={ticks.set(person.id, checked)}
        aria-label={person.name}
      />
      <span>{person.name}</span>
      if person.is_counted or person.standing.is_covered() {
        <StandingTag standing={person.standing}/>
      } else {
        <NotCountedTag/>
      }
    </label>
  }
}
