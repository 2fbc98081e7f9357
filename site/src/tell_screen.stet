// The words in large type to read aloud, and then a box to tick for each person who listened.
import calls
import editing { Draft }
import icons { Icon }
import router
import widgets/toasts
import ../../src/coverage { Colleague, Group }
import ../../src/reading
import ../../src/tellings
import ./layout { Shell }
import ./questions_panel { SharedAnswers }
import ./script { Script }
import ./standing { NotCountedTag, StandingTag }

view TellScreen(id: Text) at "/briefings/{id}/tell" in Shell {
  live talk = await Server.reading.talk(id)
  live decision = calls.deciding_on(@talk.wording)

  // The ticks are kept here, since someone who is moved to another crew gets a new box.
  var ticked = Draft<List<Text>>.blank()

  // Someone who has left since they were ticked has no box to clear, so they're left out.
  fn record(ids: List<Text>) {
    listeners =
      ids.filter(it => @talk.groups.any(group => group.people.any(person => person.id == it)))
    await Server.tellings.record(id, @decision.seen, Set.of(listeners))
    toasts.show("Recorded. It counts for each listener once they confirm it.", kind: :success)
    router.push("/briefings/{id}")
  }

  <title>"Give “{@talk.wording.title}”"</title>
  <form class="talk" edits={edit @ticked} key={id} on.submit={await record(form)}>
    <a class="back" href="/briefings/{id}"><Icon name={icons.arrow_left}/>"Back to the briefing"</a>
    <article class="card stack">
      <hgroup>
        <p class="eyebrow">"First, say this aloud"</p>
        <h1>{@talk.wording.title}</h1>
      </hgroup>
      <Script text={@talk.wording.script} is_large={true}/>
      if not @talk.answers.is_empty() {
        <p class="eyebrow">"Others have asked"</p>
        <SharedAnswers answers={@talk.answers}/>
      }
    </article>
    <div class="card stack">
      <hgroup>
        <p class="eyebrow">"Then tick who listened"</p>
        <p>"Once they confirm, they'll be covered at step {@talk.listeners_step} or nearer."</p>
      </hgroup>
      if @talk.groups.is_empty() {
        <p class="empty">"There's nobody to tell yet."</p>
      }
      for i, group in @talk.groups key group.crew_id else "" {
        <CrewTicks
          group={group}
          already_told={@talk.already_told}
          ticked={edit @ticked}
          starts_open={i == 0}
        />
      }
    </div>
    <footer>
      <button class="primary">"Record who listened"</button>
      <button type="button" on.click={router.push("/briefings/{id}")}>"Cancel"</button>
    </footer>
  </form>
}

view CrewTicks(
  group: Group,
  already_told: [Text],
  edit ticked: Draft<List<Text>>,
  starts_open: Bool,
) {
  live uncovered = group.people.count(person => not person.standing.is_covered())

  <details open={starts_open}>
    <summary>
      {group.name}
      <small class="muted">
        if not group.people.any(person => person.is_counted) {
          " not counted"
        } else if @uncovered == 0 {
          " all covered"
        } else {
          " {@uncovered} uncovered"
        }
      </small>
    </summary>
    <div class="ticks">
      for person in group.people {
        <Tick person={person} is_told={already_told.has(person.id)} ticked={edit @ticked}/>
      }
    </div>
  </details>
}

view Tick(person: Colleague, is_told: Bool, edit ticked: Draft<List<Text>>) {
  if is_told {
    <div class="tick told">
      <Icon name={icons.check}/>
      <span>{person.name}</span>
      <small>"You've told them"</small>
    </div>
  } else {
    <label class="tick">
      <input type="checkbox" checked={edit @ticked} value={person.id} aria-label={person.name}/>
      <span>{person.name}</span>
      if person.is_counted or person.standing.is_covered() {
        <StandingTag standing={person.standing}/>
      } else {
        <NotCountedTag/>
      }
    </label>
  }
}
