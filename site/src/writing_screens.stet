// The manager's forms for writing a briefing and correcting one.
import editing { Draft }
import router
import ../../src/briefings { Details, Scope }
import ../../src/crews { Choice }
import ./layout { Field, Shell }

// With `from`, it starts as a copy of that briefing, which saving it closes.
view NewBriefingScreen(from: Text? = none) at "/write" in Shell {
  live copied = await Server.briefings.starting_point(from)
  live choices = await Server.crews.choices()
  var draft = Draft<Details>.blank().preset((edit new) => {
    if @copied is some(details) { new.set(details) }
  })

  <title>"Write a briefing"</title>
  <form
    class="writing"
    edits={edit @draft}
    key={from else ""}
    on.submit={
      id = await Server.briefings.write(from, form)
      form.reset()
      router.replace("/briefings/{id}")
    }
  >
    <hgroup>
      <h1>"Write a briefing"</h1>
      <p>
        "It may be retold twice, so keep it short. Its words are fixed once anyone has been told."
      </p>
    </hgroup>
    if from is not none {
      <p class="alert warning">
        "Saving this copy closes the original, if it's open, however many people are uncovered. The copy starts with nobody told."
      </p>
    }
    <DetailsFields details={edit @draft}/>
    <ScopeFields scope={edit @draft.scope} choices={@choices}/>
    <footer>
      <button class="primary">"Put it on the board"</button>
      <button type="button" on.click={router.push("/")}>"Cancel"</button>
    </footer>
  </form>
}

view EditBriefingScreen(id: Text) at "/briefings/{id}/edit" in Shell {
  live saved = await Server.briefings.to_edit(id)
  live choices = await Server.crews.choices()
  var draft = Draft.of(@saved.details)

  // If someone is told partway through a correction, its fields stay open, to copy it from.
  live is_reworded = @draft.wording.title.text() != @saved.details.wording.title
    or @draft.wording.script.text() != @saved.details.wording.script

  <title>"Edit a briefing"</title>
  <form
    class="writing"
    edits={edit @draft}
    key={id}
    on.submit={
      await Server.briefings.update(id, form)
      router.push("/briefings/{id}")
    }
  >
    <h1>"Edit a briefing"</h1>
    if @saved.are_words_fixed {
      <p class="alert">
        <span>
          "People have been told these words, so they can't change. To say something different, "
          <a href="/write?from={id}">"write a corrected copy"</a>
          "."
        </span>
      </p>
    }
    <DetailsFields
      details={edit @draft}
      are_words_locked={@saved.are_words_fixed and not @is_reworded}
    />
    <ScopeFields scope={edit @draft.scope} choices={@choices} saved={@saved.details.scope}/>
    <footer>
      <button class="primary">"Save"</button>
      <button type="button" on.click={router.push("/briefings/{id}")}>"Cancel"</button>
    </footer>
  </form>
}

view DetailsFields(edit details: Draft<Details>, are_words_locked: Bool = false) {
  <Field label="Title" value={edit @details.wording.title} required disabled={are_words_locked}/>
  <div>
    <label>
      "What to say, with one point on each line"
      <textarea
        rows="8"
        value={edit @details.wording.script}
        required
        disabled={are_words_locked}
      ></textarea>
    </label>
  </div>
  <Field label="Everyone should hear it by (optional)" type="date" value={edit @details.due}/>
}

view ScopeFields(edit scope: Draft<Scope>, choices: [Choice], saved: Scope? = none) {
  // A removed crew has a box only if the briefing has it, or it was ticked before it was removed.
  live offered = choices.filter(crew => {
    not crew.is_removed or has_chosen(saved, crew.id) or has_chosen(@scope.value(), crew.id)
  })

  <fieldset>
    <legend>"Who has to hear it"</legend>
    <label><input type="radio" checked={edit @scope} value="whole_firm"/> "The whole firm"</label>
    <label><input type="radio" checked={edit @scope} value="crews"/> "Chosen crews"</label>
    if @scope.crews.is_on() {
      <div class="crew-boxes" role="group" aria-label="Crews to choose from">
        if @offered.is_empty() { <p class="muted">"There are no crews yet."</p> }
        for crew in @offered {
          <label>
            <input type="checkbox" checked={edit @scope.crews} value={crew.id}/> {crew.name}
          </label>
        }
      </div>
    }
  </fieldset>
}

fn has_chosen(scope: Scope?, crew_id: Str) -> Bool {
  scope is some(:crews(chosen)) and chosen.has(crew_id)
}
