// The manager's list of crews, with the forms that add and edit one.
import calls
import editing { Draft }
import icons { Icon }
import widgets/dialog
import ../../src/crew_cover { Overview }
import ../../src/crews { Details, Listed }
import ./crew_screen { describe_crew }
import ./layout { DialogButtons, Field, Shell }

view CrewsScreen() at "/crews" in Shell {
  live all_crews = await Server.crews.list()
  live overviews = await Server.crew_cover.overview()
  var is_adding = false

  <title>"Crews"</title>
  <header>
    <hgroup>
      <h1>"Crews"</h1>
      <p>"Open a crew to see who is uncovered, and who could tell them."</p>
    </hgroup>
    <button class="primary" on.click={@is_adding = true}>
      <Icon name={icons.plus}/>"Add a crew"
    </button>
  </header>
  if @all_crews.is_empty() {
    <p class="empty">"Add a crew for each gang or site, and then invite its people."</p>
  }
  <ul class="list crews">
    for crew in @all_crews {
      overview = @overviews.first_where(it => it.id == crew.id) else continue
      <CrewRow crew={crew} overview={overview}/>
    }
  </ul>
  if @is_adding { <NewCrewDialog on.close={@is_adding = false}/> }
}

view CrewRow(crew: Listed, overview: Overview) {
  live name = crew.details.name
  live decision = calls.deciding_on(crew.details)
  var is_editing = false

  <li>
    <div>
      <a href="/crews/{crew.id}"><b>{@name}</b></a>
      <small>{describe_crew(crew.details.site, overview.foremen)}</small>
    </div>
    <span class="muted">{crew.size.with_noun("person", "people")}</span>
    if overview.uncovered > 0 {
      <span class="badge warning">"{overview.uncovered} uncovered"</span>
    } else if crew.size > 0 {
      <span class="badge success">"All covered"</span>
    } else {
      <button
        class="ghost small"
        aria-label="Remove {@name}"
        on.click={await Server.crews.remove(crew.id, @decision.seen)}
      >
        "Remove"
      </button>
    }
    <button class="ghost small" aria-label="Edit {@name}" on.click={@is_editing = true}>
      "Edit"
    </button>
    if @is_editing { <CrewDialog crew={crew} on.close={@is_editing = false}/> }
  </li>
}

view NewCrewDialog(on.close) {
  var draft = Draft<Details>.blank()

  <dialog.Dialog aria-label="New crew" on.close={on.close()}>
    <form
      edits={edit @draft}
      key={1}
      on.submit={
        _ = await Server.crews.add(form)
        await on.close()
      }
    >
      <h2>"New crew"</h2>
      <CrewFields crew={edit @draft}/>
      <DialogButtons accept="Add" on.cancel={on.close()}/>
    </form>
  </dialog.Dialog>
}

view CrewDialog(crew: Listed, on.close) {
  var draft = Draft.of(crew.details)

  <dialog.Dialog aria-label="Edit a crew" on.close={on.close()}>
    <form
      edits={edit @draft}
      key={crew.id}
      on.submit={
        await Server.crews.update(crew.id, form)
        await on.close()
      }
    >
      <h2>"Edit {crew.details.name}"</h2>
      <CrewFields crew={edit @draft}/>
      <DialogButtons accept="Save" on.cancel={on.close()}/>
    </form>
  </dialog.Dialog>
}

view CrewFields(edit crew: Draft<Details>) {
  <Field label="Crew's name" value={edit @crew.name} required autocomplete="off"/>
  <Field label="Site" value={edit @crew.site} autocomplete="off"/>
}
