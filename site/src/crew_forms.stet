// The manager's list of crews, with the forms that add and edit one.
import calls
import editing { Draft }
import icons { Icon }
import widgets/dialog
import ../../src/crews { Details, Listed }
import ./layout { DialogButtons, Field }

pub view CrewList(all_crews: [Listed]) {
  var is_adding = false

  <section>
    <header>
      <h2>"Crews"</h2>
      <button on.click={@is_adding = true}><Icon name={icons.plus}/>"Add a crew"</button>
    </header>
    if all_crews.is_empty() {
      <p class="empty">"Add a crew for each gang or site, and then invite its people."</p>
    }
    <ul class="list crews">
      for crew in all_crews { <CrewRow crew={crew}/> }
    </ul>
    if @is_adding { <NewCrewDialog on.close={@is_adding = false}/> }
  </section>
}

view CrewRow(crew: Listed) {
  live name = crew.details.name
  live decision = calls.deciding_on(crew.details)
  var is_editing = false

  <li>
    <div>{@name} <small>{crew.details.site}</small></div>
    <span class="muted">{crew.size.with_noun("person", "people")}</span>
    if crew.size == 0 {
      <button
        class="ghost small"
        aria-label="Remove {@name}"
        on.click={await Server.crews.remove(crew.id, @decision.seen)}
      >
        "Remove"
      </button>
    }
    <button class="ghost small" aria-label="Edit {@name}" on.click={@is_editing = true}>
      "Edit"
    </button>
    if @is_editing { <CrewDialog crew={crew} on.close={@is_editing = false}/> }
  </li>
}

view NewCrewDialog(on.close) {
  var draft = Draft<Details>.blank()

  <dialog.Dialog aria-label="New crew" on.close={on.close()}>
    <form
      edits={edit @draft}
      key={1}
      on.submit={
        _ = await Server.crews.add(form)
        await on.close()
      }
    >
      <h2>"New crew"</h2>
      <CrewFields crew={edit @draft}/>
      <DialogButtons accept="Add" on.cancel={on.close()}/>
    </form>
  </dialog.Dialog>
}

view CrewDialog(crew: Listed, on.close) {
  var draft = Draft.of(crew.details)

  <dialog.Dialog aria-label="Edit a crew" on.close={on.close()}>
    <form
      edits={edit @draft}
      key={crew.id}
      on.submit={
        await Server.crews.update(crew.id, form)
        await on.close()
      }
    >
      <h2>"Edit {crew.details.name}"</h2>
      <CrewFields crew={edit @draft}/>
      <DialogButtons accept="Save" on.cancel={on.close()}/>
    </form>
  </dialog.Dialog>
}

view CrewFields(edit crew: Draft<Details>) {
  <Field label="Crew's name" value={edit @crew.name} required autocomplete="off"/>
  <Field label="Site" value={edit @crew.site} autocomplete="off"/>
}
