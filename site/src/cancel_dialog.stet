// Canceling a mistaken telling, after seeing whom that would uncover.
import calls
import widgets/dialog
import widgets/toasts
import ../../src/tellings { Entry, Impact }

pub view CancelButton(entry: Entry) {
  var is_asking = false

  if entry.may_cancel {
    <button
      class="ghost small"
      aria-label="Cancel {entry.teller} to {entry.listener}"
      on.click={@is_asking = true}
    >
      "Cancel telling"
    </button>
  }
  if @is_asking {
    <CancelDialog id={entry.id} on.close={@is_asking = false}/>
  }
}

view CancelDialog(id: Text, on.close) {
  live fetched = Server.tellings.impact(id)

  <dialog.AlertDialog aria-label="Cancel this telling?" on.close={on.close()}>
    if @fetched is some(impact) {
      <Question impact={impact} on.close={on.close()}/>
    } else {
      <p class="muted">"Working out who relies on it…"</p>
    }
  </dialog.AlertDialog>
}

// The list follows other people's changes, and a press just after one is stopped once.
view Question(impact: Impact, on.close) {
  live decision = calls.deciding_on(impact)

  fn cancel() {
    await Server.tellings.cancel(@decision.seen)
    toasts.show("The telling has been canceled.")
    await on.close()
  }

  <form on.submit={await cancel()}>
    <h2>"Cancel this telling?"</h2>
    <p>
      "Cancel it if {impact.teller} didn't really tell {impact.listener}. It stays in the record, and never counts again."
    </p>
    if impact.uncovered.is_empty() {
      <p class="alert success">"Nobody would be uncovered."</p>
    } else {
      <div class="alert danger impact">
        <div>
          <b>"This would uncover {impact.uncovered.size.with_noun("person", "people")}:"</b>
          <ul>
            for person in impact.uncovered { <li>{person.name}</li> }
          </ul>
        </div>
      </div>
    }
    <footer>
      <button class="danger">"Cancel the telling"</button>
      <button type="button" autofocus on.click={on.close()}>"Keep it"</button>
    </footer>
  </form>
}
