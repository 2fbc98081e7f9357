// Asks a listener whether they really heard a telling.
import icons { Icon }
import widgets/dialog
import widgets/relative_time { RelativeTime }
import widgets/toasts
import ../../src/board { Pending }
import ../../src/tellings
import ./ask_form { AskButton }

pub view ConfirmCard(pending: Pending) {
  live about = "{pending.title} from {pending.teller}"

  <article class="card confirm-card">
    <Icon name={icons.ear}/>
    <div>
      <h2>
        "Did {pending.teller} tell you “"
        <a href="/briefings/{pending.briefing_id}">{pending.title}</a>
        "”?"
      </h2>
      <p class="muted">
        "Recorded "
        <RelativeTime at={pending.recorded_at} is_past={true}/>
        ". Say yes only if you heard it aloud."
      </p>
      if pending.step is some(step) {
        <p class="outcome">"You'll be covered, at step {step}."</p>
      } else {
        <p class="outcome danger">
          "This won't cover you, since {pending.teller} is no longer within two steps of the manager."
        </p>
      }
      <div><AskButton briefing_id={pending.briefing_id}/></div>
    </div>
    <div class="row">
      <button class="primary" aria-label="Yes, I heard {@about}" on.click={await confirm(pending)}>
        "Yes, I heard it"
      </button>
      <button aria-label="No, I didn't hear {@about}" on.click={await deny(pending)}>
        "No, I didn't"
      </button>
    </div>
  </article>
}

fn confirm(pending: Pending) {
  await Server.tellings.confirm(pending.id)
  toasts.show("You've confirmed “{pending.title}”.", kind: :success)
}

fn deny(pending: Pending) {
  detail = "This cancels the telling. {pending.teller} can record it again once they've told you."
  if await dialog.confirm(
    "You didn't hear it?",
    detail,
    accept: "I didn't hear it",
    decline: "Back",
  ) {
    await Server.tellings.deny(pending.id)
  }
}
