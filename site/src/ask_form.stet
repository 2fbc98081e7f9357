// Asking the safety manager a question, on the Questions tab or in a dialog.
import icons { Icon }
import widgets/dialog
import widgets/toasts
import ../../src/questions

pub view AskForm(briefing_id: Text, on.sent) {
  <form
    on.submit={
      await Server.questions.ask(briefing_id, form)
      form.reset()
      toasts.show("Your question has gone to the safety manager.", kind: :success)
      await on.sent()
    }
  >
    <div><label>"Your question" <textarea name="text" rows="3" required></textarea></label></div>
    <small class="muted">
      "Only safety managers see who asked. They may share your question and its answer, without your name."
    </small>
    <div class="row"><button class="primary">"Send the question"</button></div>
  </form>
}

pub view AskButton(briefing_id: Text) {
  var is_asking = false

  <button class="link ask" on.click={@is_asking = true}>
    <Icon name={icons.message_circle}/>
    "Ask a question"
  </button>
  if @is_asking {
    <dialog.Dialog aria-label="New question" on.close={@is_asking = false}>
      <div class="stack">
        <div class="row">
          <h2>"Ask the safety manager"</h2>
          <button class="ghost end" on.click={@is_asking = false}>"Close"</button>
        </div>
        <AskForm briefing_id={briefing_id} on.sent={@is_asking = false}/>
      </div>
    </dialog.Dialog>
  }
}
