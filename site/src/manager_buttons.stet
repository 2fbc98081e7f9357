// What a manager can do to a briefing from its screen.
import browser
import icons { Icon }
import widgets/dialog
import ../../src/board { Summary }
import ../../src/briefings
import ../../src/sign_off

pub view ManagerButtons(summary: Summary) {
  fn download_sheet() {
    sheet = await Server.sign_off.sheet(summary.id)
    Files.download(File([sheet], "{summary.title} sign-off.csv"))
  }

  fn close() {
    uncovered = summary.tally.uncovered()
    how_many = uncovered.with_noun("person is", "people are")
    unanswered = summary.questions.unanswered
    questions = if unanswered > 0 {
      " and {unanswered.with_noun("question is", "questions are")} unanswered"
    } else {
      ""
    }

    detail =
      "{how_many} uncovered{questions}. Nobody can tell it or confirm it unless you reopen it."
    if await dialog.confirm("Close this briefing?", detail, accept: "Close it", decline: "Back") {
      await Server.briefings.close(summary.id, uncovered)
    }
  }

  <div class="row">
    <a class="button ghost" href="/briefings/{summary.id}/edit">
      <Icon name={icons.pen_line}/>"Edit"
    </a>
    <button class="ghost" on.click={await download_sheet()}>
      <Icon name={icons.download}/>
      "Sign-off sheet"
    </button>
    if summary.is_closed {
      <button class="ghost" on.click={await Server.briefings.reopen(summary.id)}>
        <Icon name={icons.archive_restore}/>
        "Reopen"
      </button>
    } else {
      <button class="ghost" on.click={await close()}>
        <Icon name={icons.archive}/>"Close briefing"
      </button>
    }
  </div>
}
