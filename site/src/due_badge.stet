// When a briefing is due, unless it's closed or everyone is covered.
import locale
import ../../src/board { Summary }

// A briefing is only overdue while someone is still uncovered.
pub view DueBadge(summary: Summary) {
  var today = locale.local_date(Clock.now())

  // A phone may be left on this screen overnight.
  task midnight {
    loop {
      await sleep(1m)
      @today = locale.local_date(Clock.now())
    }
  }

  if summary.is_closed {
    <span class="badge">"Closed"</span>
  } else if summary.tally.uncovered() == 0 and summary.tally.total() > 0 {
    <span class="badge success">"Everyone covered"</span>
  } else if summary.due is some(day) {
    if @today is some(today) and day < today and summary.tally.uncovered() > 0 {
      <span class="badge danger">"Overdue since {locale.date(day, :month_and_day)}"</span>
    } else if @today == day {
      <span class="badge warning">"Due today"</span>
    } else {
      <span class="badge">"Due {locale.date(day, :month_and_day)}"</span>
    }
  }
}
