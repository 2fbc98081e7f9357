// When a briefing is due, unless it's closed or everyone is covered.
import locale
import time
import ../../share/steps { Tally }

// A briefing is only overdue while someone is still uncovered.
pub view DueBadge(due: time.Date?, tally: Tally, is_closed: Bool) {
  var today = locale.local_date(Clock.now())

  // A phone may be left on this screen overnight.
  task midnight {
    loop {
      await sleep(1m)
      @today = locale.local_date(Clock.now())
    }
  }

  if is_closed {
    <span class="badge">"Closed"</span>
  } else if tally.uncovered() == 0 and tally.total() > 0 {
    <span class="badge success">"Everyone covered"</span>
  } else if due is some(day) {
    if @today is some(today) and day < today and tally.uncovered() > 0 {
      <span class="badge danger">"Overdue since {locale.date(day, :month_and_day)}"</span>
    } else if @today == day {
      <span class="badge warning">"Due today"</span>
    } else {
      <span class="badge">"Due {locale.date(day, :month_and_day)}"</span>
    }
  }
}
