import time
import server/scenarios { TestClient, kill, start }
import ./account { signed_in }
import ./main { play }
import ./people { invited }
import ./board

pub fn details(title: Str, due: Str = "") -> Details {
  script = "Check the tag.\n\nClip on above four meters."
  Details { wording: Wording { title, script }, due: time.Date.parse(due) }
}

pub fn written(manager: TestClient, title: Str, due: Str = "") -> Text {
  manager.send(Server.briefings.write(details(title, due)))
}

test "a worker can't write a briefing" with scenarios {
  play(() => {
    expect written(invited("ann").0, "Ties") fails e and e.kind is :forbidden
  })
}

// A scene starts on the morning of March 1.
test "a briefing can be due today, but not on a day that has passed" with scenarios {
  play(() => {
    manager = signed_in("admin")
    _ = written(manager, "Ties", due: "2027-03-01")
    expect written(manager, "Wind", due: "2027-02-27") fails e
      and e.message == "That date has already passed."
  })
}

test "a briefing is written once, even if it's sent again after a restart" with scenarios {
  play(() => {
    manager = signed_in("admin")
    same_call = manager.with_header("idempotency-key", "k1")
    id = written(same_call, "Ties")
    kill()
    start([])
    expect written(same_call, "Ties") == id
    expect manager.send(Server.board.show()).briefings.size == 1
  })
}
