import calls { Seen }
import server/access_test { Customer }
import server/request_search
import server/scenarios { anonymous }
import server/two_worlds
import ./briefings
import ./firm { Firm }
import ./helpers { account_of, added_crew, details, invited, invited_manager, signed_in, written }
import ./main { play }
import ./network
import ./people { Profile }
import ./questions
import ./tellings

// This fails if a user can see or change what's another's, or use what's only for managers. It
// finds each export by itself. What the whole firm shares is listed here.
test "each route keeps users apart" with scenarios {
  set_time_limit(5m)
  access_test.run(play, set_up_users, [
    :shared("/_calls/reset/*"),
    :shared("/_calls/board/*"),
    :shared_reply("/_calls/crew_cover/show"),  // It has briefings' titles and shared answers.
    :shared("/_calls/network/*"),
    :shared_input("/_calls/questions/*", "briefing_id"),
    :shared("/_calls/reading/*"),
    :shared("/_calls/tellings/record"),
  ])
}

// The test above lets a `:shared` route send anything. This one plays a scene twice, changing only
// a secret, and fails if any route then sends an outsider something different. Copy it for each
// thing that your app hides, such as a private title or a bid.
test "only a manager can tell what someone's email address is" with scenarios {
  set_time_limit(5m)
  two_worlds.run(play, worlds => {
    (admin, (bo, _)) = (signed_in("admin"), invited("bo"))
    _ = worlds.secretly_either(
      owner: admin,
      outsiders: [bo, anonymous()],
      () => admin.post_call(Server.people.invite("ann@example.com", Profile { name: "Ann" })),
      () => admin.post_call(Server.people.invite("amy@example.com", Profile { name: "Ann" })),
    )
  })
}

test "nobody but its asker and the managers can tell what a question says" with scenarios {
  set_time_limit(5m)
  two_worlds.run(play, worlds => {
    firm = Firm("Mo>Fay Fay>Ann Ann?Fay")
    ann = firm.client("Ann")
    _ = worlds.secretly_either(
      owner: ann,
      outsiders: [firm.client("Fay"), anonymous()],
      () => ann.post_call(Server.questions.ask(firm.briefing, "Is Fay right?")),
      () => ann.post_call(Server.questions.ask(firm.briefing, "Is Fay wrong?")),
    )

    firm.deny("Fay", firm.telling("Ann", "Fay"))
  })
}

// privacy.stet can't see the ids that later rows are given, which might count the hidden ones.
test "no reply shows that a private question was asked at all" with scenarios {
  set_time_limit(5m)
  two_worlds.run(play, worlds => {
    firm = Firm("Mo>Fay Fay>Ann")
    ann = firm.client("Ann")
    _ = worlds.secretly(
      owner: ann,
      outsiders: [firm.client("Fay"), anonymous()],
      () => ann.post_call(Server.questions.ask(firm.briefing, "Is Fay right?")),
    )

    firm.tell("Ann?Fay")
    firm.deny("Fay", firm.telling("Ann", "Fay"))
  })
}

test "nobody can tell who asked a question that's been shared" with scenarios {
  set_time_limit(5m)
  other = each("Bo", "Di")  // Bo is on Ann's crew, and Di isn't.
  two_worlds.run(play, worlds => {
    firm = Firm("Mo>Fay Fay>Ann Fay>{other}")
    (mo, asking) = (firm.client("Mo"), Server.questions.ask(firm.briefing, "Which tag?"))
    _ = worlds.secretly_either(
      owner: mo,
      outsiders: [firm.client("Fay"), anonymous()],
      () => firm.client("Ann").post_call(asking),
      () => firm.client(other).post_call(asking),
    )

    firm.answer("Which tag?", "The green one.", is_shared: true)

    // The test finds no arguments for this call by itself.
    _ = firm.client("Fay").post_call(Server.people.invite_again(firm.id("Ann")))
  })
}

test "no request breaks a rule" (seed: request_search.Seed) with scenarios {
  set_time_limit(5m)
  request_search.run(play, seed, set_up_users)
}

// This is called for each of two users, on one server. If the test can't make an export work, it
// prints a line to add here, and a release waits for that.
fn set_up_users(name: Str) -> Customer {
  (manager, (signed_out, _)) = (signed_in("admin"), invited("old-{name}"))
  expect signed_out.post("/_calls/sign_out", "").status() == 204
  (worker, worker_id) = invited(name, added_crew(manager, "{name}'s crew"), is_foreman: true)
  manager.send(Server.people.invite("new-{name}@example.com", Profile { name }))
  newcomer_id = account_of(manager, "new-{name}").id
  manager.send(Server.people.invite_again(newcomer_id))
  manager.send(Server.people.withdraw(newcomer_id))
  (leaver, leaver_id) = invited_manager("left-{name}")
  for title in ["Ties at {name}", "Wind at {name}"] {
    (id, said) = (written(manager, title), Seen.of(details(title).wording))
    manager.send(Server.tellings.record(id, said, Set.of([worker_id, leaver_id])))
    _ = manager.send(Server.briefings.starting_point(id))
    if title.starts_with("Ties") {
      worker.send(
        Server.tellings.confirm(worker.send(Server.network.of_briefing(id)).history[0].id)
      )
      worker.send(Server.questions.ask(id, "What does {name} do?"))
      worker.send(Server.tellings.record(id, said, Set.of([leaver_id])))
    }
  }

  _ = manager.send(Server.briefings.write(written(manager, "Ice"), details("Ice at {name}")))
  Customer {
    people: [worker],
    staff: [copy manager],
    staff_only: [
      "/_calls/people/*", "/_calls/crews/*", "/_calls/briefings/*", "/_calls/questions/answer",
      "/_calls/sign_off/*",
    ],
    refused: [(signed_out, "/_calls/account/me")],
    leavers: [(leaver, manager.new_call(Server.people.mark_left(leaver_id)))],
  }
}
