import tasks
import test_tabs { css }
import server/scenarios { anonymous, becomes_true, kill, start }
import ./briefings
import ./crew_cover
import ./firm { Firm }
import ./helpers { details, wait_for_screens }
import ./main { play }
import ./network

with scenarios

fn statuses(firm: Firm) -> List<Text> {
  firm.history().map(it => "{it.teller} {it.listener} {it.status.name}")
}

test "nobody can pass a briefing on until they've confirmed it" {
  play(() => {
    firm = Firm("Mo?Ann")
    expect firm.record("Ann", "Bo") fails e and e.message.contains("you aren't covered")
    firm.confirm("Ann", firm.telling("Mo", "Ann"))
    firm.record("Ann", "Bo")
    expect statuses(firm) == ["Mo Ann confirmed", "Ann Bo waiting"]
  })
}

test "nobody passes it on from step 3, until they hear it from someone nearer" {
  play(() => {
    firm = Firm("Mo>Ann Ann>Bo Bo>Cy")
    expect firm.record("Cy", "Di") fails e and e.message.contains("three steps from the manager")
    firm.tell("Ann>Cy Cy>Di")
  })
}

test "only the listener can confirm or deny a telling" {
  play(() => {
    firm = Firm("Mo>Ann Ann?Bo")
    id = firm.telling("Ann", "Bo")
    for name in ["Ann", "Fay", "Mo", "Di"] {
      for call in [Server.tellings.confirm(id), Server.tellings.deny(id)] {
        expect firm.client(name).send(call) fails e
          and e.message == "Only the listener can say whether they heard it."
      }
    }

    expect anonymous().send(Server.tellings.confirm(id)) fails e and e.kind is :signed_out
    expect statuses(firm)[1] == "Ann Bo waiting"
  })
}

test "nobody tells themselves, the writer, a stranger or someone who has left" {
  play(() => {
    firm = Firm("Mo>Ann")
    firm.mark_left("Ed")
    for (listener_id, message) in [
      (firm.id("Ann"), "You can't brief yourself."),
      (firm.id("Mo"), "Mo wrote this briefing."),
      (firm.id("Ed"), "Ed has left the firm."),
      (Text("nobody"), "There's no such person."),
    ] {
      listeners = Set.of([firm.id("Bo"), listener_id])
      recording = Server.tellings.record(firm.briefing, Seen.of(details("Ties").wording), listeners)
      expect firm.client("Ann").send(recording) fails e and e.message == message
    }

    expect statuses(firm) == ["Mo Ann confirmed"]
  })
}

test "a telling is recorded once, but can be made again if it's denied" {
  play(() => {
    firm = Firm("Mo?Ann Mo?Ann")
    denied = firm.telling("Mo", "Ann")
    firm.deny("Ann", denied)
    expect firm.confirm("Ann", denied) fails e and e.message == "Ann has canceled that telling."
    firm.tell("Mo>Ann")
    expect statuses(firm) == ["Mo Ann canceled", "Mo Ann confirmed"]
  })
}

test "a screen that's out of date can't deny what's been confirmed since" {
  play(() => {
    firm = Firm("Mo>Ann")
    expect firm.deny("Ann", firm.telling("Mo", "Ann")) fails e
      and e.message.contains("already confirmed")
  })
}

test "a telling is canceled by its teller, its listener or a manager, and is offered to just them" {
  play(() => {
    firm = Firm("Mo>Ann")
    for name in ["Ann", "Bo", "Mo", "Fay", "Di"] {
      firm.tell("Ann>Bo")
      id = firm.telling("Ann", "Bo")
      history = firm.client(name).send(Server.network.of_briefing(firm.briefing)).history
      may_cancel = name is "Ann" | "Bo" | "Mo"
      expect history.last()?.may_cancel == may_cancel
      expect (firm.cancel(name, id) fails e and e.kind is :forbidden) != may_cancel
    }
  })
}

test "a cancellation is refused if it would uncover someone who wasn't shown" {
  play(() => {
    firm = Firm("Mo>Ann")
    mo = firm.client("Mo")
    impact = firm.impact(firm.telling("Mo", "Ann"))
    firm.tell("Ann>Bo")
    expect impact.uncovered.map(it => it.name) == ["Ann"]
    expect mo.send(Server.tellings.cancel(Seen.of(impact))) fails e
      and e.code == "changed_elsewhere"
  })
}

test "a cancellation is refused if it would uncover a namesake of someone who was shown" {
  play(() => {
    firm = Firm("Mo>Cy Cy>Ann Cy?Bo")
    (mo, bos_telling) = (firm.client("Mo"), firm.telling("Cy", "Bo"))
    firm.rename("Bo", "Ann")
    impact = firm.impact(firm.telling("Mo", "Cy"))

    // One Ann gets a second chain, and the other comes to rely on Cy.
    firm.tell("Mo>Ann")
    firm.confirm("Bo", bos_telling)
    expect mo.send(Server.tellings.cancel(Seen.of(impact))) fails e
      and e.code == "changed_elsewhere"
  })
}

test "the warning leaves out someone who has left, but not whoever they told" {
  play(() => {
    firm = Firm("Mo>Ann Ann>Bo")
    firm.mark_left("Ann")
    impact = firm.impact(firm.telling("Mo", "Ann"))
    expect impact.uncovered.map(it => it.name) == ["Bo"]
  })
}

test "if a confirmation races a cancellation, just one of them wins" {
  play(() => {
    simulate(only: [], () => {
      firm = Firm("Mo?Ann")
      id = firm.telling("Mo", "Ann")
      impact = firm.impact(id)
      racers = [
        (firm.client("Ann"), Server.tellings.confirm(id)),
        (firm.client("Mo"), Server.tellings.cancel(Seen.of(impact))),
      ]

      won = tasks.map_index(2, i => racers[i].0.post_call(racers[i].1).status() < 300)
      expect won[0] != won[1]
      expect statuses(firm) == [if won[0] { "Mo Ann confirmed" } else { "Mo Ann canceled" }]
    })
  })
}

test "a confirmation is saved once, even if the server crashes or its disk fails" {
  play(() => {
    firm = Firm("Mo?Ann")
    (ann, confirming) = (firm.client("Ann"), Server.tellings.confirm(firm.telling("Mo", "Ann")))
    reply = simulate(() => ann.post_call(confirming))
    was_accepted = reply.end is :status(200..=299)
    expect not was_accepted or statuses(firm) == ["Mo Ann confirmed"]
    ann.send(confirming)
    expect statuses(firm) == ["Mo Ann confirmed"]
  })
}

test "chains and cancellations last through a restart" {
  play(() => {
    firm = Firm("Mo>Ann Ann>Bo Mo>Cy")
    firm.cancel("Mo", firm.telling("Mo", "Ann"))
    kill()
    start([])
    expect firm.record("Bo", "Di") fails e and e.kind is :forbidden
    firm.record("Cy", "Di")
  })
}

// ## Through the page

test "canceling names just those who have no other short chain, and uncovers them" with test_tabs {
  play(() => {
    // Bo falls back on Cy, at step 3, which leaves Ed a step too far.
    firm = Firm("Mo>Ann Ann>Bo Bo>Ed Ann>Fay Mo>Di Di>Cy Cy>Bo")
    tab = firm.open_briefing("Mo", "?tab=record")
    expect tab.is_visible("6 of 6 covered") and tab.is_visible("Everyone covered")
    tab.click("Cancel Cy to Bo")
    expect tab.is_visible("Nobody would be uncovered.")
    tab.click("Keep it")

    tab.click("Cancel Mo to Ann")
    expect tab.texts(css(".impact li")) == ["Ann", "Ed", "Fay"]
    tab.click("Cancel the telling")
    expect tab.texts(css(".tally-key li"))
      == ["1 at step 1", "1 at step 2", "1 at step 3", "2 with a broken chain", "1 not told"]
    expect tab.is_visible("Canceled by Mo") and not tab.is_visible("Cancel Mo to Ann")
  })
}

test "if someone confirms while the question is open, it's asked again" with test_tabs {
  play(() => {
    firm = Firm("Mo>Ann Ann?Bo")
    tab = firm.open_briefing("Mo", "?tab=record")
    tab.click("Cancel Mo to Ann")
    firm.confirm("Bo", firm.telling("Ann", "Bo"))
    expect becomes_true(15s, () => tab.texts(css(".impact li")) == ["Ann", "Bo"])
    tab.click("Cancel the telling")
    expect statuses(firm)[0] == "Mo Ann confirmed"
    tab.click("Cancel the telling")
    expect statuses(firm)[0] == "Mo Ann canceled"
  })
}

test "the record lists each telling, newest first" with test_tabs {
  play(() => {
    firm = Firm("Mo>Ann Ann?Bo Mo?Cy")
    firm.deny("Cy", firm.telling("Mo", "Cy"))
    tab = firm.open_briefing("Bo", "?tab=record")
    expect tab.texts(css("tbody td:nth-child(1)")) == ["Cy", "Bo", "Ann"]
    expect tab.texts(css("tbody td:nth-child(2)")) == ["Mo", "Ann", "Mo"]
    expect tab.texts(css("tbody .status")) == ["Canceled by Cy", "Yet to confirm", "Confirmed"]
    expect tab.count(css("tbody button")) == 1 and tab.is_visible("Cancel Ann to Bo")
  })
}

// ## While a briefing is closed

const closed = "This briefing has been closed."

test "nobody cancels or denies a closed briefing's tellings, until it's reopened" {
  play(() => {
    firm = Firm.of_one_crew()
    firm.tell("Fay?Gus")
    firm.close()
    (sheet, to_ann) = (firm.sheet(), firm.telling("Fay", "Ann"))
    for name in ["Fay", "Ann", "Mo"] {
      expect firm.cancel(name, to_ann) fails e and e.message == closed
    }

    for name in ["Gus", "Ann"] {
      expect firm.deny(name, firm.telling("Fay", name)) fails e and e.message == closed
    }

    expect firm.sheet() == sheet

    firm.reopen()
    firm.cancel("Fay", to_ann)
    shown = firm.client("Fay").send(Server.crew_cover.show(firm.north))
    expect shown.briefings[0].gaps.map(gap => gap.person.name) == ["Ann", "Bo", "Gus"]
  })
}

test "a warning that was open when the briefing closed cancels nothing" with test_tabs {
  is_pressed_first = each(false, true)
  play(() => {
    firm = Firm.of_one_crew()
    tab = firm.open_briefing("Fay", "?tab=record")
    tab.click("Cancel Fay to Ann")
    if is_pressed_first {
      tab.set_network(:late_request(5s))
      tab.click("Cancel the telling")
    }

    firm.close()
    wait_for_screens()
    for _ in 0..2 {
      tab.click("Cancel the telling")
      wait_for_screens()
      expect tab.has_text(css("dialog"), closed)
    }

    tab.click("Keep it")
    expect statuses(firm)[1] == "Fay Ann confirmed" and tab.is_visible("3 of 4 covered")
  })
}

test "if a cancellation races the closing, just one of them wins" {
  play(() => {
    simulate(only: [], () => {
      firm = Firm.of_one_crew()
      impact = firm.impact(firm.telling("Fay", "Ann"))
      racers = [
        (firm.client("Mo"), Server.briefings.close(firm.briefing, 1)),
        (firm.client("Fay"), Server.tellings.cancel(Seen.of(impact))),
      ]

      replies = tasks.map_index(2, i => racers[i].0.post_call(racers[i].1).status())
      (was_closed, was_canceled) = (replies[0] < 300, replies[1] < 300)
      expect was_closed != was_canceled and replies.all(status => status < 500)
      expect statuses(firm)[1] == if was_closed { "Fay Ann confirmed" } else { "Fay Ann canceled" }
    })
  })
}

test "a closed briefing's record offers no canceling, and says what has to happen first"
    with test_tabs {
  play(() => {
    firm = Firm.of_one_crew()
    firm.close()
    advice = "To cancel a telling, a safety manager has to reopen this briefing first."
    tab = firm.open_briefing(each("Fay", "Mo"), "?tab=record")
    expect tab.count(css("tbody button")) == 0 and tab.is_visible(advice)
    firm.reopen()
    expect becomes_true(15s, () => tab.is_visible("Cancel Fay to Ann"))
    expect not tab.is_visible(advice)
  })
}
