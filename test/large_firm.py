#!/usr/bin/env python3
"""Runs the built server with a large firm, and checks its figures and how fast it answers.

There are 20 crews of 15, and 10 open briefings. The manager tells each foreman, who tells the crew.
Only the foremen sign in, since hashing a password is slow, so the crews are left to confirm.
"""
import tempfile
import time

from built_server import accept_invitation, invite, serving, signed_in

CREWS, CREW_SIZE, BRIEFINGS, QUESTIONS = 20, 15, 10, 1000


def set_up_crew(manager, number, log_path):
    crew_id = manager.call("crews/add", details={"name": f"Crew {number}", "site": ""})
    invite(manager, f"foreman{number}", crew_id, True)
    foreman = accept_invitation(f"foreman{number}", log_path)
    for hand in range(1, CREW_SIZE):
        invite(manager, f"hand{number}-{hand}", crew_id, False)
    return crew_id, foreman


def spread_briefing(manager, crews, accounts, title):
    wording = {"title": title, "script": "x" * 3000}
    briefing_id = manager.call("briefings/write", details={"wording": wording, "due": None})

    def record(teller, is_listener):
        listeners = [account["id"] for account in accounts if is_listener(account["profile"])]
        teller.call("tellings/record", briefing_id=briefing_id, said=wording, listeners=listeners)

    record(manager, lambda person: person["is_foreman"])
    for crew_id, foreman in crews:
        foreman.call("tellings/confirm", id=foreman.call("board/show")["pending"][0]["id"])
        record(foreman, lambda person: person.get("crew_id") == crew_id and not person["is_foreman"])
    return briefing_id


def timed(client, export, **arguments):
    start = time.monotonic()
    result = client.call(export, **arguments)
    seconds = time.monotonic() - start
    print(f"{export}: {seconds * 1000:.0f} ms")
    assert seconds < 5, f"{export} is too slow"
    return result


def check_chosen_crews(manager, crews):
    """Writes a briefing for every crew but the first, and then adds that one."""
    crew_ids, (_, foreman) = [crew_id for crew_id, _ in crews], crews[0]
    was = {"wording": {"title": "Chosen", "script": "x" * 3000}, "due": None, "scope": {"crews": crew_ids[1:]}}
    briefing_id = timed(manager, "briefings/write", details=was)
    summary = timed(foreman, "reading/briefing", id=briefing_id)["summary"]
    assert summary["is_for_other_crews"] and summary["tally"]["untold"] == 285
    assert timed(manager, "reading/talk", id=briefing_id)["groups"][-1]["name"] == "Crew 0"

    now = was | {"scope": {"crews": [crew["id"] for crew in timed(manager, "crews/choices")]}}
    timed(manager, "briefings/update", id=briefing_id, change={"was": was, "now": now})
    timed(manager, "briefings/close", id=briefing_id, uncovered=300)
    assert len(timed(foreman, "board/closed", page=1)["briefings"][0]["crews"]) == CREWS


def check_answers(manager, crews, briefing_id):
    """Answers the second foreman's questions at full length, and shares every other one."""
    (other_crew_id, other_foreman), (crew_id, asker) = crews[:2]
    for number in range(QUESTIONS):
        asker.call("questions/ask", briefing_id=briefing_id, text=f"{number:<500}")
    for number, asked in enumerate(manager.call("questions/list", briefing_id=briefing_id)["asked"]):
        change = {"was": None, "now": {"text": "x" * 1000, "is_shared": number % 2 == 0}}
        manager.call("questions/answer", briefing_id=briefing_id, id=asked["id"], change=change)

    def answers_for(reader, crew_id):
        briefings = timed(reader, "crew_cover/show", crew_id=crew_id)["briefings"]
        answers = next(it["answers"] for it in briefings if it["id"] == briefing_id)
        assert all(len(it["question"]) == 500 and len(it["answer"]) == 1000 for it in answers["listed"])
        assert all(it["is_private"] == (int(it["question"]) % 2 == 1) for it in answers["listed"])
        return [(int(it["question"]), it["is_from_crew"]) for it in answers["listed"]], answers["more"]

    assert answers_for(manager, crew_id) == ([(n, True) for n in range(5)], QUESTIONS - 5)
    assert answers_for(other_foreman, other_crew_id) == ([(2 * n, False) for n in range(5)], QUESTIONS // 2 - 5)


def check(log_path):
    manager = signed_in("manager@example.com")
    crews = [set_up_crew(manager, number, log_path) for number in range(CREWS)]
    accounts = timed(manager, "people/list")
    ids = [spread_briefing(manager, crews, accounts, f"Briefing {n}") for n in range(BRIEFINGS)]

    crew_id, foreman = crews[0]
    tallies = [briefing["tally"] for briefing in timed(foreman, "board/show")["briefings"]]
    assert [(it["step_1"], it["waiting"]) for it in tallies] == [(20, 280)] * BRIEFINGS
    assert len(timed(foreman, "crew_cover/show", crew_id=crew_id)["briefings"][0]["gaps"]) == 14
    assert len(timed(foreman, "network/of_briefing", id=ids[0])["nodes"]) == 301
    assert [crew["uncovered"] for crew in timed(manager, "crew_cover/overview")] == [14] * CREWS

    for _ in range(QUESTIONS):
        foreman.call("questions/ask", briefing_id=ids[0], text="x" * 500)
    details = {"wording": {"title": "Corrected", "script": "x" * 3000}, "due": None}
    timed(manager, "briefings/write", original_id=ids[0], details=details)
    assert [(it["id"], it["count"]) for it in timed(manager, "board/show")["unanswered"]] == [(ids[0], QUESTIONS)]
    assert len(timed(manager, "sign_off/sheet", briefing_id=ids[0]).splitlines()) == 301
    check_answers(manager, crews, ids[1])
    check_chosen_crews(manager, crews)


with tempfile.TemporaryDirectory() as folder, serving(folder) as log_path:
    check(log_path)
