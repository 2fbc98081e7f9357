#!/usr/bin/env python3
"""Starts the built server on the data in samples/, which earlier releases wrote."""
import csv
import pathlib
import tempfile
import zipfile

from built_server import serving, signed_in


def check_first_release():
    """Its confirmations kept no name.

    Mo is the manager, and North has Fay, Ann, Bo and Gus. "Ties" has gone from Mo to Fay to Ann to
    Bo, and all three have confirmed.
    """
    mo = signed_in("manager@example.com")
    people = {account["profile"]["name"]: account for account in mo.call("people/list")}
    [ties] = mo.call("board/show")["briefings"]
    assert ties["tally"] == {"step_1": 1, "step_2": 1, "step_3": 1, "waiting": 0, "cut_off": 0, "untold": 1}

    def rename(name, new_name):
        was = people[name]["profile"]
        mo.call("people/update", id=people[name]["id"], change={"was": was, "now": was | {"name": new_name}})

    def row_of(name):
        rows = csv.DictReader(mo.call("sign_off/sheet", briefing_id=ties["id"]).splitlines())
        [row] = [row for row in rows if row["Name"] == name]
        return row["Status"], row["Confirmed as"]

    def history():
        return mo.call("network/of_briefing", id=ties["id"])["history"]

    # Confirming it a second time mustn't give an old confirmation a name.
    signed_in("bo@example.com").call("tellings/confirm", id=history()[2]["id"])
    rename("Bo", "Bob")
    assert row_of("Bob") == ("Covered", "")

    fay, gus = signed_in("fay@example.com"), signed_in("gus@example.com")
    said = fay.call("reading/talk", id=ties["id"])["wording"]
    fay.call("tellings/record", briefing_id=ties["id"], said=said, listeners=[people["Gus"]["id"]])
    gus.call("tellings/confirm", id=history()[3]["id"])
    rename("Gus", "Angus")
    assert row_of("Angus") == ("Covered", "Gus")
    assert [entry.get("former_name") for entry in history()] == [None, None, None, "Gus"]


def check_second_release():
    """Its briefings had no chosen crews, and its closings kept nobody's crew.

    Mo is the manager. North has Fay, Ann and Bo, South has Cy, Di and Ed, and Hal is on no crew.
    North was briefed on "Boards", and Mo closed it.
    """
    mo = signed_in("manager@example.com")
    crews = {crew["details"]["name"]: crew["id"] for crew in mo.call("crews/list")}
    [boards] = mo.call("board/closed", page=1)["briefings"]
    assert boards.get("crews") is None  # The page shows that as "For the whole firm".
    assert boards["tally"] == {"step_1": 1, "step_2": 2, "step_3": 0, "waiting": 0, "cut_off": 0, "untold": 4}

    def column(heading):
        rows = csv.DictReader(mo.call("sign_off/sheet", briefing_id=boards["id"]).splitlines())
        return {row["Name"]: row[heading] for row in rows}

    def move_bo(crew):
        [bo] = [account for account in mo.call("people/list") if account["profile"]["name"] == "Bo"]
        was = bo["profile"]
        mo.call("people/update", id=bo["id"], change={"was": was, "now": was | {"crew_id": crews[crew]}})

    assert list(column("Had to hear it").values()) == ["Yes"] * 7
    move_bo("South")
    assert column("Crew")["Bo"] == "South"

    mo.call("briefings/reopen", id=boards["id"])
    mo.call("briefings/close", id=boards["id"], uncovered=4)
    move_bo("North")
    assert column("Crew")["Bo"] == "South"


for name, check in [("first_release", check_first_release), ("second_release", check_second_release)]:
    with tempfile.TemporaryDirectory() as folder:
        with zipfile.ZipFile(pathlib.Path(__file__).parent / f"samples/{name}.zip") as sample:
            sample.extractall(folder)
        with serving(folder):
            check()
