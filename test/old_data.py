#!/usr/bin/env python3
"""Starts the built server on data that was saved before confirmations kept a name.

The first release wrote samples/first_release.zip. Mo is its manager, and North has Fay, Ann, Bo and
Gus. "Ties" has gone from Mo to Fay to Ann to Bo, and all three have confirmed.
"""
import csv
import pathlib
import tempfile
import zipfile

from built_server import serving, signed_in


def check():
    mo = signed_in("manager@example.com")
    people = {account["profile"]["name"]: account for account in mo.call("people/list")}
    [ties] = mo.call("board/show")["briefings"]
    assert ties["tally"] == {"step_1": 1, "step_2": 1, "step_3": 1, "waiting": 0, "cut_off": 0, "untold": 1}

    def rename(name, new_name):
        was = people[name]["profile"]
        mo.call("people/update", id=people[name]["id"], change={"was": was, "now": was | {"name": new_name}})

    def row_of(name):
        rows = csv.DictReader(mo.call("sign_off/sheet", briefing_id=ties["id"]).splitlines())
        [row] = [row for row in rows if row["Name"] == name]
        return row["Status"], row["Confirmed as"]

    def history():
        return mo.call("network/of_briefing", id=ties["id"])["history"]

    # Confirming it a second time mustn't give an old confirmation a name.
    signed_in("bo@example.com").call("tellings/confirm", id=history()[2]["id"])
    rename("Bo", "Bob")
    assert row_of("Bob") == ("Covered", "")

    fay, gus = signed_in("fay@example.com"), signed_in("gus@example.com")
    said = fay.call("reading/talk", id=ties["id"])["wording"]
    fay.call("tellings/record", briefing_id=ties["id"], said=said, listeners=[people["Gus"]["id"]])
    gus.call("tellings/confirm", id=history()[3]["id"])
    rename("Gus", "Angus")
    assert row_of("Angus") == ("Covered", "Gus")
    assert [entry.get("former_name") for entry in history()] == [None, None, None, "Gus"]


with tempfile.TemporaryDirectory() as folder:
    with zipfile.ZipFile(pathlib.Path(__file__).parent / "samples/first_release.zip") as sample:
        sample.extractall(folder)
    with serving(folder):
        check()
