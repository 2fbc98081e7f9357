#!/usr/bin/env python3
"""Runs the built server with a large firm, and checks its figures and how fast it answers.

There are 20 crews of 15, and 10 open briefings. The manager tells each foreman, who tells the crew.
Only the foremen sign in, since hashing a password is slow, so the crews are left to confirm.
"""
import http.cookiejar
import json
import os
import re
import subprocess
import tempfile
import time
import urllib.error
import urllib.request

CREWS, CREW_SIZE, BRIEFINGS = 20, 15, 10
PASSWORD = "a-long-password"
URL = os.environ["URL"]


class Client:
    def __init__(self):
        cookies = urllib.request.HTTPCookieProcessor(http.cookiejar.CookieJar())
        self.opener = urllib.request.build_opener(urllib.request.ProxyHandler({}), cookies)

    def call(self, export, **arguments):
        headers = {"content-type": "application/json", "origin": URL}
        request = urllib.request.Request(f"{URL}/_calls/{export}", json.dumps(arguments).encode(), headers)
        try:
            return json.loads(self.opener.open(request, timeout=30).read() or "null")
        except urllib.error.HTTPError as refusal:
            raise SystemExit(f"{export} got {refusal.code}: {refusal.read().decode()}")


def wait_for(what, attempt):
    for _ in range(300):
        try:
            if result := attempt():
                return result
        except OSError:
            pass
        time.sleep(0.1)
    raise SystemExit(f"gave up waiting for {what}")


def signed_in(email):
    client = Client()
    client.call("account/sign_in", email=email, password=PASSWORD)
    return client


def invite(manager, name, crew_id, is_foreman):
    profile = {"name": name, "crew_id": crew_id, "is_foreman": is_foreman}
    manager.call("people/invite", email=f"{name}@example.com", profile=profile)


def accept_invitation(name, log_path):
    link = re.compile(rf"{name}@example\.com.*?/reset#([\w-]+)", re.DOTALL)
    code = wait_for(f"{name}'s invitation", lambda: link.search(open(log_path).read()))[1]
    Client().call("reset/set_password", code=code, password=PASSWORD)
    return signed_in(f"{name}@example.com")


def set_up_crew(manager, number, log_path):
    crew_id = manager.call("crews/add", details={"name": f"Crew {number}", "site": ""})
    invite(manager, f"foreman{number}", crew_id, True)
    foreman = accept_invitation(f"foreman{number}", log_path)
    for hand in range(1, CREW_SIZE):
        invite(manager, f"hand{number}-{hand}", crew_id, False)
    return crew_id, foreman


def spread_briefing(manager, crews, accounts, title):
    wording = {"title": title, "script": "x" * 3000}
    briefing_id = manager.call("briefings/write", details={"wording": wording, "due": None})

    def record(teller, is_listener):
        listeners = [account["id"] for account in accounts if is_listener(account["profile"])]
        teller.call("tellings/record", briefing_id=briefing_id, said=wording, listeners=listeners)

    record(manager, lambda person: person["is_foreman"])
    for crew_id, foreman in crews:
        foreman.call("tellings/confirm", id=foreman.call("board/show")["pending"][0]["id"])
        record(foreman, lambda person: person.get("crew_id") == crew_id and not person["is_foreman"])
    return briefing_id


def timed(client, export, **arguments):
    start = time.monotonic()
    result = client.call(export, **arguments)
    seconds = time.monotonic() - start
    print(f"{export}: {seconds * 1000:.0f} ms")
    assert seconds < 5, f"{export} is too slow"
    return result


def check(log_path):
    wait_for("the server", lambda: Client().opener.open(f"{URL}/healthz"))
    manager = signed_in("manager@example.com")
    crews = [set_up_crew(manager, number, log_path) for number in range(CREWS)]
    accounts = timed(manager, "people/list")
    ids = [spread_briefing(manager, crews, accounts, f"Briefing {n}") for n in range(BRIEFINGS)]

    crew_id, foreman = crews[0]
    tallies = [briefing["tally"] for briefing in timed(foreman, "board/show")["briefings"]]
    assert [(it["step_1"], it["waiting"]) for it in tallies] == [(20, 280)] * BRIEFINGS
    assert len(timed(foreman, "crew_cover/show", crew_id=crew_id)["briefings"][0]["gaps"]) == 14
    assert len(timed(foreman, "network/of_briefing", id=ids[0])["nodes"]) == 301
    assert [crew["uncovered"] for crew in timed(manager, "crew_cover/overview")] == [14] * CREWS


with tempfile.TemporaryDirectory() as folder:
    settings = {
        "DATA": f"{folder}/data",
        "SMTP": "log",
        "ADMIN_EMAIL": "manager@example.com",
        "ADMIN_PASSWORD": PASSWORD,
    }
    with open(f"{folder}/log", "w") as log:
        server = subprocess.Popen([os.environ["PROGRAM"]], env=os.environ | settings, stdout=log, stderr=log)
        try:
            check(log.name)
        finally:
            server.terminate()
            server.wait()
