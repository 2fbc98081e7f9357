"""What the scripts share: starting the built server, and calling it as the page does."""
import contextlib
import http.cookiejar
import json
import os
import re
import subprocess
import time
import urllib.error
import urllib.request

PASSWORD = "a-long-password"
URL = os.environ["URL"]


class Client:
    def __init__(self):
        cookies = urllib.request.HTTPCookieProcessor(http.cookiejar.CookieJar())
        self.opener = urllib.request.build_opener(urllib.request.ProxyHandler({}), cookies)

    def call(self, export, **arguments):
        headers = {"content-type": "application/json", "origin": URL}
        request = urllib.request.Request(f"{URL}/_calls/{export}", json.dumps(arguments).encode(), headers)
        try:
            return json.loads(self.opener.open(request, timeout=30).read() or "null")
        except urllib.error.HTTPError as refusal:
            raise SystemExit(f"{export} got {refusal.code}: {refusal.read().decode()}")


def wait_for(what, attempt):
    for _ in range(300):
        try:
            if result := attempt():
                return result
        except OSError:
            pass
        time.sleep(0.1)
    raise SystemExit(f"gave up waiting for {what}")


def signed_in(email):
    client = Client()
    client.call("account/sign_in", email=email, password=PASSWORD)
    return client


def invite(manager, name, crew_id, is_foreman):
    profile = {"name": name, "crew_id": crew_id, "is_foreman": is_foreman}
    manager.call("people/invite", email=f"{name}@example.com", profile=profile)


def accept_invitation(name, log_path):
    link = re.compile(rf"{name}@example\.com.*?/reset#([\w-]+)", re.DOTALL)
    code = wait_for(f"{name}'s invitation", lambda: link.search(open(log_path).read()))[1]
    Client().call("reset/set_password", code=code, password=PASSWORD)
    return signed_in(f"{name}@example.com")


@contextlib.contextmanager
def serving(folder):
    """Runs the server on folder/data, and yields the path of its log."""
    settings = {
        "DATA": f"{folder}/data",
        "SMTP": "log",
        "ADMIN_EMAIL": "manager@example.com",
        "ADMIN_PASSWORD": PASSWORD,
    }
    with open(f"{folder}/log", "w") as log:
        server = subprocess.Popen([os.environ["PROGRAM"]], env=os.environ | settings, stdout=log, stderr=log)
        try:
            wait_for("the server", lambda: Client().opener.open(f"{URL}/healthz"))
            yield log.name
        finally:
            server.terminate()
            server.wait()
