"""Starts the built server for a script, and calls it as the coordinator."""
import contextlib
import http.client
import json
import os
import pathlib
import subprocess
import tarfile
import time

SLOWEST_READ = 5.0  # in seconds, which leaves room for a busy machine


class Client:
    def __init__(self):
        self.connection = http.client.HTTPConnection("127.0.0.1", int(os.environ["PORT"]), timeout=30)
        self.headers = {"content-type": "application/json", "origin": os.environ["URL"]}

    def post(self, export, arguments):
        self.connection.request("POST", f"/_calls/{export}", json.dumps(arguments), self.headers)
        reply = self.connection.getresponse()
        return reply, reply.read()

    def refusal(self, export, /, **arguments):
        reply, body = self.post(export, arguments)
        assert reply.status == 400, f"{export} got {reply.status}: {body}"
        return json.loads(body)["message"]

    def call(self, export, /, **arguments):
        reply, body = self.post(export, arguments)
        assert reply.status == 200, f"{export} got {reply.status}: {body}"
        if cookie := reply.getheader("set-cookie"):
            self.headers["cookie"] = cookie.split(";")[0]
        return json.loads(body)

    def timed(self, export, /, **arguments):
        start = time.monotonic()
        result = self.call(export, **arguments)
        seconds = time.monotonic() - start
        print(f"{export}: {seconds * 1000:.0f} ms")
        assert seconds < SLOWEST_READ, f"{export} took {seconds:.1f} s"
        return result


def requests_in(proposal):
    return [
        dict(guest_id=line["guest"]["id"], host_id=line["host"]["id"], beds=line["beds"])
        for line in proposal["lines"]
    ]


def unpack_data(name):
    with tarfile.open(pathlib.Path(__file__).parent / f"data/{name}.tar.gz") as archive:
        pathlib.Path("data").mkdir()
        for member in archive:
            pathlib.Path("data", member.name).write_bytes(archive.extractfile(member).read())


def sign_in():
    for _ in range(300):
        try:
            client = Client()
            client.call("account/sign_in", email="admin@example.com", password="a-long-password")
            return client
        except ConnectionError:
            time.sleep(0.1)
    raise SystemExit("The server didn't start.")


@contextlib.contextmanager
def running():
    settings = dict(os.environ, ADMIN_EMAIL="admin@example.com", ADMIN_PASSWORD="a-long-password")
    with open("server.log", "w") as log:
        server = subprocess.Popen([os.environ["PROGRAM"]], env=settings, stdout=log, stderr=log)
    try:
        yield sign_in()
    finally:
        server.terminate()
        server.wait()
