#!/usr/bin/env python3
"""Fills the built server's whole map, matches 1,152 households, and times what wardens open.

The map is two halves with a road between them, until a last link flags every arrangement.
"""
import http.client
import json
import os
import subprocess
import time

SIDE = 24
SLOWEST_READ = 5.0  # in seconds, which leaves room for a busy machine


class Client:
    def __init__(self):
        self.connection = http.client.HTTPConnection("127.0.0.1", int(os.environ["PORT"]), timeout=30)
        self.headers = {"content-type": "application/json", "origin": os.environ["URL"]}

    def call(self, export, /, **arguments):
        self.connection.request("POST", f"/_calls/{export}", json.dumps(arguments), self.headers)
        reply = self.connection.getresponse()
        body = reply.read()
        assert reply.status == 200, f"{export} got {reply.status}: {body}"
        if cookie := reply.getheader("set-cookie"):
            self.headers["cookie"] = cookie.split(";")[0]
        return json.loads(body)

    def timed(self, export, /, **arguments):
        start = time.monotonic()
        result = self.call(export, **arguments)
        seconds = time.monotonic() - start
        print(f"{export}: {seconds * 1000:.0f} ms")
        assert seconds < SLOWEST_READ, f"{export} took {seconds:.1f} s"
        return result


def sign_in():
    for _ in range(300):
        try:
            client = Client()
            client.call("account/sign_in", email="admin@example.com", password="a-long-password")
            return client
        except ConnectionError:
            time.sleep(0.1)
    raise SystemExit("The server didn't start.")


def draw_map(warden):
    blocks = {
        (column, row): warden.call(
            "blocks/add", square={"column": column, "row": row}, name=f"Block {column}-{row}"
        )
        for row in range(SIDE)
        for column in range(SIDE)
    }
    for (column, row), block in blocks.items():
        if (column + 1, row) in blocks and column + 1 != SIDE // 2:
            warden.call("blocks/link", one=block, other=blocks[column + 1, row])
        if (column, row + 1) in blocks:
            warden.call("blocks/link", one=block, other=blocks[column, row + 1])
    links = [(link["first"], link["second"]) for link in warden.call("blocks/map")["links"]]
    for block in blocks.values():
        neighbours = [first + second - block for first, second in links if block in (first, second)]
        warden.call("blocks/mark_surveyed", id=block, neighbours=neighbours)
    return blocks


def register(warden, block, beds):
    details = dict(name=f"Home {block}", block=block, people=4, beds=beds, door="Blue", phone="", needs="")
    return warden.call("households/register_at_door", details=details)


def check(warden):
    blocks = draw_map(warden)
    for (column, row), block in blocks.items():
        guest = register(warden, block, beds=0)
        host = register(warden, blocks[SIDE - 1 - column, row], beds=6)
        warden.call("arrangements/ask", guest_id=guest, host_id=host, beds=4)
    for entry in warden.timed("survey/all_arrangements"):
        warden.call("arrangements/accept", seen=entry["terms"], beds=4)

    pairs = SIDE * SIDE
    assert len(warden.timed("blocks/map")["blocks"]) == pairs
    assert len(warden.timed("survey/all_households")) == 2 * pairs
    assert len(warden.timed("survey/roll_call", block=1)) == pairs
    assert warden.timed("plans/of", id=guest)["cover"]["safe"] == 4
    assert warden.timed("matching/search", guest_id=host, name="", limit=30)["total"] == pairs // 2
    assert warden.timed("matching/search", guest_id=host, name="é" * 60, limit=30)["total"] == 0
    assert sum(tally["safe"] for tally in warden.timed("survey/overview")["tallies"]) == 4 * pairs

    across = dict(one=blocks[SIDE // 2 - 1, 0], other=blocks[SIDE // 2, 0])
    assert warden.timed("blocks/link", **across) == pairs
    assert warden.call("survey/overview")["flagged"]["total"] == pairs


def main():
    settings = dict(os.environ, ADMIN_EMAIL="admin@example.com", ADMIN_PASSWORD="a-long-password")
    with open("server.log", "w") as log:
        server = subprocess.Popen([os.environ["PROGRAM"]], env=settings, stdout=log, stderr=log)
    try:
        check(sign_in())
    finally:
        server.terminate()
        server.wait()


main()
