#!/usr/bin/env python3
"""Matches 1,200 households without accounts in one round, on the built server.

They have 3,600 people and 3,594 spare beds, in four blocks with no links.
"""
import collections

import built_server


def check(warden):
    blocks = [warden.call("blocks/add", square={"column": n, "row": 0}, name="ABCD"[n]) for n in range(4)]
    for block in blocks:
        warden.call("blocks/mark_surveyed", id=block, neighbours=[])
    for n in range(1200):
        details = dict(name=f"Home {n}", block=blocks[n % 4], people=1 + n % 5, beds=n % 7)
        warden.call("households/register_at_door", details=dict(details, door="Blue", phone="", needs=""))

    proposal = warden.timed("proposals/draw_up")
    requests = built_server.requests_in(proposal)
    hosts_of = collections.Counter(request["guest_id"] for request in requests)
    assert proposal["placed"] == 3594 and sum(it["people"] for it in proposal["short"]) == 6
    assert sum(count > 1 for count in hosts_of.values()) <= 120

    assert warden.timed("rounds/send", requests=requests) == []
    assert len(warden.timed("rounds/send", requests=requests)) == len(requests)
    for entry in warden.call("survey/all_arrangements"):
        warden.call("arrangements/accept", seen=entry["terms"], beds=entry["terms"]["beds"])
    assert sum(tally["safe"] for tally in warden.call("survey/overview")["tallies"]) == 3594


with built_server.running() as client:
    check(client)
