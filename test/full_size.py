#!/usr/bin/env python3
"""Fills the built server's whole map, matches 1,152 households, and times what wardens open.

The map is two halves with a road between them, until a last link flags every arrangement.
"""
import built_server

SIDE = 24


def draw_map(warden):
    blocks = {
        (column, row): warden.call(
            "blocks/add", square={"column": column, "row": row}, name=f"Block {column}-{row}"
        )
        for row in range(SIDE)
        for column in range(SIDE)
    }
    for (column, row), block in blocks.items():
        if (column + 1, row) in blocks and column + 1 != SIDE // 2:
            warden.call("blocks/link", one=block, other=blocks[column + 1, row])
        if (column, row + 1) in blocks:
            warden.call("blocks/link", one=block, other=blocks[column, row + 1])
    links = [(link["first"], link["second"]) for link in warden.call("blocks/map")["links"]]
    for block in blocks.values():
        neighbours = [first + second - block for first, second in links if block in (first, second)]
        warden.call("blocks/mark_surveyed", id=block, neighbours=neighbours)
    return blocks


def register(warden, block, beds):
    details = dict(name=f"Home {block}", block=block, people=4, beds=beds, door="Blue", phone="", needs="")
    return warden.call("households/register_at_door", details=details)


def check(warden):
    blocks = draw_map(warden)
    for (column, row), block in blocks.items():
        guest = register(warden, block, beds=0)
        host = register(warden, blocks[SIDE - 1 - column, row], beds=6)
        warden.call("arrangements/ask", guest_id=guest, host_id=host, beds=4)
    for entry in warden.timed("survey/all_arrangements"):
        warden.call("arrangements/accept", seen=entry["terms"], beds=4)

    pairs = SIDE * SIDE
    assert len(warden.timed("blocks/map")["blocks"]) == pairs
    assert len(warden.timed("survey/all_households")) == 2 * pairs
    assert len(warden.timed("survey/roll_call", block=1)) == pairs
    assert warden.timed("plans/of", id=guest)["cover"]["safe"] == 4
    assert warden.timed("matching/search", guest_id=host, name="", limit=30)["total"] == pairs // 2
    assert warden.timed("matching/search", guest_id=host, name="é" * 60, limit=30)["total"] == 0
    assert sum(tally["safe"] for tally in warden.timed("survey/overview")["tallies"]) == 4 * pairs

    was = warden.call("households/to_edit", id=guest)["details"]
    warden.timed("households/update", id=guest, change=dict(was=was, now=dict(was, people=1)))
    assert [row["surplus"] for row in warden.call("survey/overview")["with_surplus"]] == [3]
    promise = warden.call("plans/of", id=guest)["hosts"][0]["terms"]
    warden.timed("arrangements/give_back", seen=promise, beds=3)

    # That household grows again and is promised the rest, which it then doesn't need.
    warden.call("households/update", id=guest, change=dict(was=dict(was, people=1), now=was))
    warden.call("arrangements/ask", guest_id=guest, host_id=host, beds=3)
    warden.timed("arrangements/accept", seen=warden.call("plans/of", id=guest)["hosts"][1]["terms"], beds=3)
    warden.call("households/update", id=guest, change=dict(was=was, now=dict(was, people=1)))
    warden.timed("arrangements/close_unneeded", seen=warden.call("plans/of", id=guest)["hosts"][1]["terms"])

    def all_promises():
        return [it for it in warden.call("survey/all_arrangements") if it["terms"]["status"] == "accepted"]

    promises = all_promises()
    assert len(promises) == pairs
    for entry in promises:
        warden.call("arrangements/end", seen=entry["terms"])
    first, *rest = warden.timed("put_backs/offers")
    warden.timed("put_backs/put_back", seen=first)
    for offer in rest:
        warden.call("put_backs/put_back", seen=offer)
    assert all_promises() == promises

    across = dict(one=blocks[SIDE // 2 - 1, 0], other=blocks[SIDE // 2, 0])
    assert warden.timed("blocks/link", **across) == pairs
    assert warden.call("survey/overview")["flagged"]["total"] == pairs

    visits = warden.timed("visits/list")
    assert len(visits) == 2 * pairs and all(visit["has_warning"] for visit in visits)
    for visit in visits:
        warden.call("visits/mark_told", seen=visit["news"])
    assert warden.call("visits/list") == []
    warden.timed("blocks/unlink", **across)
    assert warden.timed("survey/overview")["to_visit"]["total"] == 2 * pairs

    # Each host is four people too, and has two beds left. One has five, since three were given back.
    proposal = warden.timed("proposals/draw_up")
    assert proposal["placed"] == 2 * pairs + 3
    assert warden.timed("rounds/send", requests=built_server.requests_in(proposal)) == []
    was = warden.call("households/to_edit", id=host)["details"]
    warden.timed("households/update", id=host, change=dict(was=was, now=dict(was, beds=1)))
    assert {entry["terms"]["status"] for entry in warden.call("plans/of", id=host)["guests"]} == {"accepted", "unneeded", "lapsed"}


with built_server.running() as client:
    check(client)
