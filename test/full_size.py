#!/usr/bin/env python3
"""Fills the built server's whole map, matches 1,152 households, and times what wardens open.

The map is two halves with a road between them, until a link across it flags every arrangement.
"""
import built_server

SIDE = 24
PAIRS = SIDE * SIDE  # Each block has a guest, whose host lives across the road.


def draw_map(warden):
    blocks = {
        (column, row): warden.call(
            "blocks/add", square={"column": column, "row": row}, name=f"Block {column}-{row}"
        )
        for row in range(SIDE)
        for column in range(SIDE)
    }
    for (column, row), block in blocks.items():
        if (column + 1, row) in blocks and column + 1 != SIDE // 2:
            warden.call("blocks/link", one=block, other=blocks[column + 1, row])
        if (column, row + 1) in blocks:
            warden.call("blocks/link", one=block, other=blocks[column, row + 1])
    links = [(link["first"], link["second"]) for link in warden.call("blocks/map")["links"]]
    for block in blocks.values():
        neighbours = [first + second - block for first, second in links if block in (first, second)]
        warden.call("blocks/mark_surveyed", id=block, neighbours=neighbours)
    return blocks


def register(warden, block, beds):
    details = dict(name=f"Home {block}", block=block, people=4, beds=beds, door="Blue", phone="", needs="")
    return warden.call("households/register_at_door", details=details)


def change(warden, household, **changes):
    was = warden.call("households/to_edit", id=household)["details"]
    warden.timed("households/update", id=household, change=dict(was=was, now=dict(was, **changes)))


def stays_of(warden, guest):
    return [entry["terms"] for entry in warden.call("plans/of", id=guest)["hosts"]]


def all_promises(warden):
    return [it for it in warden.call("survey/all_arrangements") if it["terms"]["status"] == "accepted"]


def match_by_hand(warden, blocks):
    """Has each guest promised four of its host's six beds, and returns the last such pair."""
    for (column, row), block in blocks.items():
        guest = register(warden, block, beds=0)
        host = register(warden, blocks[SIDE - 1 - column, row], beds=6)
        warden.call("arrangements/ask", guest_id=guest, host_id=host, beds=4)
    for entry in warden.timed("survey/all_arrangements"):
        warden.call("arrangements/accept", seen=entry["terms"], beds=4)
    return guest, host


def read_each_screen(warden, guest, host):
    assert len(warden.timed("blocks/map")["blocks"]) == PAIRS
    assert len(warden.timed("survey/all_households")) == 2 * PAIRS
    assert len(warden.timed("survey/roll_call", block=1)) == PAIRS
    assert warden.timed("plans/of", id=guest)["cover"]["safe"] == 4
    assert warden.timed("matching/search", guest_id=host, name="", limit=30)["total"] == PAIRS // 2
    assert warden.timed("matching/search", guest_id=host, name="é" * 60, limit=30)["total"] == 0
    assert sum(tally["safe"] for tally in warden.timed("survey/overview")["tallies"]) == 4 * PAIRS


def give_back_three_beds(warden, guest):
    change(warden, guest, people=1)
    assert [row["surplus"] for row in warden.call("survey/overview")["with_surplus"]] == [3]
    warden.timed("arrangements/give_back", seen=stays_of(warden, guest)[0], beds=3)


def close_a_second_promise(warden, guest, host):
    """The guests grow again and are promised the rest, which they then don't need."""
    change(warden, guest, people=4)
    warden.call("arrangements/ask", guest_id=guest, host_id=host, beds=3)
    warden.timed("arrangements/accept", seen=stays_of(warden, guest)[1], beds=3)
    change(warden, guest, people=1)
    warden.timed("arrangements/close_unneeded", seen=stays_of(warden, guest)[1])


def end_and_put_back_every_promise(warden):
    promises = all_promises(warden)
    assert len(promises) == PAIRS
    for entry in promises:
        warden.call("arrangements/end", seen=entry["terms"])
    first, *rest = warden.timed("put_backs/offers")
    warden.timed("put_backs/put_back", seen=first)
    for offer in rest:
        warden.call("put_backs/put_back", seen=offer)
    assert all_promises(warden) == promises


def link_the_halves_and_visit_everyone(warden, blocks):
    """The link is removed again at the end."""
    across = dict(one=blocks[SIDE // 2 - 1, 0], other=blocks[SIDE // 2, 0])
    assert warden.timed("blocks/link", **across) == PAIRS
    assert warden.call("survey/overview")["flagged"]["total"] == PAIRS

    visits = warden.timed("visits/list")
    assert len(visits) == 2 * PAIRS and all(visit["has_warning"] for visit in visits)
    for visit in visits:
        warden.call("visits/mark_told", seen=visit["news"])
    assert warden.call("visits/list") == []
    warden.timed("blocks/unlink", **across)
    assert warden.timed("survey/overview")["to_visit"]["total"] == 2 * PAIRS


def match_the_hosts_in_a_round(warden):
    """Each host is four people too, and has two beds left. One has five, since three were given back."""
    proposal = warden.timed("proposals/draw_up")
    assert proposal["placed"] == 2 * PAIRS + 3
    assert warden.timed("rounds/send", requests=built_server.requests_in(proposal)) == []


def let_requests_lapse(warden, host):
    change(warden, host, beds=1)
    statuses = {entry["terms"]["status"] for entry in warden.call("plans/of", id=host)["guests"]}
    assert statuses == {"accepted", "unneeded", "lapsed"}


def check(warden):
    """Each step begins with the settlement as the one before left it."""
    blocks = draw_map(warden)
    guest, host = match_by_hand(warden, blocks)
    read_each_screen(warden, guest, host)
    give_back_three_beds(warden, guest)
    close_a_second_promise(warden, guest, host)
    end_and_put_back_every_promise(warden)
    link_the_halves_and_visit_everyone(warden, blocks)
    match_the_hosts_in_a_round(warden)
    let_requests_lapse(warden, host)


with built_server.running() as client:
    check(client)
