#!/usr/bin/env python3
"""Starts the built server on data that was saved before a promise could be put back.

In it Zanele promised four beds to Ann and two to Bo, and a warden has ended Ann's promise. None of
them has an account.
"""
import built_server


def check(warden):
    ids = {row["name"]: row["id"] for row in warden.call("survey/all_households")}
    assert warden.call("put_backs/offers") == []

    # The table shows a closed arrangement for only 30 days, so this one is named by its id.
    [promise] = warden.call("plans/of", id=ids["Bo"])["hosts"]
    ended = dict(promise["terms"], id=f"{ids['Ann']}-{ids['Zanele']}-1", status="ended", beds=4)
    made_up = dict(terms=ended, ended_at=promise["changed_at"], lapsing=0)
    assert warden.refusal("put_backs/put_back", seen=made_up) == (
        "That was only a request, or it was ended before promises could be put back."
    )
    assert warden.call("plans/of", id=ids["Ann"])["cover"]["safe"] == 0

    warden.call("arrangements/end", seen=promise["terms"])
    [offer] = warden.call("put_backs/offers")
    warden.call("put_backs/put_back", seen=offer)
    assert warden.call("plans/of", id=ids["Bo"])["hosts"] == [promise]


built_server.unpack_data("before_put_backs")
with built_server.running() as client:
    check(client)
