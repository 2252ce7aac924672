#!/usr/bin/env python3
"""Starts the built server on data that was saved before a visit had the time of its latest news.

In it Zanele promised Gogo two beds, and changed her door two seconds later. Neither has an account.
"""
import built_server

JOINED = "2027-01-09T10:01:20.879Z"


def check(warden):
    def rows():
        return {row["name"]: row for row in warden.call("visits/list")}

    gogo, zanele = rows()["Gogo"], rows()["Zanele"]
    gogo_id = gogo["news"]["household_id"]
    assert gogo["since"] == gogo["news"]["at"] == JOINED
    assert warden.call("plans/of", id=gogo_id)["news_at"] == JOINED
    warden.call("visits/mark_told", seen=zanele["news"])

    [promise] = warden.call("plans/of", id=gogo_id)["hosts"]
    warden.call("arrangements/decline", seen=promise["terms"])
    plan = warden.call("plans/of", id=gogo_id)
    assert list(rows()) == ["Gogo"] and rows()["Gogo"]["since"] == JOINED
    assert rows()["Gogo"]["news"]["at"] == plan["news_at"] == plan["hosts"][0]["changed_at"] != JOINED


built_server.unpack_data("before_news_times")
with built_server.running() as client:
    check(client)
