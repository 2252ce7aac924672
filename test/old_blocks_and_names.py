#!/usr/bin/env python3
"""Starts the built server on data that was saved before there were surveys, visits or visible names.

In it Gogo, in Taps, has two beds with a host in Church. The host's name and door, and the name of a
third block, are only a direction mark. Neither household has an account.
"""
import built_server

MARK = "\u200e"


def check(warden):
    blocks = warden.call("blocks/map")["blocks"]
    assert [(block["name"], block["is_surveyed"]) for block in blocks] == [
        ("Taps", True), ("Church", True), (MARK, True),
    ]
    assert warden.call("visits/list") == []
    gogo, host = warden.call("survey/all_households")
    assert (gogo["name"], gogo["standing"], host["name"]) == ("Gogo", "covered", MARK)

    was = warden.call("households/to_edit", id=host["id"])["details"]
    warden.call("households/update", id=host["id"], change=dict(was=was, now=dict(was, door="Red")))
    assert [visit["name"] for visit in warden.call("visits/list")] == ["Gogo"]
    warden.call("blocks/rename", id=3, name=dict(was=MARK, now="Clinic"))


built_server.unpack_data("before_surveys")
with built_server.running() as client:
    check(client)
