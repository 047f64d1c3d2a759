#!/usr/bin/env python3
"""Starts on data that the release at 4633e2b saved, and that today's rules wouldn't let a scene save.

It has two pipes, "LX 1" and the same with two spaces. Tempest is signed for a 10 kg Lamp on the first.
Carmen was booked with a right-to-left override at the start of its title."""
import os
import tarfile

from support.chromium import Chromium
from support.server import sign_in, start_server


def lower_a_limit(pipe, limit):
    """This goes through the form, which has to send the name back just as it was."""
    browser.run(f"document.querySelector('[aria-label=\"Change {pipe}\"]').click()")
    browser.click("Edit")
    browser.type("Limit of line 1", str(limit))
    browser.click("Save")
    browser.wait_to_show(f"{limit} kg")


def use_twin_pipes():
    rigger = sign_in("rigger")
    tempest, carmen = rigger("shows/list", is_closed=False)
    assert tempest["status"] == "cleared", tempest

    browser.sign_in("rigger", f"/shows/{carmen['id']}?tab=history")
    browser.wait_to_show("\u2068booked Carmen\u2069, from 3000-03-01 to 3000-03-03")
    browser.click("Pipes")
    browser.wait_to_show("Add a pipe")
    lower_a_limit("LX 1", 90)
    lower_a_limit("LX  1", 80)
    first, second = rigger("pipes/list")
    assert [listed["pipe"]["lines"][0]["limit"] for listed in (first, second)] == [90, 80]

    browser.sign_in("touring", f"/shows/{tempest['id']}")
    browser.wait_to_show("Paste a list")
    browser.click("Paste a list")
    browser.type("Rows", "Spot, light, 8, LX 1, 0")
    browser.click("Hang them all")
    browser.wait_to_show("fits more than one pipe")

    was = second["pipe"] | dict(limit=None)
    rigger("pipes/update", id=second["id"], change=dict(was=was, now=was | dict(name="LX 2")))
    browser.wait_to_show("1 piece, 8 kg in all")
    browser.click("Hang them all")
    browser.wait_to_show("2 pieces, 18 kg")
    assert [hang["pipe_id"] for hang in rigger("shows/get", id=tempest["id"])["hangs"]] == [first["id"]]


with tarfile.open(os.path.join(os.path.dirname(__file__), "support/twin_pipes.tar.xz")) as saved:
    saved.extractall("data")

server = start_server()
try:
    with Chromium() as browser:
        use_twin_pipes()
finally:
    server.kill()
