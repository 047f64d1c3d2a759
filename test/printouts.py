#!/usr/bin/env python3
"""Prints a show on A4, and reads each sheet back."""
from support.chromium import Chromium
from support.pdf import read_sheets
from support.server import invite, sign_in, start_server


def expect_named(pdf, title, revision):
    """Returns the sheets."""
    sheets = read_sheets(pdf)
    for number, sheet in enumerate(sheets, 1):
        words = "".join(run.text for run in sheet)
        assert title in words and f"Revision {revision}" in words, f"sheet {number} has: {words}"
    return sheets


def print_tempest(browser):
    rigger = sign_in("rigger")
    company = invite(rigger, "touring")
    team = [person["id"] for person in rigger("people/list") if person["role"] == "touring"]
    booking = dict(title="Tempest", company="Players", load_in="2000-01-01", load_out="2999-01-02", team=team)
    show_id = rigger("bookings/add", booking=booking)
    lines = [dict(position=position, limit=150) for position in (-7.5, -3.75, 0, 3.75, 7.5)]
    pipes = [rigger("pipes/add", details=dict(name=f"Pipe {n}", depth=n, lines=lines)) for n in range(6)]

    entries = [dict(name="Spot", weight=8, pipe_id=pipe, position=3 * n - 6) for pipe in pipes for n in range(5)]
    company("pieces/add", show_id=show_id, entries=entries)
    browser.sign_in("touring", f"/shows/{show_id}")
    browser.wait_to_show("Revision 2")
    assert len(expect_named(browser.print_on_a4(), "Tempest", 2)) > 2

    bulbs = [dict(name="Bulb", weight=(1001 + 2 * n) / 1000, pipe_id=pipes[2], position=n % 15 - 7) for n in range(200)]
    company("pieces/add", show_id=show_id, entries=bulbs)
    browser.wait_to_show("Revision 3")
    assert len(expect_named(browser.print_on_a4(), "Tempest", 3)) > 5


server = start_server()
try:
    with Chromium() as browser:
        print_tempest(browser)
finally:
    server.kill()
