#!/usr/bin/env python3
"""Prints a show on A4 in each way that someone might, and reads every sheet back."""
import re
from collections import Counter

from support.chromium import Chromium
from support.pdf import read_sheets
from support.server import invite, sign_in, start_server


def print_named(title, revision, **options):
    """Every sheet has to give the title and revision, clear of all that's under them. Returns the sheets."""
    sheets = read_sheets(browser.print_on_a4(**options))
    wanted = f"{title}·Revision{revision}".replace(" ", "")
    for number, sheet in enumerate(sheets, 1):
        runs = sorted((run for run in sheet if run.text.strip()), key=lambda run: round(run.bottom))
        words = ""
        while runs and not words.endswith(wanted):
            last = runs.pop(0)
            words += last.text.replace(" ", "")
        assert words in (wanted, f"StageRigging{wanted}"), f"sheet {number} starts: {words[:200]}"
        assert runs and all(run.top > last.bottom for run in runs), f"sheet {number} has: {runs[:5]}"
    return sheets


def words_on(sheets):
    return "".join(run.text for sheet in sheets for run in sheet)


def print_every_way():
    rigger = sign_in("rigger")
    company = invite(rigger, "touring")
    team = [person["id"] for person in rigger("people/list") if person["role"] == "touring"]
    booking = dict(title="Tempest", company="Players", load_in="2000-01-01", load_out="2999-01-02", team=team)
    show_id = rigger("bookings/add", booking=booking)
    lines = [dict(position=position, limit=150) for position in (-7.5, -3.75, 0, 3.75, 7.5)]
    pipes = [rigger("pipes/add", details=dict(name=f"Pipe {n}", depth=n, lines=lines)) for n in range(6)]

    spots = [dict(name="Spot", weight=8, pipe_id=pipe, position=3 * n - 6) for pipe in pipes for n in range(5)]
    company("pieces/add", show_id=show_id, entries=spots)
    browser.sign_in("touring", f"/shows/{show_id}")
    browser.wait_to_show("Revision 2")
    plan = print_named("Tempest", 2)
    assert len(plan) > 2

    # A form or a question has nothing that's saved, so the plan is printed in its place.
    for opening in ("Hang a piece", "Paste a list", "Undo"):
        browser.click(opening)
        browser.wait_until("document.querySelector(':modal')")
        assert words_on(print_named("Tempest", 2)) == words_on(plan), opening
        browser.click("Cancel")
        browser.wait_until("!document.querySelector(':modal')")

    # This pipe's drawing and its list each run over several sheets.
    weights = [(1001 + 2 * n) / 1000 for n in range(200)]
    bulbs = [dict(name="Bulb", weight=weight, pipe_id=pipes[2], position=n % 7) for n, weight in enumerate(weights)]
    company("pieces/add", show_id=show_id, entries=bulbs)
    browser.wait_to_show("Revision 3")
    no_margins = dict(marginTop=0, marginBottom=0, marginLeft=0, marginRight=0)
    for options in ({}, no_margins, dict(landscape=True)):
        sheets = print_named("Tempest", 3, **options)
        assert len(sheets) > 6

        # One that was cut in two by a sheet's end would be on both sheets.
        printed = Counter(re.findall(r"1\.\d\d\d(?= kg(?:Bulb| at))", words_on(sheets)))
        assert printed == {str(weight): 2 for weight in weights}, printed

    for tab, shown in (("Pieces", "Position"), ("Lines", "Margin"), ("History", "hung 200 pieces")):
        browser.click(tab)
        browser.wait_to_show(shown)
        print_named("Tempest", 3, landscape=True)

    browser.run("window.print = () => { window.wasPrinted = true }")
    browser.click("Print")
    browser.wait_until("window.wasPrinted")
    assert len(print_named("Tempest", 3)) > 6

    company("approvals/request", seen=company("shows/get", id=show_id)["shown"])
    browser.sign_in("rigger", f"/shows/{show_id}")
    browser.wait_to_show("Sign as head rigger")
    browser.click("Send back")
    browser.wait_to_show("What has to change?")
    assert "What has to change?" not in words_on(print_named("Tempest", 3))

    longest = "W" * 80
    rigger("bookings/update", id=show_id, change=dict(was=booking, now=booking | dict(title=longest)))
    browser.wait_to_show(longest)
    print_named(longest, 3)


server = start_server()
try:
    with Chromium() as browser:
        print_every_way()
finally:
    server.kill()
