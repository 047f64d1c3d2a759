#!/usr/bin/env python3
"""Takes the largest plan through the built server: 1,000 pieces with the longest names, on pipes
that have the most lines. It undoes taking them down, and checks that both signatures are still there
after a crash."""
from support.server import invite, sign_in, start_server


def clear_largest_plan():
    rigger = sign_in("rigger")
    company, engineer = invite(rigger, "touring"), invite(rigger, "engineer")
    team = [person["id"] for person in rigger("people/list") if person["role"] == "touring"]
    booking = dict(title="Aida", company="Opera", load_in="2000-01-01", load_out="2999-01-02", team=team)
    show_id = rigger("bookings/add", booking=booking)

    # There are ten 1 kg pieces to a meter, so most lines carry 10 kg of their 11.
    lines = [dict(position=position, limit=11) for position in range(24)]
    pipes = [rigger("pipes/add", details=dict(name=f"Pipe {n}", depth=n, lines=lines, limit=250)) for n in range(5)]
    entries = [dict(name="🎭" * 80, weight=1, pipe_id=pipe, position=n / 10) for pipe in pipes for n in range(200)]

    # Those on the last pipe reach from its first line to its last.
    for entry in entries[-200:]:
        entry.update(position=11.5, width=23)
    company("pieces/add", show_id=show_id, entries=entries)

    # Taking down one piece makes the largest row, which has the plan both before and after.
    hangs = company("shows/get", id=show_id)["hangs"]
    placed = [
        dict(id=piece["id"], entry={key: piece[key] for key in piece if key != "id"} | dict(pipe_id=hang["pipe_id"]))
        for hang in hangs
        for piece in hang["pieces"]
    ]
    for gone in (placed, placed[:1]):
        company("pieces/remove", show_id=show_id, seen=gone)
        company("undo/take_back", seen=company("shows/get", id=show_id)["undoable"])
        assert company("shows/get", id=show_id)["hangs"] == hangs

    seen = company("shows/get", id=show_id)["shown"]
    assert seen["number"] == 6
    company("approvals/request", seen=seen)
    rigger("approvals/sign", seen=seen)
    engineer("approvals/sign", seen=seen)


server = start_server()
try:
    clear_largest_plan()
    server.kill()
    server.wait()
    server = start_server()
    [show] = sign_in("touring")("shows/list", is_closed=False)
    assert (show["status"], show["weight"], show["tightest"]["load"]) == ("cleared", 1_000_000, 10_000), show
finally:
    server.kill()
