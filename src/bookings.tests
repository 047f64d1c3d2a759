import tasks
import test_tabs { css }
import server/scenarios { start, wait }
import ../share/pipe { Line }
import ./approvals
import ./helpers/accounts { invited, signed_in }
import ./helpers/seasons { wait_until }
import ./helpers/setup { book, booking, change_line, listed_pipe }
import ./helpers/theaters { asking_for, cyc_theater }
import ./main { play }
import ./pipes

test "a show can't have a day that another has, not even its first or last" with scenarios {
  play(() => {
    rigger = signed_in("rigger")
    _ = rigger.send(Server.bookings.add(booking("Tempest", 8, 10)))
    next = booking("Carmen", 11, 11)
    id = rigger.send(Server.bookings.add(next))
    for (from, to) in [(5, 8), (9, 9), (10, 10), (2, 20)] {
      clashing = booking("Carmen", from, to)
      refusal = "Tempest has the stage from 2027-03-08 to 2027-03-10."
      expect rigger.send(Server.bookings.add(clashing)) fails e and e.message == refusal
      expect rigger.send(Server.bookings.update(id, Edit.of(next, clashing))) fails e
        and e.message == refusal
    }
  })
}

test "of three bookings that race for one day, just one is saved" with scenarios {
  play(() => {
    rigger = signed_in("rigger")
    replies = tasks.map_index(3, i => rigger.post_call(Server.bookings.add(booking("{i}", 5, 5))))
    expect replies.count(reply => reply.status() == 200) == 1
  })
}

test "a booking's mistakes are explained" with scenarios {
  play(() => {
    (rigger, (_, engineer_id)) = (signed_in("rigger"), invited("eli", :engineer))
    for (wrong, message) in [
      (booking("Tempest", 9, 8), "The load-out can't be before the load-in."),
      (booking("Tempest", -5, -1), "That day has already passed."),
      (
        booking("Tempest", 8, 9, [engineer_id]),
        "Only people from a touring company can be put on a show.",
      ),
    ] {
      expect rigger.send(Server.bookings.add(wrong)) fails e and e.message == message
    }
  })
}

test "editing a booking can't move it to days that have passed" with scenarios {
  play(() => {
    (rigger, was) = (signed_in("rigger"), booking("Tempest", 8, 10))
    id = rigger.send(Server.bookings.add(was))
    last_year = booking("Tempest", 8 - 365, 10 - 365)
    expect rigger.send(Server.bookings.update(id, Edit.of(was, last_year))) fails e
      and e.message == "That day has already passed."
  })
}

test "a day can be booked until it ends in the theater" with scenarios {
  play(() => {
    start(["TZ=JST-9"])
    (rigger, adding) = (signed_in("rigger"), Server.bookings.add(booking("Gala", 1, 1)))
    if each(true, false) {
      wait_until(1, "23:59")
      _ = rigger.send(adding)
    } else {
      wait_until(2, "00:00")
      expect rigger.send(adding) fails e and e.message == "That day has already passed."
    }
  })
}

test "a show that's over can still be retitled, cut short or extended past today" with scenarios {
  play(() => {
    was = booking("Tempest", 1, 3)
    id = signed_in("rigger").send(Server.bookings.add(was))
    wait(120h)
    now = each(booking("Storm", 1, 3), booking("Tempest", 1, 2), booking("Tempest", 1, 9))
    expect signed_in("rigger").send(Server.bookings.update(id, Edit.of(was, now))) == now
  })
}

test "a closed show frees its days and its pipes, and its record stays as it was" with scenarios {
  play(() => {
    theater = asking_for(10)
    (rigger, id, booking) = (theater.rigger, theater.show_id, theater.overview().booking)
    theater.sign_as(rigger)
    closing = Server.bookings.close(id, Seen.of(booking))
    expect theater.ann.send(closing) fails e and e.kind is :forbidden
    rigger.send(closing)
    record = theater.overview()

    refusal = "This show has been closed, so its record can't change."
    expect theater.hang("Sun", 1, 0) fails e and e.message == refusal
    expect theater.ask() fails e and e.message == refusal
    expect theater.sign_as(rigger) fails e and e.message == refusal
    expect rigger.send(Server.approvals.send_back(id, "No.")) fails e and e.message == refusal
    expect rigger.send(Server.history.comment(id, "Bye")) fails e and e.message == refusal
    expect rigger.send(Server.bookings.update(id, Edit.of(booking, booking))) fails e
      and e.message == refusal

    change_line(rigger, theater.pipe_id, 0, Line { position: -1, limit: 0 })
    rigger.send(Server.pipes.remove(Seen.of(listed_pipe(rigger, theater.pipe_id))))
    _ = book(rigger, "Carmen", [])
    expect theater.overview() == record
  })
}

test "a head rigger books a show, and it appears for its company" with scenarios, test_tabs {
  play(() => {
    (ann, _) = invited("ann")
    tab = signed_in("rigger").open_tab("/")
    tab.click("Book a show")
    tab.type("Title", "Tempest")
    tab.type("Touring company", "Island Players")
    tab.type("Load-in", "2027-04-02")
    tab.type("Load-out", "2027-04-05")
    tab.type("Their people", "ann")
    tab.click("ann (ann@example.com)")
    tab.click("Book it")
    expect ann.open_tab("/").texts(css("tbody tr"))
      == ["Tempest Island Players Apr 2 – Apr 5, 2027 0 kg Draft"]
  })
}

test "a run over the new year gives both years, and a run of one day gives one date"
    with scenarios, test_tabs {
  play(() => {
    theater = cyc_theater()
    tab = theater.open_in_british_english()
    tab.click("Booking")
    tab.click("Edit dates and people")
    tab.type("Title", "Kiss Me, Kate")
    tab.type("Load-in", "2027-12-30")
    tab.type("Load-out", "2028-01-02")
    tab.click("Save")
    expect tab.texts(css("hgroup p")) == ["Tempest Players · 30 Dec 2027 – 2 Jan 2028 · Revision 1"]
    tab.click("History")
    expect tab.texts(css(".history p"))[0]
      == "Head rigger updated the booking of Kiss Me, Kate, from 2027-12-30 to 2028-01-02"

    theater.edit_booking(booked => booked.load_out = booked.load_in)
    tab.reload()
    expect tab.texts(css("hgroup p")) == ["Tempest Players · 30 Dec 2027 · Revision 1"]
  })
}

test "a head rigger takes someone off a show, and later closes it" with scenarios, test_tabs {
  play(() => {
    theater = asking_for(10)
    theater.sign_as(theater.rigger)
    tab = theater.open_as(theater.rigger)
    expect tab.is_visible("For the company: ann")
    tab.click("Booking")
    tab.click("Edit dates and people")
    tab.click(css(".chip-remove"))
    tab.click("Save")
    expect theater.hang("Sun", 1, 0) fails e and e.kind is :not_found
    expect tab.texts(css(".verdict h2")) == ["Cleared to lift"]

    tab.click("Booking")
    tab.click("Close the show")
    tab.click("Close it")
    expect tab.texts(css(".verdict h2")) == ["Closed, was signed"]
    tab.click("Shows")
    expect tab.count(css("tbody tr")) == 0
    tab.click("Closed")
    expect tab.texts(css("tbody .badge")) == ["Closed, was signed"]
  })
}

test "a show that's closed before its load-in says whether it was signed"
    with scenarios, test_tabs {
  play(() => {
    (theater, was_signed) = (asking_for(10), each(true, false))
    theater.rebook(20, 22)
    if was_signed { theater.sign_as(theater.rigger) }
    theater.close()
    tab = theater.open_as(theater.rigger)
    expect tab.texts(css(".verdict h2"))
      == [if was_signed { "Closed, was signed" } else { "Closed" }]
    tab.visit("/?closed=true")
    expect tab.texts(css("tbody .badge"))
      == [if was_signed { "Closed, was signed" } else { "Closed, not cleared" }]
  })
}
