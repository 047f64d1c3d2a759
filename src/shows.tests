// Which shows each person is given, and what the list says of them.
import test_tabs
import server/scenarios { wait }
import ./helpers/accounts { invited, signed_in }
import ./helpers/setup { book, booking }
import ./helpers/theaters { Theater, asking_for, busy_theater }
import ./main { play }
import ./roles { Role }

with scenarios, test_tabs

test "a company sees only its own shows, and the house sees them all" {
  play(() => {
    (rigger, (ann, ann_id)) = (signed_in("rigger"), invited("ann"))
    (house, _) = invited("bo", each(Role.crew, Role.engineer))
    _ = (book(rigger, "Tempest", [ann_id]), book(rigger, "Carmen", []))
    expect ann.send(Server.shows.list(false)).map(it => it.title) == ["Tempest"]
    expect house.send(Server.shows.list(false)).map(it => it.title) == ["Tempest", "Carmen"]
    for other in [ann, house] {
      expect other.send(Server.bookings.add(booking("Mine", 50, 51))) fails e
        and e.kind is :forbidden
    }
  })
}

test "another company is told only that it isn't on the show" {
  play(() => {
    tab = busy_theater().open_as(invited("bo").0)
    expect tab.is_visible("There's no such show, or you aren't on it.")
    expect not tab.received_text().contains("Tempest")
  })
}

test "the list points out a show that's over but still open" {
  play(() => {
    _ = Theater()
    wait(300h)
    expect signed_in("rigger").open_tab("/").is_visible("Over, but not closed yet")
  })
}

test "a tab that an earlier release opened is told all that today's is" {
  play(() => {
    theater = asking_for(10)
    theater.sign_as(theater.rigger)
    if each(false, true) { theater.hang("Sun", 5, 0) }
    current = theater.ann.post_call(Server.shows.get(theater.show_id))
    earlier = theater.ann.post_call(Server.shows.overview(theater.show_id))
    expect earlier.body == `{"revision":` + "{current.int_at("shown.number")}," + current.body[1..]
  })
}
