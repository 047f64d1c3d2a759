// When a show is cleared to lift, in a theater that's nine hours ahead of UTC.
import test_server
import test_tabs { BrowserTab, css }
import server/scenarios { becomes_true, checkpoint, consistently, kill, main_host, start, wait }
import ./approvals
import ./bookings
import ./helpers/accounts { signed_in }
import ./helpers/screens { looks_cleared }
import ./helpers/seasons { signed_season, unsigned_season, wait_until }
import ./helpers/setup { booking }
import ./helpers/theaters { asking_for }
import ./main { play }

with scenarios, test_tabs

test "of two signed shows that would overload a line together, only today's is cleared" {
  play(() => {
    season = signed_season()
    wait_until(7, "12:00")
    expect season.sam.open_tab("/").texts(css("tbody .badge"))
      == ["Cleared to lift", "Signed, not before load-in"]
  })
}

// What a signed show that has these days should say on that one.
fn verdict_on(day: Int, load_in: Int, load_out: Int) -> Text {
  if day < load_in { return "Signed, not before load-in" }
  if day > load_out { "Signed, run is over" } else { "Cleared to lift" }
}

test "at each end of every day, the list, the screen and the printout clear just that day's show" {
  set_time_limit(3m)
  play(() => {
    season = signed_season()
    wait(1m)
    since = checkpoint()
    for day in 2..=11 {
      for clock in ["00:00", "23:59"] {
        wait_until(day, clock)
        (tab, verdict) = (season.sam.open_tab("/"), verdict_on(day, 3, 7))
        expect tab.texts(css("tbody .badge")) == [verdict, verdict_on(day, 8, 10)]
        expect tab.count(css("tbody .success")) == if 3 <= day <= 10 { 1 } else { 0 }
        tab.click("Aida")
        for is_paper in [false, true] {
          tab.set_printing(is_paper)
          expect tab.texts(css(".verdict h2")) == [verdict]
          expect tab.has_text(css(".verdict"), "Mar 3 – Mar 7, 2027")
          expect looks_cleared(tab) == (3 <= day <= 7)
        }

        tab.close()
      }
    }

    expect since.outgoing_calls("MAIL").is_empty()
  })
}

test "a plan can be signed until its load-out day ends in the theater" {
  play(() => {
    season = unsigned_season()
    if each(true, false) {
      wait_until(7, "23:59")
      season.aida.sign_as(season.rigger)
    } else {
      wait_until(8, "00:00")
      expect not season.aida.overview().signatures.any(it => it.may_sign)
      expect season.aida.sign_as(season.rigger) fails e and e.message.contains("dates have passed")
    }
  })
}

test "a day can be booked until it ends in the theater" {
  play(() => {
    start(["TZ=JST-9"])
    (rigger, adding) = (signed_in("rigger"), Server.bookings.add(booking("Gala", 1, 1)))
    if each(true, false) {
      wait_until(1, "23:59")
      _ = rigger.send(adding)
    } else {
      wait_until(2, "00:00")
      expect rigger.send(adding) fails e and e.message == "That day has already passed."
    }
  })
}

// The browsers are in UTC, where it's still March 7.
test "screens that were left open are right within a minute of the theater's midnight" {
  play(() => {
    (season, is_hidden) = (signed_season(), each(false, true))
    wait_until(7, "23:59")
    (list, screen) = (season.sam.open_tab("/", browser: "desk"), season.aida.open_as(season.sam))
    expect looks_cleared(screen)
    if is_hidden { screen.hide() }
    wait_until(8, "00:01")
    expect list.texts(css("tbody .badge")) == ["Signed, run is over", "Cleared to lift"]
    expect screen.texts(css(".verdict h2")) == ["Signed, run is over"]
  })
}

test "a show's screen names the zone that the server was last started in, and goes by it" {
  play(() => {
    season = signed_season()
    wait_until(3, "00:00")
    tab = season.aida.open_as(season.sam)
    expect tab.is_visible("Time zone: JST, UTC+09:00") and looks_cleared(tab)
    start(["TZ=UTC"])
    tab.reload()
    expect tab.is_visible("Time zone: UTC") and not looks_cleared(tab)
  })
}

test "the history doesn't say that a signature ahead of load-in cleared the show" {
  play(() => {
    expect signed_season().aida.story().last()?.text
      == "signed as rigger, which gave the show all its signatures"
  })
}

// ## A screen that has lost the server

const no_connection = "Can't confirm: no connection"

fn dismiss_notices(tab: BrowserTab) {
  if tab.is_visible("Dismiss") { tab.click("Dismiss") }
}

test "an offline screen and its printout stop saying that a show is cleared" {
  play(() => {
    season = signed_season()
    wait_until(4, "12:00")
    tab = season.aida.open_as(season.sam)
    tab.set_network(:offline)
    wait(10s)
    dismiss_notices(tab)
    for is_paper in [true, false] {
      tab.set_printing(is_paper)
      expect tab.texts(css(".verdict h2")) == [no_connection] and not looks_cleared(tab)
    }

    season.rigger.send(Server.approvals.send_back(season.aida.show_id, "Weigh it."))
    tab.set_network(:ok)
    expect consistently(15s, () => not looks_cleared(tab))
    expect tab.texts(css(".verdict h2")) == ["Sent back"]
  })
}

// The browser itself only knows of the first.
type Outage = offline | lost_calls | crash | silence

fn begin(outage: Outage, tab: BrowserTab) {
  match outage {
    :offline => tab.set_network(:offline)
    :lost_calls => tab.set_network(:lost_request(test_server.every_time), only: "/_calls/")
    :crash => kill()
    :silence => main_host().pause(90s)
  }
}

test "no screen clears a show from when it notices any outage until it's up to date again" {
  set_time_limit(3m)
  play(() => {
    theater = asking_for(10)
    theater.sign_as(theater.rigger)
    tab = if each(true, false) { theater.ann.open_tab("/") } else { theater.open_as(theater.ann) }

    expect looks_cleared(tab)

    outage = Outage.all[each(0..Outage.all.size)]
    begin(outage, tab)
    wait(if outage is :silence { 45s } else { 10s })
    dismiss_notices(tab)
    expect consistently(35s, () => tab.is_visible(no_connection) and not looks_cleared(tab))

    if outage is :crash { start([]) }
    if outage is :silence { wait(10s) }
    is_sent_back = outage is not :silence and each(true, false)
    if is_sent_back {
      theater.rigger.send(Server.approvals.send_back(theater.show_id, "No."))
    }

    tab.set_network(:ok)
    if is_sent_back {
      expect consistently(20s, () => not looks_cleared(tab)) and tab.is_visible("Sent back")
    } else {
      expect becomes_true(20s, () => tab.is_visible("Cleared to lift"))
    }
  })
}

test "a connection that half returns, or comes and goes, doesn't bring back an old clearance" {
  set_time_limit(3m)
  play(() => {
    theater = asking_for(10)
    theater.sign_as(theater.rigger)
    tab = theater.open_as(theater.ann)
    begin(:lost_calls, tab)
    wait(10s)
    dismiss_notices(tab)

    still_lost = each("/_calls/shows/overview", "/_calls/pipes/list", "/_calls/live")
    tab.set_network(:lost_request(test_server.every_time), only: still_lost, optional: true)
    wait(each(1s, 3s, 20s))
    begin(:lost_calls, tab)
    wait(15s)
    expect tab.is_visible(no_connection) and not looks_cleared(tab)

    theater.rigger.send(Server.approvals.send_back(theater.show_id, "No."))
    tab.set_network(:lost_request(test_server.every_time), only: still_lost, optional: true)
    expect consistently(20s, () => not looks_cleared(tab))
  })
}

test "nothing that's done during an outage brings back a clearance" {
  set_time_limit(3m)
  play(() => {
    theater = asking_for(10)
    theater.sign_as(theater.rigger)
    tab = theater.ann.open_tab("/")
    tab.click("Tempest")
    tab.click("History")
    tab.type("Your comment", "Going up.")
    begin(:lost_calls, tab)
    match each("Comment", "Hang a piece", "Shows", "Back") {
      "Back" => tab.back()
      button => tab.click(button)
    }

    wait(10s)
    tab.press("escape")
    expect consistently(1m, () => not looks_cleared(tab))
  })
}
