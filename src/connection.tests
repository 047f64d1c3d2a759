// A screen that has lost the server mustn't say that a show is cleared.
import test_server
import test_tabs { BrowserTab, css }
import server/scenarios { becomes_true, consistently, kill, main_host, start, wait }
import ./approvals
import ./helpers/screens { looks_cleared }
import ./helpers/seasons { signed_season, wait_until }
import ./helpers/theaters { asking_for }
import ./main { play }

with scenarios, test_tabs

const no_connection = "Can't confirm: no connection"

fn dismiss_notices(tab: BrowserTab) {
  if tab.is_visible("Dismiss") { tab.click("Dismiss") }
}

test "an offline screen and its printout stop saying that a show is cleared" {
  play(() => {
    season = signed_season()
    wait_until(4, "12:00")
    tab = season.aida.open_as(season.sam)
    tab.set_network(:offline)
    wait(10s)
    dismiss_notices(tab)
    for is_paper in [true, false] {
      tab.set_printing(is_paper)
      expect tab.texts(css(".verdict h2")) == [no_connection] and not looks_cleared(tab)
    }

    season.rigger.send(Server.approvals.send_back(season.aida.show_id, "Weigh it."))
    tab.set_network(:ok)
    expect consistently(15s, () => not looks_cleared(tab))
    expect tab.texts(css(".verdict h2")) == ["Sent back"]
  })
}

// The browser itself only knows of the first.
type Outage = offline | lost_calls | crash | silence

fn begin(outage: Outage, tab: BrowserTab) {
  match outage {
    :offline => tab.set_network(:offline)
    :lost_calls => tab.set_network(:lost_request(test_server.every_time), only: "/_calls/")
    :crash => kill()
    :silence => main_host().pause(90s)
  }
}

test "no screen clears a show from when it notices any outage until it's up to date again" {
  set_time_limit(3m)
  play(() => {
    theater = asking_for(10)
    theater.sign_as(theater.rigger)
    tab = if each(true, false) { theater.ann.open_tab("/") } else { theater.open_as(theater.ann) }

    expect looks_cleared(tab)

    outage = Outage.all[each(0..Outage.all.size)]
    begin(outage, tab)
    wait(if outage is :silence { 45s } else { 10s })
    dismiss_notices(tab)
    expect consistently(35s, () => tab.is_visible(no_connection) and not looks_cleared(tab))

    if outage is :crash { start([]) }
    if outage is :silence { wait(10s) }
    is_sent_back = outage is not :silence and each(true, false)
    if is_sent_back {
      theater.rigger.send(Server.approvals.send_back(theater.show_id, "No."))
    }

    tab.set_network(:ok)
    if is_sent_back {
      expect consistently(20s, () => not looks_cleared(tab)) and tab.is_visible("Sent back")
    } else {
      expect becomes_true(20s, () => tab.is_visible("Cleared to lift"))
    }
  })
}

test "a connection that half returns, or comes and goes, doesn't bring back an old clearance" {
  set_time_limit(3m)
  play(() => {
    theater = asking_for(10)
    theater.sign_as(theater.rigger)
    tab = theater.open_as(theater.ann)
    begin(:lost_calls, tab)
    wait(10s)
    dismiss_notices(tab)

    still_lost = each("/_calls/shows/get", "/_calls/pipes/list", "/_calls/live")
    tab.set_network(:lost_request(test_server.every_time), only: still_lost, optional: true)
    wait(each(1s, 3s, 20s))
    begin(:lost_calls, tab)
    wait(15s)
    expect tab.is_visible(no_connection) and not looks_cleared(tab)

    theater.rigger.send(Server.approvals.send_back(theater.show_id, "No."))
    tab.set_network(:lost_request(test_server.every_time), only: still_lost, optional: true)
    expect consistently(20s, () => not looks_cleared(tab))
  })
}

test "nothing that's done during an outage brings back a clearance" {
  set_time_limit(3m)
  play(() => {
    theater = asking_for(10)
    theater.sign_as(theater.rigger)
    tab = theater.ann.open_tab("/")
    tab.click("Tempest")
    tab.click("History")
    tab.type("Your comment", "Going up.")
    begin(:lost_calls, tab)
    match each("Comment", "Hang a piece", "Shows", "Back") {
      "Back" => tab.back()
      button => tab.click(button)
    }

    wait(10s)
    tab.press("escape")
    expect consistently(1m, () => not looks_cleared(tab))
  })
}
