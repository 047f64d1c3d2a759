import test_tabs
import server/scenarios { checkpoint, last_as_reply, set_peer, wait }
import ./approvals
import ./helpers/accounts { invited }
import ./helpers/changes { Change, call_for }
import ./helpers/mailboxes { mail_after, told }
import ./helpers/seasons { signed_season, unsigned_season, wait_until }
import ./helpers/theaters { Theater, asking_for }
import ./history
import ./main { play }
import ./show { Standing }

with scenarios

test "each step is mailed to those whom it concerns, and never to another company" {
  play(() => {
    (theater, (eli, _)) = (Theater(), invited("eli", :engineer))
    _ = (invited("sam", :crew), invited("bo"))
    expect mail_after(() => theater.hang("Moon", 90, -4)).is_empty()
    expect mail_after(() => theater.ask())
      == told(["rigger", "eli"], 2, "is waiting for your signature")
    expect mail_after(() => theater.sign_as(eli)).is_empty()
    expect mail_after(() => theater.sign_as(theater.rigger))
      == told(["sam", "ann"], 2, "has all its signatures")
    expect mail_after(() => theater.hang("Sun", 1, 0))
      == told(["rigger", "sam"], 3, "is no longer cleared to lift")
  })
}

test "a company hears that its plan was sent back, and an engineer isn't asked about a light one" {
  play(() => {
    (theater, _) = (asking_for(10), invited("eli", :engineer))
    sending_back = Server.approvals.send_back(theater.show_id, "Weigh it.")
    expect mail_after(() => theater.rigger.send(sending_back))
      == told(["ann"], 3, "has been sent back")
    expect mail_after(() => theater.ask()) == told(["rigger"], 3, "is waiting for your signature")
  })
}

test "the company and the crew hear that a cleared show has been called off" {
  play(() => {
    (theater, _) = (asking_for(10), invited("sam", :crew))
    theater.sign_as(theater.rigger)
    expect mail_after(() => theater.close())
      == told(["sam", "ann"], 2, "is no longer cleared to lift")
  })
}

// Each thing that can be done to a show once its company has asked, apart from signing.
type Step = change(Change) | send_back | close | extend | postpone | comment | ask_again

fn each_step() -> Step {
  others: List<Step> = [:send_back, :close, :extend, :postpone, :comment, :ask_again]
  steps = Change.all.map(change => Step.change(change)) + others
  steps[each(0..steps.size)]
}

fn take_step(step: Step, theater: Theater) {
  (rigger, id) = (theater.rigger, theater.show_id)
  match step {
    :change(change) => expect call_for(change, theater).send().status() == 200
    :send_back => rigger.send(Server.approvals.send_back(id, "Weigh it."))
    :close => theater.close()
    :extend => theater.rebook(1, 12)
    :postpone => theater.rebook(2, 3)
    :comment => rigger.send(Server.history.comment(id, "Hello"))
    :ask_again => theater.ask()
  }
}

test "the crew is mailed just when their screen stops saying that a show is cleared"
    with test_tabs {
  set_time_limit(2m)
  play(() => {
    (theater, (sam, _), was_cleared) = (asking_for(10), invited("sam", :crew), each(true, false))
    if was_cleared { theater.sign_as(theater.rigger) }
    to_crew = mail_after(() => take_step(each_step(), theater)).filter(it => it.starts_with("sam"))
    if was_cleared and not theater.open_as(sam).is_visible("Cleared to lift") {
      expect to_crew
        == told(["sam"], theater.overview().shown.number, "is no longer cleared to lift")
    } else {
      expect to_crew.is_empty()
    }
  })
}

// Returns the subjects that Sam gets, if the mail relay is down while these steps are taken.
fn mail_after_outage(steps: fn()) -> List<Text> {
  wait(1m)
  set_peer("smtp", :down)
  since = checkpoint()
  steps()
  set_peer("smtp", :ok)
  wait(1h)
  since.outgoing_calls("MAIL sam@example.com").map(sent => sent.header("subject"))
}

test "news of a clearance isn't delivered once it has been canceled" {
  play(() => {
    (theater, _) = (asking_for(10), invited("sam", :crew))
    subjects = mail_after_outage(() => {
      theater.sign_as(theater.rigger)
      wait(30m)
      theater.hang("Ship", 900, 0)
    })

    expect subjects == ["Tempest is no longer cleared to lift"]
  })
}

test "after an outage, the crew hears of a clearance just if it still stands" with test_tabs {
  set_time_limit(2m)
  play(() => {
    (theater, (sam, _)) = (asking_for(10), invited("sam", :crew))
    subjects = mail_after_outage(() => {
      theater.sign_as(theater.rigger)
      is_signed_twice = each(false, true)
      if is_signed_twice {
        take_step(:send_back, theater)
        theater.ask()
        theater.sign_as(theater.rigger)
      }

      take_step(each_step(), theater)
    })

    is_cleared = theater.open_as(sam).is_visible("Cleared to lift")
    expect subjects.count(it => it == "Tempest has all its signatures")
      == if is_cleared { 1 } else { 0 }
    expect is_cleared or subjects.has("Tempest is no longer cleared to lift")
  })
}

test "news of a clearance isn't delivered after the run, or after its dates have moved again" {
  play(() => {
    (theater, _) = (asking_for(10), invited("sam", :crew))
    (is_by_dates, is_moved) = (each(true, false), each(true, false))
    only_day = if is_by_dates { 9 } else { 1 }
    theater.rebook(only_day, only_day)
    if is_by_dates { theater.sign_as(theater.rigger) }
    subjects = mail_after_outage(() => {
      if is_by_dates { theater.rebook(1, 1) } else { theater.sign_as(theater.rigger) }
      if is_moved { theater.rebook(9, 9) } else { wait(15h) }
    })

    expect subjects.join("") == if is_moved { "Tempest is no longer cleared to lift" } else { "" }
  })
}

test "letters are saved and owned by the names that earlier releases gave them" {
  names = [
    "needs_rigger", "needs_engineer", "cleared", "no_longer_cleared", "sent_back",
    "cleared_by_dates",
  ]
  for i, news in News.all {
    expect json.decode<News>("\"{names[i]}\"") == news and owner("id", news) == "id {names[i]}"
  }
}

// ## A show's days

test "the mail that a show has all its signatures gives its days" {
  play(() => {
    (season, since) = (unsigned_season(), checkpoint())
    season.aida.sign_as(season.rigger)
    wait(1m)
    expect last_as_reply(since.outgoing_calls("MAIL sam@example.com")).body.lines()[..2] == [
      "As of revision 2, Aida has all its signatures.",
      "It may be lifted only from 2027-03-03 to 2027-03-07, by the theater's clock.",
    ]
  })
}

test "a change of dates keeps the signatures, and is mailed just if it starts or ends a clearance" {
  play(() => {
    aida = signed_season().aida
    signatures = aida.overview().signatures
    ended = told(["sam", "ann"], 2, "is no longer cleared to lift", title: "Aida")
    started = told(["sam", "ann"], 2, "has new dates, and is now cleared to lift", title: "Aida")
    moves: List<(Int, Int, Standing, List<Text>)> = [
      (20, 22, :before_load_in, ended),
      (3, 7, :cleared, started),
      (3, 6, :cleared, []),
      (3, 3, :run_is_over, ended),
      (5, 7, :before_load_in, []),
      (4, 4, :cleared, started),
    ]

    wait_until(4, "00:00")
    for (from, to, status, letters) in moves {
      expect mail_after(() => aida.rebook(from, to)) == letters
      moved = aida.overview()
      expect moved.status == status and moved.shown.number == 2 and moved.signatures == signatures
    }
  })
}

test "a waiting letter doesn't clear a show that has ended, and then been booked for later" {
  play(() => {
    aida = signed_season().aida
    wait_until(1, "23:50")
    subjects = mail_after_outage(() => {
      aida.rebook(1, 1)
      wait_until(2, "00:00")
      aida.rebook(3, 7)
    })

    expect subjects.is_empty()
  })
}

test "losing the signatures, or being closed, is mailed even before load-in" {
  play(() => {
    (boheme, is_closed) = (signed_season().boheme, each(false, true))
    wait_until(2, "12:00")
    letters = mail_after(() => {
      if is_closed { boheme.close() } else { boheme.change(boheme.entry("Lamp", 71, -4)) }
    })

    revision = if is_closed { 2 } else { 3 }
    expect letters.has("sam: As of revision {revision}, Boheme is no longer cleared to lift.")
    wait_until(8, "12:00")
    expect boheme.overview().status == if is_closed { :closed_signed } else { :draft }
  })
}
