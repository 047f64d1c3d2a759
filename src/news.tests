import calls { Seen }
import server/scenarios { checkpoint, last_as_reply, wait }
import ./approvals { ask, asking_for, sign_as }
import ./main { play }
import ./people { invited }
import ./pieces { Theater }
import ./bookings

with scenarios

// Returns who is mailed because of a step, with the first line of their last mail.
fn mail_after(step: fn()) -> List<Text> {
  wait(1m)
  since = checkpoint()
  step()
  wait(1m)
  ["rigger", "eli", "sam", "ann", "bo"].filter_map(name => {
    sent = since.outgoing_calls("MAIL {name}@example.com")
    if sent.is_empty() { none } else { some("{name}: {last_as_reply(sent).body.lines()[0]}") }
  })
}

fn told(names: [Str], revision: Int, words: Str) -> List<Text> {
  names.map(name => "{name}: As of revision {revision}, Tempest {words}.")
}

test "each step is mailed to those whom it concerns, and never to another company" {
  play(() => {
    (theater, (eli, _)) = (Theater(), invited("eli", :engineer))
    _ = (invited("sam", :crew), invited("bo"))
    expect mail_after(() => theater.hang("Moon", 90, -4)).is_empty()
    expect mail_after(() => ask(theater))
      == told(["rigger", "eli"], 2, "is waiting for your signature")
    expect mail_after(() => sign_as(eli, theater)).is_empty()
    expect mail_after(() => sign_as(theater.rigger, theater))
      == told(["sam", "ann"], 2, "has all its signatures")
    expect mail_after(() => theater.hang("Sun", 1, 0))
      == told(["rigger", "sam"], 3, "is no longer cleared to lift")
  })
}

test "a company hears that its plan was sent back, and an engineer isn't asked about a light one" {
  play(() => {
    (theater, _) = (asking_for(10), invited("eli", :engineer))
    sending_back = Server.approvals.send_back(theater.show_id, "Weigh it.")
    expect mail_after(() => theater.rigger.send(sending_back))
      == told(["ann"], 3, "has been sent back")
    expect mail_after(() => ask(theater)) == told(["rigger"], 3, "is waiting for your signature")
  })
}

fn close(theater: Theater) {
  theater.rigger.send(Server.bookings.close(theater.show_id, Seen.of(theater.overview().booking)))
}

test "the company and the crew hear that a cleared show has been called off" {
  play(() => {
    (theater, _) = (asking_for(10), invited("sam", :crew))
    sign_as(theater.rigger, theater)
    expect mail_after(() => close(theater))
      == told(["sam", "ann"], 2, "is no longer cleared to lift")
  })
}
