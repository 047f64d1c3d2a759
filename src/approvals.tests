// Asking for signatures, giving them, and sending a plan back. canceling.tests has what a change
// does to them.
import test_tabs { css }
import server/scenarios { kill, start, wait }
import ../share/arranging { Entry }
import ../share/pipe { Line }
import ../share/units { Limit, Weight }
import ./helpers/accounts { invited }
import ./helpers/races { race }
import ./helpers/screens { comes_to_say }
import ./helpers/setup { change_line }
import ./helpers/theaters { Theater, asking_for, cyc_theater, limited_cyc, with_cloth }
import ./main { play }
import ./people
import ./shows

with scenarios

test "a plan that's close to a limit is cleared only once the engineer has signed too" {
  play(() => {
    (theater, (eli, _), (rae, _)) =
      (asking_for(80), invited("eli", :engineer), invited("rae", :rigger))
    theater.sign_as(theater.rigger)
    expect theater.sign_as(rae) fails e and e.message == "That signature has already been given."
    expect theater.overview().status == :waiting
    theater.sign_as(eli)
    kill()
    start([])
    expect theater.overview().status == :cleared and theater.signers() == ["Head rigger", "eli"]
  })
}

test "from 80% of a pipe's own limit to all of it, an engineer signs too" {
  play(() => {
    (weight, is_close) = each((Weight(399.999), false), (Weight(400), true), (Weight(500), true))
    (theater, (eli, _)) = (limited_cyc(500, weight), invited("eli", :engineer))
    theater.ask()
    theater.sign_as(theater.rigger)
    expect theater.overview().status == if is_close { :waiting } else { :cleared }
    expect (theater.sign_as(eli) fails _) == not is_close
    expect theater.overview().status == :cleared
  })
}

test "the rigger alone clears a cloth that would be over at one point" {
  play(() => {
    theater = with_cloth()
    expect theater.loads() == [22_500, 45_000, 45_000, 45_000, 22_500]
    theater.ask()
    theater.sign_as(theater.rigger)
    expect theater.overview().status == :cleared

    theater.change(Entry { ..theater.cloth(), width: 0 })
    expect theater.loads() == [0, 0, 180_000, 0, 0] and theater.overview().status == :over_limit
    expect theater.story()[1].text == "hung Cloth (180 kg, 15 m wide, Cyc, center)"
    expect theater.story().last()?.text
      == "changed Cloth (180 kg, 15 m wide, Cyc, center) to Cloth (180 kg, 0 m wide, Cyc, center)"
  })
}

test "a cloth can be signed beside a line that's out of service, until it enters that span" {
  play(() => {
    theater = with_cloth()
    change_line(theater.rigger, theater.pipe_id, 0, Line { position: -7.5, limit: 0 })
    theater.change(Entry { ..theater.cloth(), width: 11.25, position: 1.875 })
    expect theater.loads() == [0, 30_000, 60_000, 60_000, 30_000]
    theater.ask()
    theater.sign_as(theater.rigger)
    expect theater.overview().status == :cleared

    theater.change(Entry { ..theater.cloth(), width: 11.25, position: 1.825 })
    expect theater.loads()[0] == 5 and theater.overview().status == :over_limit
  })
}

test "each person is offered just the signature that the server takes from them" {
  play(() => {
    (theater, role) = (
      asking_for(each(Weight(10), Weight(90))),
      each(Role.touring, Role.crew, Role.engineer, Role.rigger),
    )
    person = if role is :touring { copy theater.ann } else { invited("bo", role).0 }
    lines = person.send(Server.shows.get(theater.show_id)).signatures
    is_close = theater.placed("Moon").entry.weight == 90
    expect lines.map(it => it.may_sign) == [role == :rigger, role == :engineer and is_close]
    expect lines.any(it => it.may_sign) != (theater.sign_as(person) fails _)
    is_refused = person.send(Server.approvals.send_back(theater.show_id, "No.")) fails _
    expect is_refused == (role is :touring | :crew)
  })
}

test "an engineer who is made head rigger can't sign a second time" {
  play(() => {
    (theater, (eli, eli_id)) = (asking_for(90), invited("eli", :engineer))
    theater.sign_as(eli)
    theater.rigger.send(Server.people.set_role(eli_id, :rigger))
    expect theater.sign_as(eli) fails e and e.message.contains("two different people")
  })
}

test "nobody can ask while the plan is empty" with test_tabs {
  play(() => {
    theater = cyc_theater()
    tab = theater.open_as(theater.ann)
    expect tab.is_visible("Hang a piece") and not tab.is_visible("Ask for signatures")
    expect theater.ask() fails e and e.message == "Hang something before you ask for signatures."
    expect theater.overview().shown.number == 1
  })
}

test "asking twice is recorded once, and a light plan takes no engineer's signature" {
  play(() => {
    (theater, (eli, _)) = (cyc_theater(), invited("eli", :engineer))
    theater.hang("Lamp", 10, 0)
    theater.ask()
    theater.ask()
    expect theater.story().count(it => it.text == "asked for signatures") == 1
    expect theater.sign_as(eli) fails e
      and e.message
        == "No line or pipe is close to its limit, so this plan doesn't need an engineer."
  })
}

test "nobody can ask for a signature, or give one, over a limit" {
  play(() => {
    (theater, (eli, _)) = (asking_for(90), invited("eli", :engineer))
    change_line(theater.rigger, theater.pipe_id, 0, Line { position: -4, limit: 89.999 })
    expect theater.ask() fails e and e.message.starts_with("A line or pipe is over its limit")
    for signer in [eli, copy theater.rigger] {
      expect theater.sign_as(signer) fails e
        and e.message.starts_with("A line or pipe is over its limit")
    }
  })
}

test "nobody can ask or sign a gram over a pipe's limit, though every line is within its own" {
  play(() => {
    theater = limited_cyc(500, 500.001)
    expect theater.overview().hangs[0].loads().all(load => load < 150_000)
    expect theater.ask() fails e and e.message.starts_with("A line or pipe is over its limit")

    theater.set_limit(500.001)
    theater.ask()
    theater.set_limit(each(Limit(500), Limit(0)))
    for signer in [invited("eli", :engineer).0, copy theater.rigger] {
      expect theater.sign_as(signer) fails e and e.message.starts_with("A line or pipe is over")
    }
  })
}

test "two signatures that race each other are both kept" {
  set_time_limit(3m)
  play(() => {
    (theater, (eli, _)) = (asking_for(90), invited("eli", :engineer))
    signing = Server.approvals.sign(theater.on_screen())
    (rigger, engineer) =
      race(theater.rigger.new_call(signing), eli.new_call(signing), each(-1s, -1ms, 0s, 1ms, 1s))
    expect rigger.status() == 200 and engineer.status() == 200
    expect theater.overview().status == :cleared and theater.signers() == ["Head rigger", "eli"]
  })
}

test "sending a plan back withdraws its signature, and a late one can't undo that" {
  play(() => {
    (theater, (eli, _)) = (asking_for(10), invited("eli", :engineer))
    signing = Server.approvals.sign(theater.on_screen())
    theater.rigger.send(signing)
    eli.send(Server.approvals.send_back(theater.show_id, "Weigh the moon."))
    expect theater.overview().objection == "Weigh the moon." and theater.signers().is_empty()
    expect theater.sign_as(theater.rigger) fails e and e.message.contains("hasn't asked")
    theater.ask()
    expect theater.rigger.send(signing) fails e and e.code == "changed_elsewhere"
  })
}

test "a plan that's already been sent back keeps its first reason" {
  play(() => {
    (theater, (eli, _)) = (cyc_theater(), invited("eli", :engineer))
    theater.hang("Lamp", 10, 0)
    theater.ask()
    theater.rigger.send(Server.approvals.send_back(theater.show_id, "Weigh it."))
    expect eli.send(Server.approvals.send_back(theater.show_id, "Move it.")) fails e
      and e.message == "This plan is already back with its company."
    expect theater.overview().objection == "Weigh it." and theater.overview().shown.number == 3
  })
}

// ## Through the page

test "a company watches its plan gather both signatures" with test_tabs {
  play(() => {
    (theater, (eli, _)) = (Theater(), invited("eli", :engineer))
    theater.hang("Moon", 90, -4)
    (company, rigger) = (theater.open_as(theater.ann), theater.open_as(theater.rigger))
    expect not rigger.is_visible("Sign as head rigger")
    company.click("Ask for signatures")
    rigger.click("Sign as head rigger")
    expect rigger.is_visible(
      "It hangs 90 kg. The tightest is First electric, line 1, at 90% of its limit."
    )
    rigger.click("Sign it")
    expect rigger.texts(css(".signatures p")) == ["Head rigger", "Not signed"]
    expect comes_to_say(rigger, "Awaiting signatures")
    expect rigger.has_text(css(".verdict"), "It still has to be signed by the engineer.")

    engineer = eli.open_tab("/")
    engineer.click("Tempest is waiting for your signature.")
    expect engineer.texts(css(".strained li > *")) == ["First electric, line 1", "10 kg to spare"]
    engineer.click("Sign as engineer")
    engineer.click("Sign it")
    expect comes_to_say(company, "Cleared to lift")

    change_line(theater.rigger, theater.pipe_id, 0, Line { position: -4, limit: 85 })
    expect comes_to_say(company, "Over a limit") and comes_to_say(rigger, "Over a limit")
    expect company.texts(css(".signatures p")) == ["Not signed", "Not signed"]
    expect company.is_visible("5 kg over") and not rigger.is_visible("Sign as head rigger")
  })
}

test "a signature is recorded once, whatever the network does" with test_tabs {
  play(() => {
    theater = asking_for(10)
    tab = theater.open_as(theater.rigger)
    tab.click("Sign as head rigger")
    tab.set_network(each(:lost_request(1), :lost_reply(1), :repeat(5s)))
    tab.click("Sign it")
    wait(45s)
    expect comes_to_say(tab, "Cleared to lift") and not tab.has_text(css("body"), "already")
    expect theater.story().count(it => it.kind is :signature) == 1
  })
}

test "the reason for sending a plan back stays in view until the company asks again"
    with test_tabs {
  play(() => {
    theater = asking_for(10)
    rigger = theater.open_as(theater.rigger)
    rigger.click("Send back")
    rigger.type("What has to change?", "Add the cable.")
    rigger.click("Send it back")
    theater.hang("Cable", 5, 0)
    company = theater.open_as(theater.ann)
    expect company.texts(css(".verdict blockquote")) == ["Add the cable."]
    company.click("Ask for signatures")
    expect company.count(css(".verdict blockquote")) == 0
  })
}

test "each person's screens have just the buttons that are theirs" with test_tabs {
  play(() => {
    (theater, role) = (asking_for(10), each(Role.touring, Role.crew, Role.engineer, Role.rigger))
    tab = theater.open_as(if role is :touring { copy theater.ann } else { invited("bo", role).0 })
    expect tab.texts(css(".tools button, .sign-off button")).join(", ") == match role {
      :touring => "Print, Paste a list, Hang a piece"
      :crew => "Print"
      :engineer => "Print, Send back"
      :rigger => "Print, Booking, Sign as head rigger, Send back"
    }

    tab.click("Shows")
    expect tab.is_visible("Tempest is waiting for your signature.") == (role is :rigger)
  })
}
