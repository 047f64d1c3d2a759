// A change cancels the signatures, and a signature from a screen that it outdated is refused.
// restoring.tests has screens from before an earlier copy of the data was put back.
import calls { Edit }
import test_tabs { css }
import server/scenarios { becomes_true, wait }
import ../share/arranging { Entry }
import ../share/pipe { Line, PipeDetails }
import ./approvals
import ./helpers/accounts { invited }
import ./helpers/changes { Change, call_for }
import ./helpers/races { race }
import ./helpers/screens { comes_to_say }
import ./helpers/setup { add_pipe, change_line, listed_pipe }
import ./helpers/theaters { Theater, asking_for, cyc_theater, with_cloth }
import ./main { play }
import ./pipes
import ./plan { Refusal }

with scenarios

test "the smallest change cancels both signatures, and outdates every screen" {
  play(() => {
    (theater, (eli, _)) = (asking_for(90), invited("eli", :engineer))
    signing = Server.approvals.sign(theater.on_screen())
    for signer in [copy eli, copy theater.rigger] { signer.send(signing) }
    expect call_for(Change.all[each(0..Change.all.size)], theater).send().status() == 200
    expect theater.signers().is_empty() and theater.overview().status != :cleared
    for signer in [eli, copy theater.rigger] {
      expect signer.send(signing) fails e and e.message.starts_with("This plan has changed since")
    }
  })
}

test "a save that changes nothing, or a change to another pipe, leaves the signatures" {
  play(() => {
    theater = asking_for(10)
    theater.sign_as(theater.rigger)
    theater.change(theater.placed("Moon").entry)
    change_line(theater.rigger, theater.pipe_id, 0, Line { position: -4, limit: 100 })
    change_line(theater.rigger, add_pipe(theater.rigger, "Cyc"), 0, Line { position: -1, limit: 0 })
    theater.ask()
    expect theater.overview().status == :cleared
  })
}

test "changing a booking doesn't outdate a signer's screen" {
  play(() => {
    theater = asking_for(10)
    signing = Server.approvals.sign(theater.on_screen())
    theater.rebook(20, 22)
    theater.rigger.send(signing)
    expect theater.overview().status == :before_load_in
  })
}

test "a lowered limit and the signature that it cancels are saved together, or not at all" {
  set_time_limit(3m)
  play(() => {
    theater = asking_for(10)
    theater.sign_as(theater.rigger)
    was = listed_pipe(theater.rigger, theater.pipe_id).pipe
    var lowered = PipeDetails(was)
    lowered.lines[0].limit = 9
    lowering = Server.pipes.update(theater.pipe_id, Edit.of(PipeDetails(was), lowered))
    _ = simulate(() => theater.rigger.post_call(lowering))

    is_lowered = listed_pipe(theater.rigger, theater.pipe_id).pipe != was
    expect theater.overview().status == if is_lowered { :over_limit } else { :cleared }
  })
}

// ## At the same moment

// The history after the three events of `asking_for`.
fn since_asking(theater: Theater) -> List<Text> {
  theater.story()[3..].map(it => {
    canceling = it.canceled.map(name => ", canceling {name}").join("")
    "{it.kind.name} of {it.revision}{canceling}"
  })
}

test "a change is never left signed by a signature that raced it" {
  set_time_limit(3m)
  play(() => {
    theater = asking_for(10)
    changing = call_for(Change.all[each(0..Change.all.size)], theater)
    signing = theater.rigger.new_call(Server.approvals.sign(theater.on_screen()))

    // A head start of a second makes sure that each of them wins some runs.
    head_start = each(-1s, -1ms, 0s, 1ms, 1s)
    (signed, changed) = race(signing, changing, head_start)
    expect changed.status() == 200
    expect theater.signers().is_empty() and theater.overview().shown.number == 3
    if signed.status() == 200 {
      expect head_start != -1s
      expect since_asking(theater) == ["signature of 2", "change of 3, canceling Head rigger"]
    } else {
      expect head_start != 1s and signed.contains(Refusal.outdated.message)
      expect since_asking(theater) == ["change of 3"]
    }
  })
}

test "a millimeter of width is never left signed by a signature that raced it" {
  set_time_limit(3m)
  play(() => {
    theater = with_cloth()
    theater.ask()
    narrowing = theater.ann.new_call(theater.changing(Entry { ..theater.cloth(), width: 14.999 }))
    signing = theater.rigger.new_call(Server.approvals.sign(theater.on_screen()))
    head_start = each(-1s, 0s, 1s)
    (signed, narrowed) = race(signing, narrowing, head_start)
    expect narrowed.status() == 200 and theater.overview().shown.number == 3
    expect theater.overview().signatures.all(line => line.signed is none)
    expect head_start != if signed.status() == 200 { -1s } else { 1s }
  })
}

// ## Through the page

test "a form warns of both signatures, and the history names each that was canceled"
    with test_tabs {
  play(() => {
    (theater, (eli, _)) = (cyc_theater(), invited("Eli", :engineer))
    theater.hang("Wall", 130, 0)
    theater.ask()
    for signer in [copy theater.rigger, eli] { theater.sign_as(signer) }
    tab = theater.open_as(theater.ann)
    tab.click("Hang a piece")
    expect tab.is_visible("This cancels the signatures of Head rigger and Eli.")
    tab.click("Cancel")
    expect tab.texts(css(".verdict h2")) == ["Cleared to lift"]

    theater.hang("Lamp", 10, 7.5)
    tab.click("History")
    expect tab.texts(css(".history li:first-child p")) == [
      "ann hung Lamp (10 kg, Cyc, 7.5 m SL)",
      "This canceled Head rigger's signature.",
      "This canceled Eli's signature.",
    ]
  })
}

test "a plan that changes while the rigger is confirming isn't signed" with test_tabs {
  play(() => {
    theater = asking_for(10)
    tab = theater.open_as(theater.rigger)
    tab.click("Sign as head rigger")
    theater.hang("Sun", 50, 0)
    sees_the_draft = each(false, true)
    if sees_the_draft {
      wait(10s)
      expect tab.has_text(css("body"), "This page changed before you could answer")
      theater.ask()
      tab.click("Sign as head rigger")
    } else {
      theater.ask()
      wait(each(0s, 10s))
    }

    // The page can't tell whether they've noticed the change, so it stops their first answer.
    tab.click("Sign it")
    expect tab.has_text(css("body"), "has changed since")
    expect theater.signers().is_empty()
    tab.click("Sign as head rigger")
    expect tab.is_visible("Sign revision 3 of Tempest?")
    tab.click("Sign it")
    expect comes_to_say(tab, "Cleared to lift")
  })
}

test "a signature that a change overtakes is refused" with test_tabs {
  play(() => {
    theater = asking_for(10)
    tab = theater.open_as(theater.rigger)
    tab.click("Sign as head rigger")
    tab.set_network(:late_request(5s))
    tab.click("Sign it")
    theater.hang("Sun", 50, 0)
    theater.ask()
    expect becomes_true(20s, () => tab.has_text(css("body"), "Look it over again before you sign."))
    wait(1m)
    expect theater.signers().is_empty()
  })
}
