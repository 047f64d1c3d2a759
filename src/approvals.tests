import tasks
import server/scenarios { TestClient, kill, start, wait }
import ../share/pipe { Line }
import ../share/units { Weight }
import ./account { signed_in }
import ./main { play }
import ./people { invited }
import ./pieces { Theater }
import ./pipes { add_pipe, change_line }
import ./roles { Role }
import ./shows

with scenarios

pub fn on_screen(theater: Theater) -> Seen<Revision> {
  Seen.of(Revision { show_id: theater.show_id, number: theater.overview().revision })
}

pub fn ask(theater: Theater) {
  theater.ann.send(Server.approvals.request(on_screen(theater)))
}

pub fn sign_as(signer: TestClient, theater: Theater) {
  signer.send(Server.approvals.sign(on_screen(theater)))
}

// Tempest has asked to hang a Moon of this weight right under a line whose limit is 100 kg.
pub fn asking_for(weight: Weight) -> Theater {
  theater = Theater()
  theater.hang("Moon", weight, -4)
  ask(theater)
  theater
}

fn signers(theater: Theater) -> List<Text> {
  theater.overview().signatures.filter_map(line => line.signed?.name)
}

test "a plan that's close to a limit is cleared only once the engineer has signed too" {
  play(() => {
    (theater, (eli, _), (rae, _)) =
      (asking_for(80), invited("eli", :engineer), invited("rae", :rigger))
    sign_as(theater.rigger, theater)
    expect sign_as(rae, theater) fails e and e.message == "That signature has already been given."
    expect theater.overview().status == :waiting
    sign_as(eli, theater)
    kill()
    start([])
    expect theater.overview().status == :cleared and signers(theater) == ["Head rigger", "eli"]
  })
}

test "each person is offered just the signature that the server takes from them" {
  play(() => {
    (theater, role) = (
      asking_for(each(Weight(10), Weight(90))),
      each(Role.touring, Role.crew, Role.engineer, Role.rigger),
    )
    person = if role is :touring { copy theater.ann } else { invited("bo", role).0 }
    lines = person.send(Server.shows.overview(theater.show_id)).signatures
    is_close = theater.placed("Moon").entry.weight == 90
    expect lines.map(it => it.may_sign) == [role == :rigger, role == :engineer and is_close]
    expect lines.any(it => it.may_sign) != (sign_as(person, theater) fails _)
    is_refused = person.send(Server.approvals.send_back(theater.show_id, "No.")) fails _
    expect is_refused == (role is :touring | :crew)
  })
}

test "an engineer who is made head rigger can't sign a second time" {
  play(() => {
    (theater, (eli, eli_id)) = (asking_for(90), invited("eli", :engineer))
    sign_as(eli, theater)
    theater.rigger.send(Server.people.set_role(eli_id, :rigger))
    expect sign_as(eli, theater) fails e and e.message.contains("two different people")
  })
}

test "nobody can ask for a signature, or give one, over a limit" {
  play(() => {
    (theater, (eli, _)) = (asking_for(90), invited("eli", :engineer))
    change_line(theater.rigger, theater.pipe_id, 0, Line { position: -4, limit: 89.999 })
    expect ask(theater) fails e and e.message.starts_with("A line is over its limit")
    for signer in [eli, copy theater.rigger] {
      expect sign_as(signer, theater) fails e and e.message.starts_with("A line is over its limit")
    }
  })
}

type Change = weight | position | addition | removal | limit | line_position

fn make(change: Change, theater: Theater) {
  (rigger, pipe_id) = (theater.rigger, theater.pipe_id)
  match change {
    :weight => theater.change(theater.entry("Moon", 89.999, -4))
    :position => theater.change(theater.entry("Moon", 90, -3.999))
    :addition => theater.hang("Feather", 0.001, 0)
    :removal =>
      theater.ann.send(Server.pieces.remove(theater.show_id, Seen.of([theater.placed("Moon")])))
    :limit => change_line(rigger, pipe_id, 0, Line { position: -4, limit: 99 })
    :line_position => change_line(rigger, pipe_id, 1, Line { position: 0.001, limit: 200 })
  }
}

test "the smallest change cancels both signatures, and outdates every screen" {
  play(() => {
    (theater, (eli, _)) = (asking_for(90), invited("eli", :engineer))
    signing = Server.approvals.sign(on_screen(theater))
    for signer in [copy eli, copy theater.rigger] { signer.send(signing) }
    make(Change.all[each(0..6)], theater)
    expect signers(theater).is_empty() and theater.overview().status != :cleared
    for signer in [eli, copy theater.rigger] {
      expect signer.send(signing) fails e and e.message.starts_with("This plan has changed since")
    }
  })
}

test "a save that changes nothing, or a change to another pipe, leaves the signatures" {
  play(() => {
    theater = asking_for(10)
    sign_as(theater.rigger, theater)
    theater.change(theater.placed("Moon").entry)
    change_line(theater.rigger, theater.pipe_id, 0, Line { position: -4, limit: 100 })
    change_line(theater.rigger, add_pipe(theater.rigger, "Cyc"), 0, Line { position: -1, limit: 0 })
    ask(theater)
    expect theater.overview().status == :cleared
  })
}

test "a change is never left signed by a signature that raced it" {
  play(() => {
    simulate(only: [], () => {
      theater = asking_for(10)
      signing = Server.approvals.sign(on_screen(theater))
      _ = tasks.map_index(2, i => {
        if i == 0 { _ = theater.rigger.post_call(signing) } else { theater.hang("Sun", 5, 0) }
      })

      expect signers(theater).is_empty()
    })
  })
}

test "sending a plan back withdraws its signature, and a late one can't undo that" {
  play(() => {
    (theater, (eli, _)) = (asking_for(10), invited("eli", :engineer))
    signing = Server.approvals.sign(on_screen(theater))
    theater.rigger.send(signing)
    eli.send(Server.approvals.send_back(theater.show_id, "Weigh the moon."))
    expect theater.overview().objection == "Weigh the moon." and signers(theater).is_empty()
    expect sign_as(theater.rigger, theater) fails e and e.message.contains("hasn't asked")
    ask(theater)
    expect theater.rigger.send(signing) fails e and e.code == "changed_elsewhere"
  })
}

test "a plan can be signed until its load-out day is over everywhere" {
  play(() => {
    (theater, _) = (asking_for(90), invited("eli", :engineer))
    wait(242h)  // until 11:00 UTC on March 11
    signing = Server.approvals.sign(Seen.of(Revision { show_id: theater.show_id, number: 2 }))
    signed_in("rigger").send(signing)
    wait(1h)
    expect signed_in("eli").send(signing) fails e and e.message.contains("dates have passed")
  })
}
