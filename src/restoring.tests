// An earlier copy of the data is put back, so that revision numbers repeat.
import calls { Edit }
import test_tabs { css }
import server/scenarios { becomes_true, kill, main_host, start, wait }
import ../share/loads { Kind }
import ../share/pipe { PipeDetails }
import ../share/units { Kilograms, Meters }
import ./approvals
import ./helpers/setup { listed_pipe }
import ./helpers/theaters { Theater, cyc_theater }
import ./main { play }
import ./pieces
import ./pipes

with scenarios, test_tabs

data Backup { files: Map<Text, List<u8>> }

fn back_up() -> Backup {
  kill()
  files = main_host().edit_disk(disk => copy disk.files)
  start([])
  Backup { files }
}

fn put_back(backup: Backup) {
  kill()
  main_host().edit_disk(disk => { disk.files = backup.files })
  start([])
}

test "a question that was left open can't sign another plan that has its number" {
  play(() => {
    (theater, empty) = (cyc_theater(), back_up())
    theater.hang("Lamp", 10, 0)
    theater.ask()
    tab = theater.open_as(theater.rigger)
    tab.click("Sign as head rigger")
    expect tab.is_visible("Sign revision 2 of Tempest?")
    tab.set_network(:offline)

    put_back(empty)
    theater.hang("Wall", 115, 0)
    theater.ask()
    expect theater.overview().shown.number == 2
    tab.set_network(:ok)

    // They answer before their screen has caught up, or after.
    wait(each(0s, 1m))
    tab.click("Sign it")
    wait(10s)
    expect theater.overview().status == :waiting and tab.has_text(css("body"), "has changed since")

    expect becomes_true(1m, () => tab.texts(css(".caption")) == ["115 kg Wall"])
    tab.click("Sign as head rigger")
    expect tab.has_text(css("dialog"), "It hangs 115 kg.")
    tab.click("Sign it")
    expect theater.overview().status == :cleared
  })
}

test "a question outlasts a restart and a change of booking" {
  play(() => {
    theater = cyc_theater()
    theater.hang("Lamp", 10, 0)
    theater.ask()
    tab = theater.open_as(theater.rigger)
    tab.click("Sign as head rigger")
    kill()
    start([])
    theater.rebook(1, 4)
    wait(each(0s, 1m))
    tab.click("Sign it")
    expect becomes_true(10s, () => theater.overview().status == :cleared)
  })
}

// All that can differ between two plans.
type Detail =
  | name
  | kind
  | weight
  | position
  | width
  | pipe_name
  | depth
  | line_position
  | line_limit
  | own_limit

// Starts a revision in which one detail of Lamp or its pipe has moved by this many least steps.
fn vary(theater: Theater, detail: Detail, steps: Int) {
  lamp = theater.placed("Lamp")
  cyc = PipeDetails(listed_pipe(theater.rigger, theater.pipe_id).pipe)
  var entry = copy lamp.entry, pipe = copy cyc
  match detail {
    :name => entry.name = "Lamp {steps}"
    :kind => entry.kind = Kind.all[steps]
    :weight => entry.weight += Kilograms.units(steps)
    :position => entry.position += Meters.units(steps)
    :width => entry.width += Meters.units(steps)
    :pipe_name => pipe.name = "Cyc {steps}"
    :depth => pipe.depth += Meters.units(steps)
    :line_position => pipe.lines[0].position += Meters.units(steps)
    :line_limit => pipe.lines[0].limit += Kilograms.units(steps)
    :own_limit => pipe.limit = Kilograms.units(500_000 + steps)
  }

  _ = theater.ann.send(Server.pieces.update(theater.show_id, lamp.id, Edit.of(lamp.entry, entry)))
  _ = theater.rigger.send(Server.pipes.update(theater.pipe_id, Edit.of(cyc, pipe)))
}

test "asking and signing are taken just when the saved plan is the one that was seen" {
  play(() => {
    theater = cyc_theater()
    theater.hang("Lamp", 10, 0)
    (backup, detail) = (back_up(), Detail.all[each(0..Detail.all.size)])
    vary(theater, detail, 1)
    seen = theater.on_screen()

    for steps in [2, 1] {
      put_back(backup)
      vary(theater, detail, steps)
      expect theater.overview().shown.number == seen.value.number
      is_asking_refused =
        theater.ann.send(Server.approvals.request(seen)) fails e and e.code == "changed_elsewhere"
      theater.ask()
      is_signing_refused = theater.rigger.send(Server.approvals.sign(seen)) fails e
        and e.message.starts_with("This plan has changed since")
      expect (is_asking_refused, is_signing_refused) == (steps != 1, steps != 1)
      expect theater.overview().status == if steps == 1 { :cleared } else { :waiting }
    }
  })
}

test "an undo doesn't take back another change that has its number and its words" {
  play(() => {
    (theater, empty, is_taken_down) = (cyc_theater(), back_up(), each(false, true))
    var offers = List<calls.ExportCall<()>>()
    for name in ["Lamp", "Wall"] {
      put_back(empty)
      theater.hang_all(List.filled(2, theater.entry(name, 5, 0)))
      if is_taken_down { theater.take_down_all() }
      offers.push(theater.undoing())
    }

    expect theater.ann.send(offers[0]) fails e and e.message.contains("has been another change")
    theater.ann.send(offers[1])
  })
}
