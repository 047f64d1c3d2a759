// An earlier copy of the data is put back, so that revision numbers repeat.
import test_tabs { css }
import server/scenarios { becomes_true, kill, main_host, start, wait }
import ./approvals { ask }
import ./bookings { rebook }
import ./main { play }
import ./shows { open_show }
import ./wide_pieces { cyc_theater }

with scenarios, test_tabs

data Backup { files: Map<Text, List<u8>> }

fn back_up() -> Backup {
  kill()
  files = main_host().edit_disk(disk => copy disk.files)
  start([])
  Backup { files }
}

fn put_back(backup: Backup) {
  kill()
  main_host().edit_disk(disk => { disk.files = backup.files })
  start([])
}

test "a question that was left open can't sign another plan that has its number" {
  play(() => {
    (theater, empty) = (cyc_theater(), back_up())
    theater.hang("Lamp", 10, 0)
    ask(theater)
    tab = open_show(theater.rigger, theater)
    tab.click("Sign as head rigger")
    expect tab.is_visible("Sign revision 2 of Tempest?")
    tab.set_network(:offline)

    put_back(empty)
    theater.hang("Wall", 115, 0)
    ask(theater)
    expect theater.overview().revision == 2
    tab.set_network(:ok)

    // They answer before their screen has caught up, or after.
    wait(each(0s, 1m))
    tab.click("Sign it")
    wait(10s)
    expect theater.overview().status == :waiting and tab.has_text(css("body"), "has changed since")

    expect becomes_true(1m, () => tab.texts(css(".caption")) == ["115 kg Wall"])
    tab.click("Sign as head rigger")
    expect tab.has_text(css("dialog"), "It hangs 115 kg.")
    tab.click("Sign it")
    expect theater.overview().status == :cleared
  })
}

test "a question outlasts a restart and a change of booking" {
  play(() => {
    theater = cyc_theater()
    theater.hang("Lamp", 10, 0)
    ask(theater)
    tab = open_show(theater.rigger, theater)
    tab.click("Sign as head rigger")
    kill()
    start([])
    rebook(theater, 1, 4)
    wait(each(0s, 1m))
    tab.click("Sign it")
    expect becomes_true(10s, () => theater.overview().status == :cleared)
  })
}
