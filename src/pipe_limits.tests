// A pipe's own limit, from setting it to signing under it.
import test_tabs { css }
import server/scenarios
import ../share/arranging { Entry }
import ../share/units { Limit, Weight }
import ./approvals
import ./helpers/accounts { invited }
import ./helpers/mailboxes { mail_after, told }
import ./helpers/setup { listed_pipe }
import ./helpers/theaters { Theater, cyc_theater, with_cloth }
import ./main { play }

with scenarios, test_tabs

// Cyc has this limit of its own, and a cloth of this weight from end to end.
fn limited(limit: Limit, weight: Weight) -> Theater {
  theater = cyc_theater()
  theater.set_limit(limit)
  theater.hang_all([Entry { ..theater.cloth(), weight }])
  theater
}

test "from 80% of a pipe's own limit to all of it, an engineer signs too" {
  play(() => {
    (weight, is_close) = each((Weight(399.999), false), (Weight(400), true), (Weight(500), true))
    (theater, (eli, _)) = (limited(500, weight), invited("eli", :engineer))
    theater.ask()
    theater.sign_as(theater.rigger)
    expect theater.overview().status == if is_close { :waiting } else { :cleared }
    expect (theater.sign_as(eli) fails _) == not is_close
    expect theater.overview().status == :cleared
  })
}

test "nobody can ask or sign a gram over a pipe's limit, though every line is within its own" {
  play(() => {
    theater = limited(500, 500.001)
    expect theater.overview().hangs[0].loads().all(load => load < 150_000)
    expect theater.ask() fails e and e.message.starts_with("A line or pipe is over its limit")

    theater.set_limit(500.001)
    theater.ask()
    theater.set_limit(each(Limit(500), Limit(0)))
    for signer in [invited("eli", :engineer).0, copy theater.rigger] {
      expect theater.sign_as(signer) fails e and e.message.starts_with("A line or pipe is over")
    }
  })
}

test "a new limit or width cancels the signature, and each is in the history" {
  play(() => {
    (theater, _) = (with_cloth(), invited("sam", :crew))
    theater.ask()
    theater.sign_as(theater.rigger)
    theater.on_bar().set_limit(0)
    expect theater.overview().status == :cleared

    expect mail_after(() => theater.set_limit(170))
      == told(["sam", "ann"], 3, "is no longer cleared to lift")
    expect theater.overview().status == :over_limit
    theater.set_limit(0)
    theater.set_limit(none)
    expect theater.overview().status == :waiting

    signing = Server.approvals.sign(theater.on_screen())
    theater.change(Entry { ..theater.cloth(), width: 14 })
    theater.change(theater.cloth())
    theater.ask()
    expect theater.rigger.send(signing) fails e and e.message.starts_with("This plan has changed")
    expect theater.story()[4].canceled == ["Head rigger"]
    expect theater.story()[4..9].map(it => it.text) == [
      "changed the pipe Cyc: its own limit from none to 170 kg",
      "changed the pipe Cyc: its own limit from 170 kg to 0 kg",
      "changed the pipe Cyc: its own limit from 0 kg to none",
      "changed Cloth (180 kg, 15 m wide, Cyc, center) to Cloth (180 kg, 14 m wide, Cyc, center)",
      "changed Cloth (180 kg, 14 m wide, Cyc, center) to Cloth (180 kg, 15 m wide, Cyc, center)",
    ]
  })
}

test "a head rigger gives a pipe a limit, takes it out of service, and removes the limit" {
  play(() => {
    theater = cyc_theater()
    tab = theater.rigger.open_tab("/pipes")
    for (typed, shown) in [("500", " Up to 500 kg in all"), ("0", " Out of service"), ("", "")] {
      tab.click("Change Cyc")
      tab.click("Edit")
      tab.type("Pipe's own limit (kg)", "100000.001")
      tab.click("Save")
      expect tab.is_visible("Enter a limit from 0 to 100,000 kg.")
      tab.type("Pipe's own limit (kg)", typed)
      tab.click("Save")
      expect tab.texts(css("article > .row"))[1] == "Cyc 9 m upstage{shown}"
    }
  })
}

test "saving a pipe's form untouched keeps its limit, or its lack of one, and the signature" {
  play(() => {
    (theater, limit) = (with_cloth(), each(none, some(Limit(500))))
    theater.set_limit(limit)
    theater.ask()
    theater.sign_as(theater.rigger)
    tab = theater.rigger.open_tab("/pipes")
    for button in ["Change Cyc", "Edit", "Save"] { tab.click(button) }
    expect listed_pipe(theater.rigger, theater.pipe_id).pipe.limit == limit
    expect not tab.is_visible("Save") and theater.overview().status == :cleared
  })
}

test "the screen and the printout give a pipe's load, limit, percentage and margin" {
  set_time_limit(2m)
  play(() => {
    (weight, percent, margin, strained) = each(
      (Weight(399.999), "79%", "100.001 kg to spare", 0),
      (Weight(400), "80%", "100 kg to spare", 1),
      (Weight(500), "100%", "0 kg to spare", 4),  // Lines 2 to 4 are close too, at 125 kg.
      (Weight(500.001), "101%", "0.001 kg over", 4),
    )
    (theater, load) = (limited(500, weight), "{weight.text().without_trailing_zeros()} kg")
    tab = theater.open_as(theater.ann)
    expect tab.is_visible("Ask for signatures") == (weight <= 500)
    for is_paper in [false, true] {
      tab.set_printing(is_paper)
      expect tab.texts(css(".gauge.whole")) == ["Whole pipe {load} {percent} of 500 kg {margin}"]
      expect tab.texts(css(".stats > div"))[1..]
        == ["Load on the lines {load} across 5 lines", "Tightest pipe {percent} Cyc as a whole"]
      named = tab.texts(css(".strained li"))
      expect named.size == strained and named.has("Cyc as a whole {margin}") == (strained > 0)
    }
  })
}

test "a signer's question names the whole pipe, unless a line ties with it" {
  play(() => {
    (limit, named) = each((Limit(600), "Cyc, line 2"), (Limit(599.999), "Cyc as a whole"))
    theater = limited(limit, 400)
    theater.ask()
    tab = theater.open_as(theater.rigger)
    tab.click("Sign as head rigger")
    expect tab.is_visible("It hangs 400 kg. The tightest is {named}, at 66% of its limit.")
  })
}

test "a pipe that's over is shown in its heading, a preview and the table of lines" {
  play(() => {
    theater = limited(170, 180)
    tab = theater.open_as(theater.ann)
    expect tab.texts(css("article .badge")) == ["Over a limit"]
    tab.click("Lines")
    expect tab.texts(css("tbody tr"))[5..] == ["Cyc as a whole 180 kg 170 kg 10 kg over 106%"]
    tab.click("Paste a list")
    tab.type("Rows", "Spot,light,7,Cyc,1")
    expect tab.texts(css(".preview .whole")) == ["Whole pipe 187 kg 110% of 170 kg 17 kg over"]
  })
}

test "of two pipes that tie, the list and the screen both name the one that's drawn first" {
  play(() => {
    theater = limited(200, 180)
    bar = theater.on_bar()
    bar.set_limit(100)
    bar.hang("Moon", 90, 0)
    tab = theater.rigger.open_tab("/")
    expect tab.texts(css(".usage, .usage + small")) == ["90%", "Bar as a whole"]
    tab.click("Tempest")
    expect tab.texts(css(".stats > div"))[2] == "Tightest pipe 90% Bar as a whole"
  })
}
