// Pieces that have a width, from hanging them to signing for them.
import test_tabs { css }
import server/scenarios
import ../share/arranging { Entry }
import ../share/pipe { Line }
import ./approvals
import ./helpers/races { race }
import ./helpers/setup { change_line }
import ./helpers/theaters { Theater, cyc_theater, with_cloth }
import ./main { play }

with scenarios, test_tabs

test "the rigger alone clears a cloth that would be over at one point" {
  play(() => {
    theater = with_cloth()
    expect theater.loads() == [22_500, 45_000, 45_000, 45_000, 22_500]
    theater.ask()
    theater.sign_as(theater.rigger)
    expect theater.overview().status == :cleared

    theater.change(Entry { ..theater.cloth(), width: 0 })
    expect theater.loads() == [0, 0, 180_000, 0, 0] and theater.overview().status == :over_limit
    expect theater.story()[1].text == "hung Cloth (180 kg, 15 m wide, Cyc, center)"
    expect theater.story().last()?.text
      == "changed Cloth (180 kg, 15 m wide, Cyc, center) to Cloth (180 kg, 0 m wide, Cyc, center)"
  })
}

test "neither end of a cloth can be left beyond the outer lines" {
  play(() => {
    theater = with_cloth()
    refusal = "Everything on Cyc has to hang between its outer lines, at 7.5 m SR and 7.5 m SL."
    for wrong in [
      Entry { ..theater.cloth(), position: 0.001 },
      Entry { ..theater.cloth(), width: 15.001 },
    ] {
      expect theater.hang_all([wrong]) fails e and e.message == refusal
      expect theater.change(wrong) fails e and e.message == refusal
    }

    moved_in = Line { position: 7.499, limit: 150 }
    expect change_line(theater.rigger, theater.pipe_id, 4, moved_in) fails e
      and e.message.starts_with("Tempest would have a piece beyond the outer lines.")
    expect theater.overview().revision == 2
  })
}

test "a cloth can be signed beside a line that's out of service, until it enters that span" {
  play(() => {
    theater = with_cloth()
    change_line(theater.rigger, theater.pipe_id, 0, Line { position: -7.5, limit: 0 })
    theater.change(Entry { ..theater.cloth(), width: 11.25, position: 1.875 })
    expect theater.loads() == [0, 30_000, 60_000, 60_000, 30_000]
    theater.ask()
    theater.sign_as(theater.rigger)
    expect theater.overview().status == :cleared

    theater.change(Entry { ..theater.cloth(), width: 11.25, position: 1.825 })
    expect theater.loads()[0] == 5 and theater.overview().status == :over_limit
  })
}

test "a wide piece that's nudged stops when its end reaches an outer line" {
  play(() => {
    theater = cyc_theater()
    theater.hang_all([Entry { ..theater.cloth(), width: 14.859 }])
    tab = theater.open_as(theater.ann)
    (key, place) = each(("left", "0.07 m SR"), ("right", "0.07 m SL"))
    for _ in 0..3 { tab.press_in(css(".piece"), key) }
    expect tab.has_text(css(".unsaved"), "You're trying Cloth at {place}.")
    tab.click("Move it here")
    expect theater.placed("Cloth").entry.position.abs() == 0.07
  })
}

test "a move lapses if the rigger takes the outer line from over the piece's end" {
  play(() => {
    theater = cyc_theater()
    theater.hang_all([Entry { ..theater.cloth(), width: 14 }])
    tab = theater.open_as(theater.ann)
    tab.press_in(css(".piece"), "right")
    expect tab.count(css(".unsaved")) == 1
    change_line(theater.rigger, theater.pipe_id, 4, Line { position: 7, limit: 150 })
    expect scenarios.becomes_true(15s, () => tab.count(css(".unsaved")) == 0)
    expect tab.count(css(".gauge")) == 5
  })
}

test "a millimeter of width is never left signed by a signature that raced it" {
  set_time_limit(3m)
  play(() => {
    theater = with_cloth()
    theater.ask()
    narrowing = theater.ann.new_call(theater.changing(Entry { ..theater.cloth(), width: 14.999 }))
    signing = theater.rigger.new_call(Server.approvals.sign(theater.on_screen()))
    head_start = each(-1s, 0s, 1s)
    (signed, narrowed) = race(signing, narrowing, head_start)
    expect narrowed.status() == 200 and theater.overview().revision == 3
    expect theater.overview().signatures.all(line => line.signed is none)
    expect head_start != if signed.status() == 200 { -1s } else { 1s }
  })
}

test "choosing a video wall shows what each line takes of it" {
  play(() => {
    theater = Theater().on_bar()
    wall = Entry { ..theater.entry("Wall", 120, -0.5), kind: :video, width: 3 }
    theater.hang_all([wall])
    tab = theater.open_as(theater.rigger)
    tab.click(css(".piece"))
    expect tab.texts(css(".gauge b")) == ["20 kg", "90 kg", "10 kg"]
    expect tab.texts(css(".chosen p"))
      == ["Wall at 0.5 m SR puts 20 kg on line 1, 90 kg on line 2, and 10 kg on line 3."]

    theater.change(Entry { ..wall, position: -2, width: 2 })
    tab.reload()
    tab.click(css(".piece"))
    expect tab.texts(css(".gauge b")) == ["60 kg", "60 kg", "0 kg"]
    expect tab.texts(css(".chosen p"))
      == ["Wall at 2 m SR puts 60 kg on line 1 and 60 kg on line 2."]
  })
}

test "a cloth is typed in and previewed, and the table and the printout give its width" {
  play(() => {
    theater = cyc_theater()
    tab = theater.open_as(theater.ann)
    tab.click("Hang a piece")
    for (label, text) in [
      ("Name", "Cloth"), ("Kind", "Drape"), ("Weight (kg)", "180"), ("Pipe", "Cyc"),
      ("Position (m)", "0"), ("Width (m)", "-1"),
    ] {
      tab.type(label, text)
    }

    tab.click("Hang it")
    expect tab.is_visible("Enter a width from 0 to 200 m.")
    tab.type("Width (m)", "15.001")
    expect tab.has_text(css("dialog"), "has to hang between its outer lines")
    tab.type("Width (m)", "")
    expect tab.texts(css(".preview .gauge b")) == ["0 kg", "0 kg", "180 kg", "0 kg", "0 kg"]
    tab.type("Width (m)", "15")
    expect tab.texts(css(".preview .gauge b")) == ["22.5 kg", "45 kg", "45 kg", "45 kg", "22.5 kg"]
    tab.click("Hang it")
    expect tab.texts(css(".stats > div"))[2] == "Tightest line 30% Cyc, line 2"

    tab.set_printing(true)
    expect tab.texts(css(".checklist li")) == ["Cloth, 180 kg, 15 m wide, at center"]
    tab.set_printing(false)
    tab.click("Pieces")
    expect tab.texts(css("tbody tr")) == ["Cloth Drape 180 kg Cyc center 15 m"]
  })
}

test "a width that's left blank or 0 makes one point, which is no change to a point" {
  play(() => {
    (theater, was_wide) = (cyc_theater(), each(false, true))
    theater.hang("Wall", 50, 1, width: if was_wide { 2 } else { 0 })
    theater.ask()
    theater.sign_as(theater.rigger)
    tab = theater.open_as(theater.ann)
    tab.click(css(".piece"))
    tab.click("Edit Wall")
    typed = each("", "0")
    tab.type("Width (m)", typed)
    expect tab.value("Width (m)") == typed
    tab.click("Save")
    expect not tab.is_visible("Width (m)") and theater.placed("Wall").entry.width == 0
    expect theater.overview().status == if was_wide { :draft } else { :cleared }
  })
}

test "a list with widths is hung only once it has its headings, and six cells in every row" {
  play(() => {
    theater = cyc_theater()
    tab = theater.open_as(theater.ann)
    headings = "Name,Kind,Weight (kg),Pipe,Position (m),Width (m)"
    rows = "Cloth,drape,180,Cyc,0,15\nSpot,light,20,Cyc,3.75"
    tab.click("Paste a list")
    for (wrong, refusal) in [
      ("{rows},", "Row 1 has 6 columns"),
      ("{headings}\n{rows}", "Row 3 has 5 columns"),
    ] {
      tab.type("Rows", wrong)
      tab.click("Hang them all")
      expect tab.has_text(css("dialog"), refusal) and theater.overview().hangs.is_empty()
    }

    tab.type("Rows", "{headings}\n{rows},")
    tab.click("Hang them all")
    expect tab.texts(css(".gauge b")) == ["22.5 kg", "45 kg", "45 kg", "65 kg", "22.5 kg"]
  })
}
