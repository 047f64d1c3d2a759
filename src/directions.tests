// A name that runs from right to left mustn't move the dates and figures beside it.
import calls { Edit, Seen }
import test_tabs { BrowserTab, css }
import server/scenarios
import ../share/pipe { Line }
import ./bookings { Booking }
import ./helpers/setup { add_pipe, booking, changing_line, listed_pipe }
import ./helpers/theaters { Theater }
import ./main { play }
import ./people
import ./pipes

with scenarios, test_tabs

// These are Hebrew, Arabic, an override, two ways to break out of an isolate, and an unclosed one.
fn each_name() -> Str {
  each("שבע", "قمر", "a\u{202e}", "\u{2069}a\u{202e}", "\u{2069}\u{2029}a\u{202e}", "a\u{2067}")
}

test "a company's name in Hebrew or Arabic is kept apart from its dates" {
  play(() => {
    (theater, company) = (Theater(), each("בת שבע", "فرقة رضا"))
    theater.edit_booking(booked => booked.company = company)
    tab = theater.open_in_british_english()
    for is_paper in [false, true] {
      tab.set_printing(is_paper)
      expect tab.texts(css("hgroup p"))
        == ["\u{2068}{company}\u{2069} · 1 Mar – 3 Mar 2027 · Revision 1"]
    }
  })
}

// What a browser lays out as one sentence. Unicode's isolates are each laid out by themselves.
fn outside_isolates(text: Str) -> Text {
  var depth = 0, outside = ""
  for character in text.chars {
    match character {
      '\u{2066}'..='\u{2068}' => depth += 1
      '\u{2069}' => depth = max(depth - 1, 0)
      '\u{2029}' => depth = 0
      else => if depth == 0 { outside.push_char(character) }
    }
  }

  outside
}

// Each piece of text that a browser lays out by itself.
fn sentences(tab: BrowserTab) -> List<Text> {
  tab.texts(css("body :is(p, td:not(:has(div)), :not(:has(*)))"))
}

// Whether a sentence has a figure, and a loose part of one of those names.
fn could_be_reordered(sentence: Str) -> Bool {
  loose = outside_isolates(sentence)
  loose.bytes.any(byte => byte.is_digit())
    and ["ש", "ق", "\u{202e}"].any(mover => loose.contains(mover))
}

test "no name can move a date or a figure, on any screen, in any refusal or on paper" {
  set_time_limit(3m)
  play(() => {
    name = each_name()
    first = Theater()
    (rigger, theater) =
      (first.rigger, Theater { ..first, pipe_id: add_pipe(first.rigger, name, depth: 0) })
    theater.edit_booking(booked => { booked = Booking { ..booked, title: name, company: name } })
    for person in rigger.send(Server.people.list()) {
      _ = rigger.send(Server.people.rename(person.id, Edit.of(person.name, name)))
    }

    theater.set_limit(100)
    theater.hang(name, 85, -4)
    theater.ask()

    var seen = List<Text>()
    office = rigger.open_tab("/")
    seen.append(sentences(office))
    office.visit("/pipes")
    seen.append(sentences(office))
    office.visit("/shows/{theater.show_id}")
    office.click("Sign as head rigger")
    seen.append(sentences(office))
    office.click("Sign it")

    tab = theater.open_as(theater.ann)
    seen.push(tab.attribute(css(".name .pill"), "data-tip") else "")
    tab.press_in(css(".piece"), "right")
    seen.append(sentences(tab))
    tab.click("Move it here")
    tab.set_printing(true)
    seen.append(sentences(tab))
    tab.set_printing(false)
    for button in ["Pieces", "Lines", "History", "Undo", "Cancel", "Paste a list"] {
      tab.click(button)
      seen.append(sentences(tab))
    }

    seen.push(tab.attribute("Rows", "placeholder") else "")
    for row in ["{name},light,1,{name},9", "Spot,light,{name},{name},0"] {
      tab.type("Rows", row)
      tab.click("Hang them all")
      seen.append(sentences(tab))
    }

    for refused in [
      rigger.post_call(Server.bookings.add(booking("Carmen", 2, 3))),
      rigger.post_call(Server.pipes.remove(Seen.of(listed_pipe(rigger, theater.pipe_id)))),
      rigger.post_call(changing_line(rigger, theater.pipe_id, 0, Line { position: -1, limit: 9 })),
    ] {
      seen.push(refused.text_at("message"))
    }

    for ending in [
      "Revision 3",
      "of its limit.",
      "2027-03-03",
      "such as 8.2.",
      "at 4 m SR and 2 m SL.",
      "2027-03-03.",
      "stops them lifting.",
    ] {
      expect seen.any(sentence => sentence.ends_with(ending))
    }

    expect seen.filter(sentence => could_be_reordered(sentence)) == []
  })
}

test "a name in Hebrew is kept apart from its weight on the checklist" {
  play(() => {
    theater = Theater()
    theater.hang("\u{5e4}\u{5e0}\u{5e1} 2", 91, -3)
    tab = theater.open_as(theater.rigger)
    tab.set_printing(true)
    expect tab.texts(css(".checklist li"))
      == ["\u{2068}\u{5e4}\u{5e0}\u{5e1} 2\u{2069}, 91 kg at 3 m SR"]
  })
}

test "no name can reorder the figures in a sentence about its piece" {
  set_time_limit(2m)
  play(() => {
    name = each_name()
    first = Theater()
    theater = Theater { ..first, pipe_id: add_pipe(first.rigger, name) }
    theater.hang(name, 80, -3)
    tab = theater.open_as(theater.ann)

    tab.click(css(".piece"))
    var sentences = tab.texts(css(".chosen p"))
    tab.press_in(css(".piece"), "right")
    sentences.append(tab.texts(css(".chosen p")))
    tab.set_printing(true)
    sentences.append(tab.texts(css(".checklist li")))
    tab.set_printing(false)
    tab.click("History")
    sentences.push(tab.texts(css(".history p"))[0])

    expect sentences.map(sentence => outside_isolates(sentence)) == [
      " at 3 m SR puts 60 kg on line 1 and 20 kg on line 2.",
      "Not saved. You're trying  at 2.95 m SR.",
      ", 80 kg at 3 m SR",
      "ann hung  (80 kg, , 3 m SR)",
    ]
  })
}
