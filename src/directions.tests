// A name that runs from right to left mustn't move the dates and figures beside it.
import calls { Edit, Seen }
import test_tabs { BrowserTab, css, open_blank_tab }
import server/scenarios
import ../share/pipe { Line }
import ./bookings { Booking }
import ./helpers/accounts { sign_in_by_form }
import ./helpers/screens { outside_isolates }
import ./helpers/setup { add_pipe, booking, changing_line, listed_pipe }
import ./helpers/theaters { Theater }
import ./main { play }
import ./people
import ./pipes

with scenarios, test_tabs

test "a company's name in Hebrew or Arabic is kept apart from its dates" {
  play(() => {
    (theater, company) = (Theater(), each("בת שבע", "فرقة رضا"))
    theater.edit_booking(booked => booked.company = company)
    tab = open_blank_tab()
    tab.set_language("en-GB")
    tab.visit("/shows/{theater.show_id}")
    sign_in_by_form(tab, "rigger", "a-password")
    for is_paper in [false, true] {
      tab.set_printing(is_paper)
      expect tab.texts(css("hgroup p"))
        == ["\u{2068}{company}\u{2069} · 1 Mar – 3 Mar 2027 · Revision 1"]
    }
  })
}

// Each piece of text that a browser lays out by itself.
fn sentences(tab: BrowserTab) -> List<Text> {
  tab.texts(css("body :is(p, td:not(:has(div)), :not(:has(*)))"))
}

// Whether a sentence has a figure, and a loose part of one of the names below.
fn could_be_reordered(sentence: Str) -> Bool {
  loose = outside_isolates(sentence)
  loose.bytes.any(byte => byte.is_digit())
    and ["ש", "ق", "\u{202e}"].any(mover => loose.contains(mover))
}

test "no name can move a date or a figure, on any screen, in any refusal or on paper" {
  set_time_limit(3m)
  play(() => {
    // These are Hebrew, Arabic, an override, and one that first breaks out of an isolate.
    name = each("שבע", "قمر", "a\u{202e}", "\u{2069}a\u{202e}")
    first = Theater()
    (rigger, theater) =
      (first.rigger, Theater { ..first, pipe_id: add_pipe(first.rigger, name, depth: 0) })
    theater.edit_booking(booked => { booked = Booking { ..booked, title: name, company: name } })
    for person in rigger.send(Server.people.list()) {
      _ = rigger.send(Server.people.rename(person.id, Edit.of(person.name, name)))
    }

    theater.set_limit(100)
    theater.hang(name, 85, -4)
    theater.ask()

    var seen = List<Text>()
    office = rigger.open_tab("/")
    seen.append(sentences(office))
    office.visit("/pipes")
    seen.append(sentences(office))
    office.visit("/shows/{theater.show_id}")
    office.click("Sign as head rigger")
    seen.append(sentences(office))
    office.click("Sign it")

    tab = theater.open_as(theater.ann)
    seen.push(tab.attribute(css(".name .pill"), "data-tip") else "")
    tab.press_in(css(".piece"), "right")
    seen.append(sentences(tab))
    tab.click("Move it here")
    tab.set_printing(true)
    seen.append(sentences(tab))
    tab.set_printing(false)
    for button in ["Pieces", "Lines", "History", "Undo", "Cancel", "Paste a list"] {
      tab.click(button)
      seen.append(sentences(tab))
    }

    seen.push(tab.attribute("Rows", "placeholder") else "")
    for row in ["{name},light,1,{name},9", "Spot,light,{name},{name},0"] {
      tab.type("Rows", row)
      tab.click("Hang them all")
      seen.append(sentences(tab))
    }

    for refused in [
      rigger.post_call(Server.bookings.add(booking("Carmen", 2, 3))),
      rigger.post_call(Server.pipes.remove(Seen.of(listed_pipe(rigger, theater.pipe_id)))),
      rigger.post_call(changing_line(rigger, theater.pipe_id, 0, Line { position: -1, limit: 9 })),
    ] {
      seen.push(refused.text_at("message"))
    }

    for ending in [
      "Revision 3",
      "of its limit.",
      "2027-03-03",
      "such as 8.2.",
      "at 4 m SR and 2 m SL.",
      "2027-03-03.",
      "stops them lifting.",
    ] {
      expect seen.any(sentence => sentence.ends_with(ending))
    }

    expect seen.filter(sentence => could_be_reordered(sentence)) == []
  })
}
