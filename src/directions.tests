// A name that runs from right to left mustn't move the dates and figures beside it.
import calls { Edit }
import test_tabs { css, open_blank_tab }
import server/scenarios
import ./account { sign_in_by_form }
import ./bookings { Booking }
import ./main { play }
import ./pieces { Theater }

with scenarios, test_tabs

fn rebook_as(theater: Theater, title: Str, company: Str) {
  was = theater.overview().booking
  now = Booking { ..was, title, company }
  _ = theater.rigger.send(Server.bookings.update(theater.show_id, Edit.of(was, now)))
}

test "a company's name in Hebrew or Arabic is kept apart from its dates" {
  play(() => {
    (theater, company) = (Theater(), each("בת שבע", "فرقة رضا"))
    rebook_as(theater, "Tempest", company)
    tab = open_blank_tab()
    tab.set_language("en-GB")
    tab.visit("/shows/{theater.show_id}")
    sign_in_by_form(tab, "rigger", "a-password")
    for is_paper in [false, true] {
      tab.set_printing(is_paper)
      expect tab.texts(css("hgroup p"))
        == ["\u{2068}{company}\u{2069} · 1 Mar – 3 Mar 2027 · Revision 1"]
    }
  })
}
