// The example in README.md, step by step. Keep the two alike.
import test_tabs { BrowserTab, css }
import server/scenarios
import ./helpers/accounts { invited, signed_in }
import ./main { play }

with scenarios, test_tabs

fn describe_truss(office: BrowserTab) {
  for button in ["Pipes", "Add a pipe", "Add a line"] { office.click(button) }
  office.type("Name", "Truss")
  office.type("Upstage (m)", "2")
  for i, position in ["-4", "0", "4"] {
    office.type("Position of line {i + 1}", position)
    office.type("Limit of line {i + 1}", "100")
  }

  office.click("Add pipe")
}

fn book_tempest(office: BrowserTab) {
  for button in ["Shows", "Book a show"] { office.click(button) }
  office.type("Title", "Tempest")
  office.type("Touring company", "Island Players")
  for day in ["Load-in", "Load-out"] { office.type(day, "2027-03-01") }
  office.type("Their people", "ann")
  for button in ["ann (ann@example.com)", "Book it"] { office.click(button) }
}

test "a newcomer takes one show from an empty theater to its clearance" {
  play(() => {
    office = signed_in("rigger").open_tab("/")
    describe_truss(office)
    ((ann, _), (eli, _)) = (invited("ann"), invited("eli", :engineer))
    book_tempest(office)

    company = ann.open_tab("/")
    for button in ["Tempest", "Paste a list"] { company.click(button) }
    company.type("Rows", "Spot, light, 20, Truss, -3\nMoon, scenery, 100, Truss, 1")
    company.click("Hang them all")
    expect company.texts(css(".gauge")) == [
      "Line 1 · 4 m SR 15 kg 15% of 100 kg",
      "Line 2 · center 80 kg 80% of 100 kg",
      "Line 3 · 4 m SL 25 kg 25% of 100 kg",
    ]
    company.click("Ask for signatures")

    office.reload()
    for button in ["Sign as head rigger", "Sign it"] { office.click(button) }
    expect office.texts(css(".verdict h2")) == ["Awaiting signatures"]

    engineer = eli.open_tab("/")
    for button in ["Tempest", "Sign as engineer", "Sign it"] { engineer.click(button) }
    expect engineer.texts(css(".verdict h2")) == ["Cleared to lift"]
  })
}
