// These read back the loads, totals and margins that a show's screen gives, and compare them with
// figures worked out by hand.
import test_tabs { css }
import server/scenarios
import ../share/arranging { Entry }
import ../share/units { Limit }
import ./helpers/theaters { Theater, busy_theater, limited_cyc }
import ./main { play }

with scenarios, test_tabs

test "each line's gauge has its load, and the totals agree" {
  play(() => {
    tab = busy_theater().rigger.open_tab("/")
    expect tab.has_text(css("tbody tr"), "101.001 kg") and tab.texts(css(".usage")) == ["84%"]
    tab.click("Tempest")
    expect tab.texts(css(".gauge b")) == ["30 kg", "24 kg", "42 kg", "0 kg", "2.5 kg", "2.501 kg"]
    expect tab.texts(css(".gauge.strain-close")) == ["Line 3 · 2 m SL 42 kg 84% of 50 kg"]
    expect tab.attribute(css(".strain-close > .fill"), "style") == "width: 84%;"
    expect tab.texts(css("article > .stack > .row"))
      == ["First electric Close to a limit 2 pieces, 96 kg", "Cyc 1 piece, 5.001 kg"]
    expect tab.texts(css(".stats > div")) == [
      "Weight hung 101.001 kg in 3 pieces",
      "Load on the lines 101.001 kg across 5 lines",
      "Tightest line 84% First electric, line 3",
    ]
    expect tab.texts(css(".overhead a, .pill"))
      == ["Cyc", "0%", "1%", "5%", "First electric", "30%", "12%", "84%"]

    tab.click("Sun, 56 kg at 1.5 m SL")
    expect tab.texts(css(".chosen p"))
      == ["Sun at 1.5 m SL puts 14 kg on line 2 and 42 kg on line 3."]
  })
}

test "choosing a video wall shows what each line takes of it" {
  play(() => {
    theater = Theater().on_bar()
    wall = Entry { ..theater.entry("Wall", 120, -0.5), kind: :video, width: 3 }
    theater.hang_all([wall])
    tab = theater.open_as(theater.rigger)
    tab.click(css(".piece"))
    expect tab.texts(css(".gauge b")) == ["20 kg", "90 kg", "10 kg"]
    expect tab.texts(css(".chosen p"))
      == ["Wall at 0.5 m SR puts 20 kg on line 1, 90 kg on line 2, and 10 kg on line 3."]

    theater.change(Entry { ..wall, position: -2, width: 2 })
    tab.reload()
    tab.click(css(".piece"))
    expect tab.texts(css(".gauge b")) == ["60 kg", "60 kg", "0 kg"]
    expect tab.texts(css(".chosen p"))
      == ["Wall at 2 m SR puts 60 kg on line 1 and 60 kg on line 2."]
  })
}

test "the lines are listed with their margins, and sort by how much of their limit they use" {
  play(() => {
    theater = busy_theater()
    tab = theater.open_as(theater.rigger)
    tab.click("Lines")
    tab.click("Used")
    expect tab.texts(css("tbody tr")) == [
      "Cyc, line 1 0 kg 100 kg 100 kg to spare 0%",
      "Cyc, line 2 2.5 kg 200 kg 197.5 kg to spare 1%",
      "Cyc, line 3 2.501 kg 50 kg 47.499 kg to spare 5%",
      "First electric, line 2 24 kg 200 kg 176 kg to spare 12%",
      "First electric, line 1 30 kg 100 kg 70 kg to spare 30%",
      "First electric, line 3 42 kg 50 kg 8 kg to spare 84%",
    ]
  })
}

test "a signer is shown the tighter of two lines that have the same percentage" {
  play(() => {
    theater = Theater()
    theater.hang("Moon", 99, -4)
    theater.hang("Sun", 199.9, 0)
    theater.hang("Star", 49.7, 2)
    theater.ask()
    tab = theater.open_as(theater.rigger)
    expect tab.texts(css(".stats > div"))[2] == "Tightest line 99% First electric, line 2"
    tab.click("Lines")
    tab.click("Used")
    expect tab.texts(css("tbody tr")) == [
      "First electric, line 1 99 kg 100 kg 1 kg to spare 99%",
      "First electric, line 3 49.7 kg 50 kg 0.3 kg to spare 99%",
      "First electric, line 2 199.9 kg 200 kg 0.1 kg to spare 99%",
    ]
    tab.click("Sign as head rigger")
    expect tab.is_visible(
      "It hangs 348.6 kg. The tightest is First electric, line 2, at 99% of its limit."
    )
  })
}

test "a signer's question names the whole pipe, unless a line ties with it" {
  play(() => {
    (limit, named) = each((Limit(600), "Cyc, line 2"), (Limit(599.999), "Cyc as a whole"))
    theater = limited_cyc(limit, 400)
    theater.ask()
    tab = theater.open_as(theater.rigger)
    tab.click("Sign as head rigger")
    expect tab.is_visible("It hangs 400 kg. The tightest is {named}, at 66% of its limit.")
  })
}

test "a pipe that's over is shown in its heading, a preview and the table of lines" {
  play(() => {
    theater = limited_cyc(170, 180)
    tab = theater.open_as(theater.ann)
    expect tab.texts(css("article .badge")) == ["Over a limit"]
    tab.click("Lines")
    expect tab.texts(css("tbody tr"))[5..] == ["Cyc as a whole 180 kg 170 kg 10 kg over 106%"]
    tab.click("Paste a list")
    tab.type("Rows", "Spot,light,7,Cyc,1")
    expect tab.texts(css(".preview .whole")) == ["Whole pipe 187 kg 110% of 170 kg 17 kg over"]
  })
}

test "of two pipes that tie, the list and the screen both name the one that's drawn first" {
  play(() => {
    theater = limited_cyc(200, 180)
    bar = theater.on_bar()
    bar.set_limit(100)
    bar.hang("Moon", 90, 0)
    tab = theater.rigger.open_tab("/")
    expect tab.texts(css(".usage, .usage + small")) == ["90%", "Bar as a whole"]
    tab.click("Tempest")
    expect tab.texts(css(".stats > div"))[2] == "Tightest pipe 90% Bar as a whole"
  })
}
