// Pasting a list into the page. site/src/pasted_list.tests has how each row is read.
import test_tabs { BrowserTab, css }
import server/scenarios
import ./helpers/setup { add_pipe }
import ./helpers/theaters { Theater, cyc_theater }
import ./main { play }

with scenarios, test_tabs

fn paste(theater: Theater, rows: Str) -> BrowserTab {
  tab = theater.open_as(theater.ann)
  tab.click("Paste a list")
  tab.type("Rows", rows)
  tab.click("Hang them all")
  tab
}

test "a pasted list is hung once its mistake has been corrected" {
  play(() => {
    theater = Theater()
    tab = theater.open_as(theater.ann)
    tab.click("Paste a list")
    tab.type("Rows", "Moon,scenery,40,First electric,-3\nSpot,light,eight,First electric,1.5")
    tab.click("Hang them all")
    expect tab.has_text(css("dialog"), "Row 2 has “eight”") and theater.overview().hangs.is_empty()

    tab.type("Rows", "Moon,scenery,40,First electric,-3\nSpot,light,8,First electric,1.5")
    expect tab.is_visible("2 pieces, 48 kg in all")
    tab.click("Hang them all")
    expect tab.texts(css(".gauge b")) == ["30 kg", "12 kg", "6 kg"]
  })
}

test "headings alone are refused, and so is a quotation mark that's never closed" {
  play(() => {
    theater = cyc_theater()
    for (rows, refusal) in [
      ("Name,Kind,Weight (kg),Pipe,Position (m)", "There's nothing to hang."),
      ("Spot,light,8,Cyc,0\n\"Moon,scenery,40,Cyc,1", "Row 2 has a quotation mark out of place."),
    ] {
      tab = paste(theater, rows)
      expect tab.has_text(css("dialog"), refusal) and theater.overview().shown.number == 1
      tab.close()
    }
  })
}

test "a list with widths is hung only once it has its headings, and six cells in every row" {
  play(() => {
    theater = cyc_theater()
    tab = theater.open_as(theater.ann)
    headings = "Name,Kind,Weight (kg),Pipe,Position (m),Width (m)"
    rows = "Cloth,drape,180,Cyc,0,15\nSpot,light,20,Cyc,3.75"
    tab.click("Paste a list")
    for (wrong, refusal) in [
      ("{rows},", "Row 1 has 6 columns"),
      ("{headings}\n{rows}", "Row 3 has 5 columns"),
    ] {
      tab.type("Rows", wrong)
      tab.click("Hang them all")
      expect tab.has_text(css("dialog"), refusal) and theater.overview().hangs.is_empty()
    }

    tab.type("Rows", "{headings}\n{rows},")
    tab.click("Hang them all")
    expect tab.texts(css(".gauge b")) == ["22.5 kg", "45 kg", "45 kg", "65 kg", "22.5 kg"]
  })
}

test "a pasted row finds its pipe however it's spaced" {
  play(() => {
    theater = cyc_theater()
    pipe_id = add_pipe(theater.rigger, "LX 1")
    _ = paste(theater, "Spot, light, 8, lx  1, 0")
    expect theater.overview().hangs.map(it => it.pipe_id) == [pipe_id]
  })
}
