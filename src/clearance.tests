// The days on which a show can be signed and is cleared to lift, by the theater's clock.
import test_tabs { css }
import server/scenarios { checkpoint, start, wait }
import ./helpers/screens { looks_cleared }
import ./helpers/seasons { signed_season, unsigned_season, wait_until }
import ./main { play }

with scenarios, test_tabs

test "of two signed shows that would overload a line together, only today's is cleared" {
  play(() => {
    season = signed_season()
    wait_until(7, "12:00")
    expect season.sam.open_tab("/").texts(css("tbody .badge"))
      == ["Cleared to lift", "Signed, not before load-in"]
  })
}

// What a signed show that has these days should say on that one.
fn verdict_on(day: Int, load_in: Int, load_out: Int) -> Text {
  if day < load_in { return "Signed, not before load-in" }
  if day > load_out { "Signed, run is over" } else { "Cleared to lift" }
}

test "at each end of every day, the list, the screen and the printout clear just that day's show" {
  set_time_limit(3m)
  play(() => {
    season = signed_season()
    wait(1m)
    since = checkpoint()
    for day in 2..=11 {
      for clock in ["00:00", "23:59"] {
        wait_until(day, clock)
        (tab, verdict) = (season.sam.open_tab("/"), verdict_on(day, 3, 7))
        expect tab.texts(css("tbody .badge")) == [verdict, verdict_on(day, 8, 10)]
        expect tab.count(css("tbody .success")) == if 3 <= day <= 10 { 1 } else { 0 }
        tab.click("Aida")
        for is_paper in [false, true] {
          tab.set_printing(is_paper)
          expect tab.texts(css(".verdict h2")) == [verdict]
          expect tab.has_text(css(".verdict"), "Mar 3 – Mar 7, 2027")
          expect looks_cleared(tab) == (3 <= day <= 7)
        }

        tab.close()
      }
    }

    expect since.outgoing_calls("MAIL").is_empty()
  })
}

test "a plan can be signed until its load-out day ends in the theater" {
  play(() => {
    season = unsigned_season()
    if each(true, false) {
      wait_until(7, "23:59")
      season.aida.sign_as(season.rigger)
    } else {
      wait_until(8, "00:00")
      expect not season.aida.overview().signatures.any(it => it.may_sign)
      expect season.aida.sign_as(season.rigger) fails e and e.message.contains("dates have passed")
    }
  })
}

// The browsers are in UTC, where it's still March 7.
test "screens that were left open are right within a minute of the theater's midnight" {
  play(() => {
    (season, is_hidden) = (signed_season(), each(false, true))
    wait_until(7, "23:59")
    (list, screen) = (season.sam.open_tab("/", browser: "desk"), season.aida.open_as(season.sam))
    expect looks_cleared(screen)
    if is_hidden { screen.hide() }
    wait_until(8, "00:01")
    expect list.texts(css("tbody .badge")) == ["Signed, run is over", "Cleared to lift"]
    expect screen.texts(css(".verdict h2")) == ["Signed, run is over"]
  })
}

test "a show's screen names the zone that the server was last started in, and goes by it" {
  play(() => {
    season = signed_season()
    wait_until(3, "00:00")
    tab = season.aida.open_as(season.sam)
    expect tab.is_visible("Time zone: JST, UTC+09:00") and looks_cleared(tab)
    start(["TZ=UTC"])
    tab.reload()
    expect tab.is_visible("Time zone: UTC") and not looks_cleared(tab)
  })
}
