// Whether the page has lost the server, and so can't vouch for a clearance.
import calls { CallError }
import notices
import tab
import ../../src/account
import ../../src/show { Standing }

// A save that's waiting counts, since it holds up every query.
live has_signs_of_loss = not tab.online
  or notices.all.any(it => it.kind is :out_of_date | :saved_but_out_of_date | :waiting)

// A notice can be dismissed, and a browser is online before its screen has caught up. So this
// outlasts those signs, and only `catch_up` ends it.
var is_behind = false
var has_been_lost = false

pub live is_lost = @has_signs_of_loss or @is_behind

// What a screen may say, given what it last heard.
pub fn vouched(heard: Standing) -> Standing {
  if heard is :cleared and @is_lost { :unconfirmed } else { heard }
}

task remember_loss {
  run while @has_signs_of_loss

  @is_behind = true
  @has_been_lost = true
}

// A notice that was dismissed may not come back if the connection returns only for a moment.
task keep_checking {
  run while @has_been_lost

  loop {
    await sleep(5s)
    _ = await Server.account.me() catch _ { @is_behind = true }
  }
}

// A screen awaits this in a task that runs while `is_lost`. `is_current` asks the server for the
// screen's data, and says if that's what the screen has.
pub fn catch_up(is_current: fn() -> Bool fails CallError) {
  loop {
    has_caught_up = await is_current() catch _ { false }

    // allow(stops-itself): this is meant to stop the screen's task, which ends the loop.
    if has_caught_up and not @has_signs_of_loss { @is_behind = false }
    await sleep(2s)
  }
}
