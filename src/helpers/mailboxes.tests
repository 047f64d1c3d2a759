// Who is mailed, and what they're told.
import server/scenarios { checkpoint, last_as_reply, wait }

// Returns who is mailed because of a step, with the first line of their last mail.
pub fn mail_after(step: fn()) -> List<Text> {
  wait(1m)
  since = checkpoint()
  step()
  wait(1m)
  ["rigger", "eli", "sam", "ann", "bo"].filter_map(name => {
    sent = since.outgoing_calls("MAIL {name}@example.com")
    if sent.is_empty() { none } else { some("{name}: {last_as_reply(sent).body.lines()[0]}") }
  })
}

pub fn told(names: [Str], revision: Int, words: Str, title: Str = "Tempest") -> List<Text> {
  names.map(name => "{name}: As of revision {revision}, {title} {words}.")
}
