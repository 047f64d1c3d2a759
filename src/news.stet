// Mail that tells people when a plan needs them, or when its approval has changed.
import error
import json { Json }
import smtp
import time { Date }
import server/backend { Tx }
import server/jobs
import server/mail
import server/members { Member }
import ./mail_settings
import ./mail_settings { Mailer }
import ./plan { Plan, Seat }
import ./roles
import ./roles { Role }
import ./show { Show }
import ./state { database }

type News =
  | needs_rigger
  | needs_engineer
  | fully_signed
  | no_longer_cleared
  | sent_back
  | cleared_by_dates

table headline(news: News) -> Str {
  :needs_rigger or :needs_engineer => "is waiting for your signature"
  :fully_signed                    => "has all its signatures"
  :cleared_by_dates                => "has new dates, and is now cleared to lift"
  :no_longer_cleared               => "is no longer cleared to lift"
  :sent_back                       => "has been sent back"
}

table is_for(news: News, role: Role) -> Bool {
  :needs_rigger      | :rigger                      => true
  :needs_engineer    | :engineer                    => true
  :fully_signed      | :touring or :crew or :rigger => true
  :cleared_by_dates  | :touring or :crew or :rigger => true
  :no_longer_cleared | :touring or :crew or :rigger => true
  :sent_back         | :touring                     => true
  _                  | _                            => false
}

fn has_happened(news: News, was: Plan, now: Plan) -> Bool {
  match news {
    :needs_rigger => awaits(now, :rigger) and not awaits(was, :rigger)
    :needs_engineer => awaits(now, :engineer) and not awaits(was, :engineer)
    :fully_signed => now.status() is :fully_signed and was.status() is not :fully_signed
    :no_longer_cleared => was.status() is :fully_signed and now.status() is not :fully_signed
    :sent_back => now.stage is :sent_back(_) and was.stage is :submitted
    :cleared_by_dates => false
  }
}

fn awaits(plan: Plan, seat: Seat) -> Bool {
  plan.status() is :waiting and plan.needs(seat) and plan.signature(seat) is none
}

fn should_hear(member: Member, show: Show, news: News) -> Bool {
  role = roles.with_rank(member.role)
  is_active = not member.disabled and not member.invited
  is_active and is_for(news, role) and (role is not :touring or show.team.has(member.id))
}

data Letter { member_id: Text, show_id: Text, revision: Int, news: News }
data Letters {}

// Letters that an earlier release left waiting must still be sent, or withdrawn. So here and in
// `owner`, `fully_signed` is saved by its old name.
News is Json { fully_signed as "cleared" }
Letter is Json { is_saved = true }

Letters is jobs.Queue {
  name = "news"
  Value = Letter
}

// Call this in the change that replaces a plan.
pub fn announce(edit tx: Tx, show_id: Str, show: Show, was: Plan, now: Plan) {
  for news in News.all.filter(it => has_happened(it, was, now)) {
    post(edit tx, show_id, show, now.revision, news)
  }
}

// A closed show keeps its signatures, but they no longer clear it to lift.
pub fn announce_closing(edit tx: Tx, show_id: Str, show: Show, plan: Plan) {
  if plan.status() is :fully_signed {
    post(edit tx, show_id, show, plan.revision, :no_longer_cleared)
  }
}

// Call this in the change that replaces an open show's booking.
pub fn announce_rebooking(
  edit tx: Tx,
  show_id: Str,
  plan: Plan,
  today: Date,
  was: Show,
  now: Show,
) {
  was_cleared = was.standing(plan, today) is :cleared
  is_cleared = now.standing(plan, today) is :cleared
  if is_cleared != was_cleared {
    news: News = if is_cleared { :cleared_by_dates } else { :no_longer_cleared }
    post(edit tx, show_id, now, plan.revision, news)
  }
}

// A show's letters of one kind have one owner in the queue, so they can be withdrawn together.
fn owner(show_id: Str, news: News) -> Text {
  "{show_id} {if news is :fully_signed { "cleared" } else { news.name }}"
}

// Whoever made the change isn't told of it.
fn post(edit tx: Tx, show_id: Str, show: Show, revision: Int, news: News) {
  // Letters go out in any order, so one that's still waiting could arrive after this and undo it.
  if news is :no_longer_cleared {
    Letters {}.remove_for(edit tx, owner(show_id, :fully_signed))
    Letters {}.remove_for(edit tx, owner(show_id, :cleared_by_dates))
  }

  readers =
    tx.members.list().items.filter(it => it.id != tx.user_id and should_hear(it, show, news))
  for reader in readers {
    letter = Letter { member_id: reader.id, show_id, revision, news }
    Letters {}.add(edit tx, owner(show_id, news), letter)
  }
}

// Sends the letters until the server stops. account_mail logs what's wrong with the settings.
pub fn send_letters() {
  (mailer, site_url) = (mail_settings.mailer(), mail_settings.site_url()) catch _ { return }
  Letters {}.run_calls(database, :one_peer, job => send(mailer, site_url, job.value))
}

// Midnight ends a clearance without a change that could withdraw its letters.
fn has_lapsed(news: News, show: Show, today: Date) -> Bool {
  match news {
    :fully_signed => show.is_past(today)
    :cleared_by_dates => show.is_past(today) or today < show.load_in
    else => false
  }
}

// A letter may have waited, so this asks again whether its reader should still get it.
fn send(mailer: Mailer, site_url: Href, letter: Letter) {
  member = database.members().get(letter.member_id) else return
  show = database.state().shows.get(letter.show_id) else return
  today = database.state().day_at(Clock.now())
  if not should_hear(member, show, letter.news) or has_lapsed(letter.news, show, today) { return }

  days = if letter.news is :fully_signed | :cleared_by_dates {
    "\nIt may be lifted only from {show.load_in} to {show.load_out}, by the theater's clock."
  } else {
    ""
  }

  address =
    smtp.Address.parse_international(member.name) else fail jobs.give_up(error.other("bad address"))
  link: Href = "{site_url}/shows/{letter.show_id}"
  message = smtp.Mail {
    sender: smtp.Mailbox { name: "Stage Rigging", address: mailer.sender },
    to: [smtp.Mailbox { name: "", address }],
    subject: "{show.title} {headline(letter.news)}",
    text: """
      As of revision {letter.revision}, {show.title} {headline(letter.news)}.{days}

      It may have changed since, so go by the plan itself, and never by this email:
      {link}
      """,
  }

  with mail.Transport = mailer.relay { jobs.require_sent(mail.try_send("", message)) }
}
