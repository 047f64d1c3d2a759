// Each show's history: who did what to it, and what people have said about it.
import server/backend { Tx, User }
import server/private_rows { Private }
import ../share/words { Remark }
import ./access
import ./access { Visit }
import ./account
import ./history_words
import ./news
import ./plan { Plan, Seat }
import ./rules
import ./show { Event, EventKind }
import ./state { State }

// Saves a show's new plan, along with what was done to it. `text` is from history_words.stet.
pub fn save(edit db: State, edit tx: Tx, visit: Visit, plan: Plan, kind: EventKind, text: Str) {
  claim db.plans.differs_only_at(old db.plans, visit.id)
  claim db.plans.row(visit.id) is not none and rules.holds(db.plans.row(visit.id), plan)
  claim identical(db, State { ..old db, plans: db.plans, events: db.events })

  db.save_plan(visit.id, plan)
  news.announce(edit tx, visit.id, visit.show, was: visit.plan, now: plan)
  canceled = Seat.all
    .filter(seat => plan.signature(seat) is none)
    .filter_map(seat => visit.plan.signature(seat)?.signer_name)
  add(edit db, edit tx, visit.id, Event { ..event(db, tx, plan, kind, text), canceled })
}

// Records something that leaves the plan as it is.
pub fn note(edit db: State, edit tx: Tx, visit: Visit, kind: EventKind, text: Str) {
  add(edit db, edit tx, visit.id, event(db, tx, visit.plan, kind, text))
}

fn event(db: State, tx: Tx, plan: Plan, kind: EventKind, text: Str) -> Event {
  Event { at: tx.now, author: account.name_of(db, tx.user_id), revision: plan.revision, kind, text }
}

fn add(edit db: State, edit tx: Tx, show_id: Str, take happened: Event) {
  db.events.insert((show_id, tx.new_id()), Private(show_id, happened))
}

export mutation comment(user: User, edit db: State, edit tx: Tx, show_id: Text, text: Remark) {
  visit = access.visit(db, user, show_id, :comment)
  note(edit db, edit tx, visit, :comment, text)
}

// `headline` is what people read after the author's name.
pub data ListedEvent { key id: Text, event: Event, headline: Text }

// `next` is what to pass as `before` for the following page, if there is one.
pub data HistoryPage { events: List<ListedEvent>, next: Text? }

const page_size = 40

// Gives the newest events first.
export query page(user: User, db: State, show_id: Text, before: Text = "") -> HistoryPage {
  visit = access.visit(db, user, show_id, :see)
  newest_first = db.events.all().under(show_id).reversed()
  found = newest_first.page(before, page_size, (key, stored) => {
    happened = try visit.event(stored)
    some(ListedEvent { id: key.1, event: happened, headline: history_words.headline(happened) })
  })

  HistoryPage { events: found.items, next: found.next }
}
