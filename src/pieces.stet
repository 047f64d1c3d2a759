// A company enters its lights and scenery, and where each will hang.
import calls { Edit, Seen }
import server/backend { Tx, User }
import ../share/arranging
import ../share/arranging { Entry, Placed, has_each_pipe_once, max_pieces }
import ../share/loads { Hang }
import ../share/units { position_text, weight_text }
import ./access
import ./access { Visit }
import ./history
import ./plan { Stage }
import ./rules
import ./state { State }

// Saves all of the entries, or none of them.
export mutation add(user: User, edit db: State, edit tx: Tx, show_id: Text, entries: List<Entry>) {
  visit = access.visit(db, user, show_id, :draft)
  if entries.is_empty() { fail calls.invalid("There's nothing to hang.") }
  if arranging.all_placed(visit.plan.hangs).size + entries.size > max_pieces {
    fail calls.invalid("A plan can have up to {max_pieces.with_commas()} pieces.")
  }

  var hangs = copy visit.plan.hangs
  for entry in entries { put_up(edit hangs, db, tx.new_id(), entry) }
  redraft(edit db, edit tx, visit, hangs, "hung {describe(db, entries)}")
}

export mutation update(
  user: User,
  edit db: State,
  edit tx: Tx,
  show_id: Text,
  id: Text,
  change: Edit<Entry>,
) -> Entry {
  visit = access.visit(db, user, show_id, :draft)
  was = find(visit, id).entry
  now = change.over(was)

  // Saving a form as it was mustn't cancel the signatures.
  if now != was {
    var hangs = arranging.without(visit.plan.hangs, [id])
    put_up(edit hangs, db, id, now)
    redraft(
      edit db,
      edit tx,
      visit,
      hangs,
      "changed {describe(db, [was])} to {describe(db, [now])}",
    )
  }

  now
}

export mutation remove(
  user: User,
  edit db: State,
  edit tx: Tx,
  show_id: Text,
  seen: Seen<List<Placed>>,
) {
  visit = access.visit(db, user, show_id, :draft)
  if seen.value.is_empty() { fail calls.invalid("Choose what to take down.") }
  seen.check_unchanged(seen.value.map(placed => find(visit, placed.id)))
  ids = seen.value.map(it => it.id)
  gone = arranging.all_placed(visit.plan.hangs).filter(it => ids.has(it.id)).map(it => it.entry)
  hangs = arranging.without(visit.plan.hangs, ids)
  redraft(edit db, edit tx, visit, hangs, "took down {describe(db, gone)}")
}

fn find(visit: Visit, id: Str) -> Placed {
  for hang in visit.plan.hangs {
    if hang.pieces.first_where(it => it.id == id) is some(piece) {
      return Placed(piece, hang.pipe_id)
    }
  }

  fail calls.not_found("Someone has taken that piece down.")
}

fn put_up(edit hangs: List<Hang>, db: State, id: Str, entry: Entry) {
  claim if has_each_pipe_once(old hangs) { has_each_pipe_once(hangs) }
  claim if rules.are_current(old hangs, db.pipes) { rules.are_current(hangs, db.pipes) }

  pipe = db.pipes.get(entry.pipe_id)
    else fail calls.invalid("That pipe has been removed. Choose another.")
  if not arranging.put_up(edit hangs, entry.pipe_id, pipe, entry.as_piece(id)) {
    fail calls.invalid(arranging.out_of_reach(pipe))
  }
}

// After any change, the company has to ask for signatures again. If the plan was sent back, the
// reason stays in front of them until they do.
fn redraft(edit db: State, edit tx: Tx, visit: Visit, hangs: [Hang], take what: Text) {
  stage: Stage = if visit.plan.stage is :submitted { :drafting } else { visit.plan.stage }
  history.save(edit db, edit tx, visit, visit.plan.revised(hangs, stage), :change, what)
}

fn describe(db: State, entries: [Entry]) -> Text {
  weight = weight_text(entries.sum(entry => entry.weight.units))
  [only] = entries else return "{entries.size} pieces ({weight} in all)"
  pipe_name = db.pipes.get(only.pipe_id)?.name else panic("an open show's pipes can't be removed")
  "{only.name} ({weight}, {pipe_name}, {position_text(only.position)})"
}
