// A company enters its lights and scenery, and where each will hang.
import calls { Edit, Seen }
import server/backend { Tx, User }
import server/store
import ../share/arranging
import ../share/arranging { Entry, Placed, has_each_pipe_once, max_pieces, times_hung }
import ../share/loads { Hang, Piece }
import ../share/pipe { Pipe }
import ./access
import ./access { Visit }
import ./account
import ./history
import ./history_words
import ./rules
import ./state { State }

// Whether a show's plan has lost the pieces that have the ids in `gone`, and gained those in
// `hung`. Every other piece has to be just where it was, in this plan and in all the others.
spec fn is_rearranged(was: State, now: State, show_id: Str, gone: [Text], hung: [Placed]) -> Bool {
  opaque
  (before, after) = (rules.saved_plan(was, show_id).hangs, rules.saved_plan(now, show_id).hangs)
  now.plans.differs_only_at(was.plans, show_id) and every pipe_id: Text {
    every piece: Piece {
      times_hung(after, pipe_id, piece)
        == (if gone.has(piece.id) { 0 } else { times_hung(before, pipe_id, piece) })
          + hung.count(placed => describes(placed, pipe_id, piece))
    }
  }
}

// Whether a show's plan has a change to undo, and that's the one between these two States.
spec fn can_go_back(was: State, now: State, show_id: Str) -> Bool {
  (before, after) = (rules.saved_plan(was, show_id), rules.saved_plan(now, show_id))
  after.last_change is some(change)
    and change.revision == after.revision
    and identical(change.hangs.value, before.hangs)
    and change.had_asked == (before.stage is :submitted)
}

// This doesn't call `as_piece`, or a slip there would be in the claims too.
spec fn describes(placed: Placed, pipe_id: Str, piece: Piece) -> Bool {
  Piece { id, name, kind, weight, position, width } = piece
  identical(placed, Placed { id, entry: Entry { name, kind, weight, pipe_id, position, width } })
}

// Saves all of the entries, or none of them.
export mutation add(user: User, edit db: State, edit tx: Tx, show_id: Text, entries: List<Entry>) {
  claim if succeeds {
    any hung: List<Placed> {
      identical(hung.map(it => it.entry), entries) and is_rearranged(old db, db, show_id, [], hung)
    }
  }

  claim if succeeds { can_go_back(old db, db, show_id) }

  visit = access.visit(db, user, show_id, :draft)
  if entries.is_empty() { fail calls.invalid("There's nothing to hang.") }
  if arranging.all_placed(visit.plan.hangs).size + entries.size > max_pieces {
    fail calls.invalid("A plan can have up to {max_pieces.with_commas()} pieces.")
  }

  added = with_new_ids(edit tx, entries)
  hangs = with_pieces(visit.plan.hangs, db.pipes, added)
  redraft(edit db, edit tx, visit, hangs, history_words.hung(db.pipes, entries))
  prove identical(added.map(it => it.entry), entries)
    and is_rearranged(old db, db, show_id, [], added)
}

export mutation update(
  user: User,
  edit db: State,
  edit tx: Tx,
  show_id: Text,
  id: Text,
  change: Edit<Entry>,
) -> Entry {
  // It returns what was typed. Either the piece was like that already, or it alone is replaced.
  claim if succeeds {
    any seen: Entry { change.over(seen) returns typed and typed == result }
  }

  claim if succeeds {
    is_rearranged(old db, db, show_id, [id], [Placed { id, entry: result }])
      or (identical(db, old db)
        and has_piece(rules.saved_plan(db, show_id).hangs, Placed { id, entry: result }))
  }

  claim if succeeds { identical(db, old db) or can_go_back(old db, db, show_id) }

  visit = access.visit(db, user, show_id, :draft)
  was = find(visit, id).entry
  now = change.over(was)

  // Saving a form as it was mustn't cancel the signatures.
  if now != was {
    others = arranging.without(visit.plan.hangs, [id])
    hangs = with_pieces(others, db.pipes, [Placed { id, entry: now }])
    redraft(edit db, edit tx, visit, hangs, history_words.changed_piece(db.pipes, was, now))
  }

  now
}

export mutation remove(
  user: User,
  edit db: State,
  edit tx: Tx,
  show_id: Text,
  seen: Seen<List<Placed>>,
) {
  claim if succeeds {
    is_rearranged(old db, db, show_id, seen.value.map(it => it.id), [])
  }

  claim if succeeds { can_go_back(old db, db, show_id) }

  visit = access.visit(db, user, show_id, :draft)
  if seen.value.is_empty() { fail calls.invalid("Choose what to take down.") }
  seen.check_unchanged(seen.value.map(placed => find(visit, placed.id)))
  ids = seen.value.map(it => it.id)
  gone = arranging.all_placed(visit.plan.hangs).filter(it => ids.has(it.id)).map(it => it.entry)
  hangs = arranging.without(visit.plan.hangs, ids)
  redraft(edit db, edit tx, visit, hangs, history_words.took_down(db.pipes, gone))
}

spec fn has_piece(hangs: [Hang], placed: Placed) -> Bool {
  opaque
  any hang in hangs {
    any piece in hang.pieces { describes(placed, hang.pipe_id, piece) }
  }
}

fn find(visit: Visit, id: Str) -> Placed {
  claim if succeeds { result.id == id and has_piece(visit.plan.hangs, result) }

  for hang in visit.plan.hangs {
    if hang.pieces.first_where(it => it.id == id) is some(piece) {
      return Placed(piece, hang.pipe_id)
    }
  }

  fail calls.not_found("Someone has taken that piece down.")
}

fn with_new_ids(edit tx: Tx, entries: [Entry]) -> List<Placed> {
  claim identical(result.map(it => it.entry), entries)

  var placed = List<Placed>()
  for entry in entries { placed.push(Placed { id: tx.new_id(), entry }) }
  placed
}

fn with_pieces(others: [Hang], pipes: store.Table<Text, Pipe>, added: [Placed]) -> List<Hang> {
  claim if succeeds and has_each_pipe_once(others) { has_each_pipe_once(result) }
  claim if succeeds and rules.are_current(others, pipes) { rules.are_current(result, pipes) }
  claim if succeeds { has_gained(others, result, added) }

  var hangs: List<Hang> = others
  for at, placed in added {
    invariant has_gained(others, hangs, added[..at])

    Placed { id, entry } = placed
    pipe = pipes.get(entry.pipe_id)
      else fail calls.invalid("That pipe has been removed. Choose another.")
    if not arranging.put_up(edit hangs, entry.pipe_id, pipe, entry.as_piece(id)) {
      fail calls.invalid(arranging.out_of_reach(pipe))
    }
  }

  hangs
}

spec fn has_gained(before: [Hang], after: [Hang], added: [Placed]) -> Bool {
  opaque
  every pipe_id: Text {
    every piece: Piece {
      times_hung(after, pipe_id, piece)
        == times_hung(before, pipe_id, piece)
          + added.count(placed => describes(placed, pipe_id, piece))
    }
  }
}

fn redraft(edit db: State, edit tx: Tx, visit: Visit, hangs: [Hang], take what: Text) {
  description = history_words.with_author(account.name_of(db, tx.user_id), what)
  history.save(edit db, edit tx, visit, visit.plan.redrafted(hangs, description), :change, what)
}
