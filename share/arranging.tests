import ./samples { hung, piece_at, uneven_pipe }

test "a second piece joins the first on its pipe, so their weights meet the limit together" {
  var hangs = List<Hang>()
  for (id, pipe_id) in [("moon", "first"), ("cloth", "cyc"), ("sun", "first")] {
    expect put_up(edit hangs, pipe_id, uneven_pipe(), piece_at(-4, 60, id: id))
  }

  expect hangs.map(hang => hang.loads()[0]) == [120_000, 60_000]
  expect without(hangs, ["sun", "cloth", "unknown"]) == [hung([piece_at(-4, 60, id: "moon")])]
}
