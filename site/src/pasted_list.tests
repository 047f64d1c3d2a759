fn pasted(text: Str) -> List<Entry> {
  read_entries(text, Map.of(["Cyc"], name => (Text(name), Text("c"))))
}

test "rows are read with tabs or commas, and with or without their headings" {
  moon = Entry { name: "Moon, full", kind: :scenery, weight: 40.5, pipe_id: "c", position: -3 }
  expect pasted("{headings.join("\t")}\r\nMoon, full\tScenery\t40.5\tcyc\t-3\r\n\t\t\t\t\r\n")
    == [moon]
  expect pasted("\"Moon, full\", scenery, 40.5, Cyc, -3") == [moon]
  expect pasted("").is_empty() and pasted("\n{headings.join(",")}").is_empty()
}

test "a weight that could be misread is refused" {
  weight = each("8,2", "1,250", "18 lb", "0", "-4", "", "8.2001")
  expect pasted("Spot\tlight\t1\tCyc\t0\nSpot\tlight\t{weight}\tCyc\t0") fails e
    and e.message == "Row 2 has “{weight}” where it needs a weight in kilograms, such as 8.2."
}

test "other units, a missing column and an unknown pipe are refused" {
  expect pasted("Name,Kind,Weight (lb),Pipe,Position (ft)\nSpot,light,18,Cyc,0") fails _
  expect pasted("Spot,light,8,Cyc") fails e and e.message == "Row 1 has 4 columns, and needs 5."
  expect pasted("Spot,light,8,Cyc 2,0") fails e and e.message.contains("“Cyc 2”")
}

test "a size in inches can be part of a name" {
  expect pasted("6\" Fresnel\tlight\t4\tCyc\t0")[0].name == "6\" Fresnel"
}

test "a row between two quotation marks isn't swallowed into a name" {
  (first, second) = each(("\"", "\""), ("\"Moon", "Fresnel 6\""))
  expect pasted(
    "Ship\tscenery\t1\tCyc\t0\n{first}\tscenery\t400\tCyc\t1\n{second}\tlight\t4\tCyc\t2"
  ) fails e and e.message.starts_with("Row 2 ")
}

// What a name may be made of.
table Scrap | text: Str {
  word      | "Moon"
  quote     | "\""
  space     | " "
}

test "each line that's pasted is hung as one piece, unless the list is refused" (
  rows: List<(Scrap, Scrap, Weight)>,
) {
  separator = each("\t", ",")
  lines = rows.map(((start, end, weight)) => {
    "{start.text}{end.text}|light|{weight}|Cyc|0".replace("|", separator)
  })

  entries = pasted(lines.join("\n")) catch _ {
    expect rows.any(((start, end, _)) => start is not :word and (start, end) != (:space, :word))
    return
  }

  expect entries.map(entry => entry.weight) == rows.map(row => row.2)
}

test "a mistake's row number counts the blank rows above it" {
  expect pasted("Spot,light,1,Cyc,0\n\n\nSpot,light,x,Cyc,0") fails e
    and e.message.starts_with("Row 4 ")
}

test "a pipe is found however its accents were typed" {
  pipe_ids = Map.of(["Ma\u{ee}tresse"], name => (Text(name), Text("m")))
  expect read_entries("Spot,light,1,MAI\u{302}TRESSE,0", pipe_ids)[0].pipe_id == "m"
}
