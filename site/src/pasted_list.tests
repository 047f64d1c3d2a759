fn pasted(text: Str) -> List<Entry> {
  read_entries(text, Map.of(["Cyc"], name => (Text(name), Text("c"))))
}

test "rows are read with tabs or commas, and with or without their headings" {
  moon = Entry { name: "Moon, full", kind: :scenery, weight: 40.5, pipe_id: "c", position: -3 }
  expect pasted("{headings.join("\t")}\r\nMoon, full\tScenery\t40.5\tcyc\t-3\r\n\t\t\t\t\r\n")
    == [moon]
  expect pasted("\"Moon, full\", scenery, 40.5, Cyc, -3") == [moon]
  expect pasted("").is_empty() and pasted("\n{headings.join(",")}").is_empty()
}

test "a weight that could be misread is refused" {
  weight = each("8,2", "1,250", "18 lb", "0", "-4", "", "8.2001")
  expect pasted("Spot\tlight\t1\tCyc\t0\nSpot\tlight\t{weight}\tCyc\t0") fails e
    and e.message == "Row 2 has “{weight}” where it needs a weight in kilograms, such as 8.2."
}

test "other units, a missing column and an unknown pipe are refused" {
  expect pasted("Name,Kind,Weight (lb),Pipe,Position (ft)\nSpot,light,18,Cyc,0") fails _
  expect pasted("Spot,light,8,Cyc") fails e and e.message == "Row 1 has 4 columns, and needs 5."
  expect pasted("Spot,light,8,Cyc 2,0") fails e and e.message.contains("“Cyc 2”")
}

test "a size in inches can be part of a name" {
  expect pasted("6\" Fresnel\tlight\t4\tCyc\t0")[0].name == "6\" Fresnel"
}

test "a row between two quotation marks isn't swallowed into a name" {
  (first, second) = each(("\"", "\""), ("\"Moon", "Fresnel 6\""))
  expect pasted(
    "Ship\tscenery\t1\tCyc\t0\n{first}\tscenery\t400\tCyc\t1\n{second}\tlight\t4\tCyc\t2"
  ) fails e and e.message.starts_with("Row 2 ")
}

// What a name may be made of.
table Scrap | text: Str {
  word      | "Moon"
  quote     | "\""
  space     | " "
}

test "each line that's pasted is hung as one piece, unless the list is refused" (
  rows: List<(Scrap, Scrap, Weight)>,
) {
  separator = each("\t", ",")
  lines = rows.map(((start, end, weight)) => {
    "{start.text}{end.text}|light|{weight}|Cyc|0".replace("|", separator)
  })

  entries = pasted(lines.join("\n")) catch _ {
    expect rows.any(((start, end, _)) => start is not :word and (start, end) != (:space, :word))
    return
  }

  expect entries.map(entry => entry.weight) == rows.map(row => row.2)
}

test "a mistake's row number counts the blank rows above it" {
  expect pasted("Spot,light,1,Cyc,0\n\n\nSpot,light,x,Cyc,0") fails e
    and e.message.starts_with("Row 4 ")
}

test "a pipe is found however its accents were typed" {
  pipe_ids = Map.of(["Ma\u{ee}tresse"], name => (Text(name), Text("m")))
  expect read_entries("Spot,light,1,MAI\u{302}TRESSE,0", pipe_ids)[0].pipe_id == "m"
}

test "a row that fits two pipes is refused, even if it's spelled as one of them is" {
  pipe_ids = Map.of(["LX 1", "LX  1", "LX1"], name => (Text(name), Text(name)))
  expect read_entries("Spot,light,1,{each("LX 1", "LX  1", "lx\u{a0}1")},0", pipe_ids) fails e
    and e.message.ends_with("which fits more than one pipe. Ask a head rigger to rename one.")
  expect read_entries("Spot,light,1,LX\u{200b}1,0", pipe_ids)[0].pipe_id == "LX1"
}

const six_headings = "Name,Kind,Weight (kg),Pipe,Position (m),Width (m)"

test "under all six headings, the last cell is a width, and may be blank" {
  rows = "{six_headings}\nCloth,drape,180,Cyc,0,15\n\nRope,drape,1,Cyc,1,0\nSpot,light,20,Cyc,3.75,"
  entries = pasted(rows.replace(",", each(",", "\t")))
  expect entries.map(it => (it.position.units, it.width.units))
    == [(0, 15_000), (1_000, 0), (3_750, 0)]
}

test "under six headings, a row of five or seven cells is refused" {
  (end, count) = each(("3.75", 5), ("3,75,", 7))
  expect pasted("{six_headings}\nSpot,light,20,Cyc,{end}") fails e
    and e.message == "Row 2 has {count} columns, and needs 6."
}

test "a decimal comma isn't taken for a width" {
  above = each("", "Name,Kind,Weight (kg),Pipe,Position (m)", "Lamp,light,1,Cyc,0")
  expect pasted("{above}\nSpot,light,20,Cyc,3,5") fails e
    and e.message == "Row 2 has 6 columns, and needs 5."
  expect pasted("{above}\nSpot,light,20,Cyc,3.5").last()?.position == 3.5
}

test "headings that are late, or in feet, don't add a column" {
  above =
    each("Lamp,light,1,Cyc,0\n{six_headings}", six_headings.replace("Width (m)", "Width (ft)"))
  expect pasted("{above}\nSpot,light,20,Cyc,3,5") fails e
    and e.message.ends_with("has 6 columns, and needs 5.")
}

test "a width that could be misread is refused" {
  width = each("-1", "2,5", "15 m", "1.0005")
  expect pasted("{six_headings}\nCloth,drape,180,Cyc,0,\"{width}\"") fails e
    and e.message.starts_with("Row 2 has “{width}” where it needs a width in meters")
}
