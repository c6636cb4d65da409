test "ids are trimmed, and other columns are ignored" {
  expect parse("name,id\nAnn Lee, ann \n\n\"Ray, Bo\",007\n") == ["ann", "007"]
}

test "a no-break space that was pasted with an id isn't part of it" {
  expect parse("id,name\nann\u{a0},Ann Lee\n") == ["ann"]
}

test "a spreadsheet's byte-order mark and line endings aren't part of an id" {
  expect parse("\u{feff}id\r\nann\r\nbo\r\n") == ["ann", "bo"]
}

test "a roster needs students, each with an id of their own" {
  expect parse("id\n") fails RosterError.empty
  expect parse("id\nann\nbo\nann \n") fails RosterError.listed_twice("ann")
  expect parse("id,name\nann,Ann\n ,Bo\n") fails csv.RecordError { line: 3, .. }
  expect parse("name\nAnn\n") fails csv.RecordError { column: "id", .. }
}

test "no kind of space makes another student, or passes for an id" {
  for code in 0..=0xffff {
    char = Char.of(u32(code)) else continue
    space = "{char}"
    if not space.is_blank() { continue }

    expect parse("id\n\"{space} {space}a{space}b{space}\"\n") == ["a{space}b"]
    expect parse("id\nann\n\"ann{space}\"\n") fails RosterError.listed_twice("ann")
    expect parse("id,name\n\"{space}\",Bo\n") fails csv.RecordError { column: "id", .. }
  }
}
