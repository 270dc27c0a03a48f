const header = "name,kw,volts,hertz,breaker_ms\n"

fn complaint(rows: Str) -> Text {
  _ = parse("{header}{rows}") catch e { return "{e}" }
  "accepted"
}

test "a row is read, with the usual droop if it gives none" {
  expect parse("{header}Old Lister, 7.5, 415, 51.5, 300") == [
    Machine {
      name: "Old Lister",
      kw: 7.5,
      volts: 415,
      hertz: 51.5,
      breaker_ms: 300,
      droop_percent: 4,
    },
  ]
}

test "a file that can't describe a site is refused" {
  expect complaint("") == "there are no machines"
  expect complaint("A,5,400,50,90\nA,9,400,50,90") == "two machines are named A"
}

test "a cell that's out of range is refused by its column" {
  (row, column) = each(
    (",5,400,50,90", "name"),
    ("A\u{1b}B,5,400,50,90", "name"),
    ("A,0,400,50,90", "kw"),
    ("A,5,-400,50,90", "volts"),
    ("A,5,400,400,90", "hertz"),
    ("A,5,400,50,501", "breaker_ms"),
  )
  expect complaint(row).contains(column)
}

test "a name may not run over two lines, and a stray quote is still refused as one" {
  expect complaint("\"A\nB\",5,400,50,90").contains("begins on line 2")
  expect complaint("A 5\",5,400,50,90\nB 5\",5,400,50,90")
    .starts_with("an unquoted cell contains a quote, on line 2")
}
