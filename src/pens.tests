test "reads entries in any order" {
  expect Widths.read("steel=1,cream=1000,coffee=0.1")?.entries == [
    Entry { pen: :steel, width: 1.0 },
    Entry { pen: :cream, width: 1000.0 },
    Entry { pen: :coffee, width: 0.1 },
  ]
}

test "any entries read back as they were written" (first: Entry, rest: List<Entry>) {
  widths = Widths { entries: [first] + rest }
  expect Widths.read("{widths}") == widths
}

test "refuses a bad entry, alone or beside a good one" {
  bad = each(
    "",
    "coffee",
    "coffee=",
    "=1",
    "Coffee=1",
    "sambar=1",
    "4=1",
    "coffee=1=1",
    "coffee:1",
    " coffee=1",
    "coffee =1",
    "coffee= 1",
    "coffee=1 ",
    "coffee=1;crisp=1",
  )
  expect Widths.read(each("{bad}", "steel=1,{bad}", "{bad},steel=1")) is none
}
