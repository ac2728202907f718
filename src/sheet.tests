fn read_back(text: Str) -> Text {
  {
    rows(text, ["day", "size"]).map(row => "{row.date("day")}={row.count("size")}").join(" ")
  } catch e {
    e.message
  }
}

test "a spreadsheet's export is read" {
  text = "\u{feff}Size;Tag;Tag; DAY \r\n 8 ;\"a;b\";;2026-01-09\r\n;;;\r\n0;;;2026-01-23\r\n"
  expect read_back(text) == "2026-01-09=8 2026-01-23=0"
}

test "each column has to be there once" {
  expect read_back("day\n") == `no column is named "size"`
  expect read_back("day,size,Size\n") == `more than one column is named "size"`
}

test "a bad row is refused, with its line" {
  expect read_back("day,size\n\n2026-01-09,{each("", "-1", "1.5", "4294967296")}")
    == "line 3: size must be a whole number from 0 to 4294967295"
  expect read_back("day,size\n{each("", "2026-02-30", "01/02/2026")},1")
    == "line 2: day must be a date such as 2026-01-31"
  expect read_back("day,size\n2026-01-09,1,000") == "line 2: expected 2 cells, but found 3"
  expect read_back("day,size\n2026-01-09") == "line 2: expected 2 cells, but found 1"
  expect read_back("day,size\n2026-01-09,\"1") == "line 2: a quote isn't closed"
}
