test "names that differ only by a flag are different" {
  england = "\u{1f3f4}\u{e0067}\u{e0062}\u{e0065}\u{e006e}\u{e0067}\u{e007f}"
  scotland = "\u{1f3f4}\u{e0067}\u{e0062}\u{e0073}\u{e0063}\u{e0074}\u{e007f}"
  expect name_key("Launch {england}") != name_key("Launch {scotland}")
}

test "has_key never rules out a name's own key" (start: Text, end: Text) {
  name = start + each("", " ", "\u{200b}", "\u{130}", "I\u{307}", "\u{fb01}", "\u{212a}") + end
  expect has_key(name, name_key(name))
}
