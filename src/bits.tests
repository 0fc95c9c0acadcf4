test "bits agree with a list of Bools" (changes: List<(u8, Bool)>, from: u8) {
  var words = all_clear(256), plain = List.filled(256, false)
  for (at, is_on) in changes {
    set(edit words, at, is_on)
    plain[at] = is_on
  }

  expect List.filled_by(256, at => get(words, at)) == plain
  expect first_set(words, from, 256) == plain[from..].find(true).map(at => at + from)
}
