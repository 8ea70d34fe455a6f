// The list that a fancier would keep from his notices, for the tests to compare.

// What a fancier has been told of each arrival, by its watch and its number.
pub data FancierList { notices: Map<(Text, Text), Text> = Map() }

// Applies whole notices, and expects each to make sense and to change the list.
pub fn FancierList.read(edit self, text: Str) {
  var notice = ""
  for line in text.lines() {
    notice.add("{line}\n")
    if line == "END" or line.starts_with("DROP ") { @apply(replace(edit notice, "")) }
  }

  expect notice == ""
}

fn FancierList.apply(edit self, notice: Str) {
  [kind, watch, arrival, ..] = notice.words().list() else panic("not a notice")
  key: (Text, Text) = (watch, arrival)
  listed = @notices.swap_remove(key)
  expect if listed is none { kind == "MATCH" } else { kind is "UPDATE" | "DROP" }
  if kind == "DROP" { return }

  expect notice.trim_prefix(kind) != listed
  @notices[key] = notice.trim_prefix(kind)
}
