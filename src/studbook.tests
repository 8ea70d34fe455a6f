test "a bird can't be its own parent" {
  var book = Studbook()
  expect book.publish(
    "jan",
    "A",
    each(Parents { sire: "A" }, Parents { dam: "A" }),
  ) fails :own_ancestor
}

test "a correction can't put a bird below its own descendant, until that line is corrected" {
  var book = Studbook()
  book.publish("jan", "GRANDCHILD", Parents { dam: "CHILD" })
  book.publish("jan", "CHILD", Parents { sire: "COCK" })
  expect book.publish("jan", "COCK", Parents { sire: "GRANDCHILD" }) fails :own_ancestor

  book.publish("jan", "CHILD", Parents { sire: "OTHER" })
  book.publish("jan", "COCK", Parents { sire: "GRANDCHILD" })
  expect book.parents("COCK").sire == "GRANDCHILD"
}

// Publishes a line from `name`-0, the oldest, down to `name`-`steps`.
fn publish_line(edit book: Studbook, name: Str, steps: Int) {
  for step in 0..steps {
    book.publish("jan", "{name}-{step + 1}", Parents { dam: "{name}-{step}" })
  }
}

test "a line can't grow past the limit at either end" {
  var book = Studbook()
  publish_line(edit book, "A", 250)
  expect book.publish("jan", "YOUNGER", Parents { sire: "A-250" }) fails :too_deep
  expect book.publish("jan", "A-0", Parents { sire: "OLDER" }) fails :too_deep
  expect book.publish("jan", "A-0", Parents { sire: "A-250" }) fails :own_ancestor
}

test "two lines can be joined only within the limit" {
  var book = Studbook()
  publish_line(edit book, "A", 125)
  publish_line(edit book, "B", 125)
  expect book.publish("jan", "B-0", Parents { sire: "A-125" }) fails :too_deep
  book.publish("jan", "B-0", Parents { sire: "A-124" })
}

test "a loft at its quota can still correct a pedigree, and doesn't hold up another loft" {
  var book = Studbook()
  book.publish("jan", "A", Parents {}, quota: 1)
  expect book.publish("jan", "B", Parents {}, quota: 1) fails :over_quota
  book.publish("jan", "A", Parents { sire: "B" }, quota: 1)
  book.publish("els", "B", Parents {}, quota: 1)
}
