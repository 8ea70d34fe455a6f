test "a bird can't be its own parent" {
  var book = Studbook()
  expect book.publish(
    "jan",
    "A",
    each(Parents { sire: "A" }, Parents { dam: "A" }),
  ) fails :own_ancestor
}

test "a correction can't put a bird below its own descendant, until that line is corrected" {
  var book = Studbook()
  book.publish("jan", "GRANDCHILD", Parents { dam: "CHILD" })
  book.publish("jan", "CHILD", Parents { sire: "COCK" })
  expect book.publish("jan", "COCK", Parents { sire: "GRANDCHILD" }) fails :own_ancestor

  book.publish("jan", "CHILD", Parents { sire: "OTHER" })
  book.publish("jan", "COCK", Parents { sire: "GRANDCHILD" })
  expect book.parents("COCK").sire == "GRANDCHILD"
}

type Through = dams | sires | both_in_turn

// Publishes a line from `name`-0, the oldest, down to `name`-`steps`.
fn publish_line(edit book: Studbook, name: Str, steps: Int, through: Through) {
  for step in 0..steps {
    parent: Ring = "{name}-{step}"
    is_sire = through is :sires or (through is :both_in_turn and step % 2 == 0)
    parents = if is_sire { Parents { sire: parent } } else { Parents { dam: parent } }
    book.publish("jan", "{name}-{step + 1}", parents)
  }
}

test "a line can't grow past the limit at either end" {
  var book = Studbook()
  publish_line(edit book, "A", 250, each(Through.all))
  expect book.publish("jan", "YOUNGER", Parents { sire: "A-250" }) fails :too_deep
  expect book.publish("jan", "A-0", Parents { sire: "OLDER" }) fails :too_deep
  expect book.publish("jan", "A-0", Parents { sire: "A-250" }) fails :own_ancestor
}

test "two lines can be joined only within the limit" {
  var book = Studbook()
  publish_line(edit book, "A", 125, each(Through.all))
  publish_line(edit book, "B", 125, each(Through.all))
  expect book.publish("jan", "B-0", Parents { sire: "A-125" }) fails :too_deep
  book.publish("jan", "B-0", Parents { sire: "A-124" })
}

test "a correction that shortens a line makes room at both of its ends" {
  var book = Studbook()
  publish_line(edit book, "A", 250, each(Through.all))
  book.publish("jan", "A-100", Parents { dam: "A-97" })
  book.publish("jan", "YOUNGER", Parents { sire: "A-250" })
  book.publish("jan", "A-0", Parents { sire: "OLDER" })
  expect book.publish("jan", "OLDER", Parents { dam: "OLDEST" }) fails :too_deep
}

test "a loft at its quota can still correct a pedigree, and doesn't hold up another loft" {
  var book = Studbook()
  book.publish("jan", "A", Parents {}, quota: 1)
  expect book.publish("jan", "B", Parents {}, quota: 1) fails :over_quota
  book.publish("jan", "A", Parents { sire: "B" }, quota: 1)
  book.publish("els", "B", Parents {}, quota: 1)
}

test "an assigned pedigree counts against its new loft's quota, and not its old one's" {
  var book = Studbook()
  book.publish("jan", "A", Parents {}, quota: 1)
  book.publish("els", "B", Parents {}, quota: 1)
  expect book.assign("B", "jan", quota: 1) fails :over_quota
  book.assign("A", "jan", quota: 1)

  book.assign("A", "piet", quota: 1)
  expect book.publish("piet", "C", Parents {}, quota: 1) fails :over_quota
  book.publish("jan", "C", Parents {}, quota: 1)
}

test "a rename works at the quota, and frees none of it" {
  var book = Studbook()
  book.publish("jan", "A", Parents {}, quota: 1)
  book.rename("jan", "A", "B")
  expect book.publish("jan", "A", Parents {}, quota: 1) fails :over_quota
  book.publish("jan", "A", Parents {}, quota: 2)
}

test "a bird can't take the ring of its ancestor" {
  var book = Studbook()
  publish_line(edit book, "A", 3, each(Through.all))
  expect book.rename("jan", "A-{each(1..=3)}", "A-0") fails :own_ancestor
}

test "a bird can't take the ring of its child's other parent" {
  (bird, mate) = each(("COCK", "HEN"), ("HEN", "COCK"))
  var book = Studbook()
  book.publish("jan", bird, Parents {})
  book.publish("jan", "KID", Parents { sire: "COCK", dam: "HEN" })
  expect book.rename("jan", bird, mate) fails :same_bird
}

test "a rename can join two lines only within the limit" {
  var book = Studbook()
  publish_line(edit book, "A", 126, each(Through.all))
  publish_line(edit book, "B", 125, each(Through.all))
  expect book.rename("jan", "A-126", "B-0") fails :too_deep
  book.rename("jan", "A-125", "B-0")
  book.rename("jan", "B-0", "MIDDLE")
  expect book.publish("jan", "YOUNGER", Parents { sire: "B-125" }) fails :too_deep
}
