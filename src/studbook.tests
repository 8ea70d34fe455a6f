test "a bird can't be its own parent" {
  var book = Studbook()
  expect book.publish(
    "jan",
    "A",
    each(Parents { sire: "A" }, Parents { dam: "A" }),
  ) fails :own_ancestor
}

test "a correction can't put a bird below its own descendant, until that line is corrected" {
  var book = Studbook()
  book.publish("jan", "GRANDCHILD", Parents { dam: "CHILD" })
  book.publish("jan", "CHILD", Parents { sire: "COCK" })
  expect book.publish("jan", "COCK", Parents { sire: "GRANDCHILD" }) fails :own_ancestor

  book.publish("jan", "CHILD", Parents { sire: "OTHER" })
  book.publish("jan", "COCK", Parents { sire: "GRANDCHILD" })
  expect book.parents("COCK").sire == "GRANDCHILD"
}
