import ./families { Bird, book_of, Mating, share_text }
import ./state { State }
import ./studbook { Studbook }

fn share_of(book: Studbook, bird: Ring, bloodline: Bloodline) -> Text {
  state = State { studbook: copy book }
  var traced = Traced()
  trace_back(Edition { state }, bloodline, bird, edit traced).share.text()
}

test "each parent gives half, and an unknown one gives nothing" {
  book = book_of(["SON - HEN", "GRANDSON SON -"])
  expect share_of(book, "HEN", :ancestor("HEN")) == "1/1"
  expect share_of(book, "SON", :ancestor("HEN")) == "1/2"
  expect share_of(book, "GRANDSON", :ancestor("HEN")) == "1/4"
  expect share_of(book, "HEN", :ancestor("SON")) == "0/1"
}

test "an ancestor on both sides counts through both" {
  book = book_of(["SON COCK HEN", "DAUGHTER - HEN", "NIECE - DAUGHTER", "KID SON NIECE"])
  expect share_of(book, "KID", :ancestor("HEN")) == "3/8"
  expect share_of(book, "KID", :pair("COCK", "HEN")) == "5/8"
}

test "a pair of a cock and his own daughter doesn't count her blood twice" {
  book = book_of(["DAUGHTER COCK HEN", "KID COCK DAUGHTER"])
  expect share_of(book, "KID", :ancestor("COCK")) == "3/4"
  expect share_of(book, "KID", :pair("COCK", "DAUGHTER")) == "1/1"
}

test "250 generations of brother and sister lose nothing" {
  book = families.inbred_book(250)
  expect share_of(book, "COCK-250", :ancestor("HEN-0")) == "1/2"
  expect share_of(book, "COCK-250", :pair("COCK-0", "HEN-0")) == "1/1"
}

test "a share is the sum of the model's lines" (matings: List<Mating>, first: Bird, second: Bird) {
  (book, model) = families.breed(matings)
  for bird in Bird.all {
    total = model.lines(bird, [first, second]).sum(line => line.sixty_fourths)
    expect share_of(book, bird.ring(), :pair(first.ring(), second.ring())) == share_text(total)
  }
}
