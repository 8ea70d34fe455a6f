import ./descent { Bloodline, trace_back }
import ./families { Bird, book_of, Mating, share_text }
import ./state { State }
import ./studbook { Studbook }

fn paths_of(
  book: Studbook,
  bird: Ring,
  bloodline: Bloodline,
  limit: Size = max_listed_paths,
) -> Paths {
  state = State { studbook: copy book }
  var traced = Traced()
  _ = trace_back(Edition { state }, bloodline, bird, edit traced)
  behind(Edition { state }, bloodline, traced, bird, limit)
}

test "the path with the largest share comes first" {
  book = book_of(["SON COCK HEN", "GRANDSON SON -", "DAUGHTER - HEN", "KID GRANDSON DAUGHTER"])
  paths = paths_of(book, "KID", :ancestor("HEN"))
  expect paths.listed.map(path => "{path.share.text()} {path.route}")
    == ["1/4 KID dam DAUGHTER dam HEN", "1/8 KID sire GRANDSON sire SON dam HEN"]
  expect paths.unlisted_count.is_zero()
}

test "paths that are too many to list are counted and added up" {
  paths = paths_of(families.inbred_book(71), "COCK-71", :ancestor("HEN-0"))
  expect Set.of(paths.listed.map(path => path.route)).size == 64
  expect paths.unlisted_count.decimal() == "1180591620717411303360"                  // 2^70 - 64
  expect paths.unlisted_share.text() == "18446744073709551615/36893488147419103232"  // 1/2 - 2^-65
}

fn expect_paths_of_model(matings: [Mating], first: Bird, second: Bird, limit: Size) {
  (book, model) = families.breed(matings)
  for bird in Bird.all {
    var lines = model.lines(bird, [first, second])
    paths = paths_of(book, bird.ring(), :pair(first.ring(), second.ring()), limit)
    expect paths.listed.size == min(limit, lines.size)

    for path in paths.listed {
      line = lines.remove(lines.find_where(it => it.text == path.route) else panic("no such line"))
      expect path.share.text() == share_text(line.sixty_fourths)
      expect lines.all(later => later.sixty_fourths <= line.sixty_fourths)
    }

    expect paths.unlisted_count.decimal() == "{lines.size}"
    expect paths.unlisted_share.text() == share_text(lines.sum(line => line.sixty_fourths))
  }
}

test "the paths are the model's lines" (matings: List<Mating>, first: Bird, second: Bird) {
  for limit in [1, 2, 64] { expect_paths_of_model(matings, first, second, limit) }
}

test "the paths are the model's lines when they're of many lengths, wherever the list is cut" {
  matings = families.overlapping_generations()
  expect_paths_of_model(matings, each(Bird.all), each(Bird.all), each(0..=14))
}
