// Compares whole generated sessions with a slow model of the broker, which keeps plain lists and
// shares no logic with the real one.
import server/scenarios { close, power_loss, start }
import ../families { Bird, Mating, Model }
import ../main { with_broker }
import ../protocol { WatchKind }
import ../writes { Few }
import ./clients { Loft, log_in, outcome, receive, send }
import ./samples { arrival_of }

with scenarios

table Least | sixty_fourths: Int {
  anything  | 0
  quarter   | 16
  half      | 32
}

type Action =
  | breed(Loft, Mating)
  | assign(sender: Loft, Bird, recipient: Loft?)
  | rename(Loft, old_bird: Bird, new_bird: Bird)
  | arrive(Loft, Bird)
  | correct(Loft, number: Few, is_further: Bool)
  | withdraw(Loft, number: Few)
  | watch(WatchKind, Bird, Bird, Least, from_start: Bool)
  | unwatch_oldest
  | lose_power

type Actions = List<Action> where it.size <= 24

data PlainWatch {
  id: Int,
  kind: WatchKind,
  founders: List<Bird>,
  least: Least,
  after: Int,
  list: Map<Int, Text> = Map(),
}

data PlainBroker {
  model: Model = Model {},
  owners: Map<Bird, Loft> = Map(),
  arrivals: List<(Loft, Bird)> = [],
  corrected_metres: Map<Int, Int> = Map(),
  withdrawn: Set<Int> = Set(),
  watches: List<PlainWatch> = [],
  last_watch_id: Int = 0,
}

fn PlainBroker.breed(edit self, loft: Loft, mating: Mating) {
  Mating { chick, sire, dam } = mating
  reply = outcome(loft.name, "BIRD {chick.ring()} {sire?.ring() else "-"} {dam?.ring() else "-"}")
  if @model.matings.last_where(it => it.chick == chick) == mating {
    expect reply == "OK"
  } else if (@owners.get(chick) else loft) != loft {
    expect reply == "not_yours"
  } else if [sire, dam].any(parent => not @model.lines(parent, [chick]).is_empty()) {
    expect reply == "own_ancestor"
  } else if sire is not none and sire == dam {
    expect reply == "same_bird"
  } else {
    expect reply == "OK"
    @model.matings.push(mating)
    @owners[chick] = loft
  }
}

fn PlainBroker.assign(edit self, sender: Loft, bird: Bird, recipient: Loft?) {
  reply = outcome(sender.name, "ASSIGN {bird.ring()} {recipient?.name else "nobody"}")
  if sender is not :piet {
    expect reply == "not_keeper"
  } else if not @owners.has(bird) {
    expect reply == "no_pedigree"
  } else if recipient is some(loft) {
    expect reply == "OK"
    @owners[bird] = loft
  } else {
    expect reply == "no_loft"
  }

  for chick, owner in @owners {
    expect send(sender.name, "PEDIGREE {chick.ring()}").ends_with(" loft={owner.name}")
  }
}

fn PlainBroker.current_matings(self) -> List<Mating> {
  Bird.all.filter_map(bird => copy @model.matings.last_where(it => it.chick == bird))
}

// Whether the matings have a loop, which is so if some line has more birds than there are.
fn has_loop(matings: [Mating]) -> Bool {
  var birds: List<Bird?> = matings.map(it => some(it.chick))
  for _ in Bird.all {
    birds = matings.filter(it => birds.has(it.chick)).flat_map(it => [it.sire, it.dam])
  }

  birds.any(bird => bird is not none)
}

// Writes the new ring wherever the old one stood, and then looks at what that would make.
fn PlainBroker.rename(edit self, loft: Loft, old_bird: Bird, new_bird: Bird) {
  current = @current_matings()
  renamed = current.map(it => Mating {
    chick: if it.chick == old_bird { new_bird } else { it.chick },
    sire: if it.sire == old_bird { new_bird } else { it.sire },
    dam: if it.dam == old_bird { new_bird } else { it.dam },
  })

  reply = outcome(loft.name, "RENAME {old_bird.ring()} {new_bird.ring()}")
  if old_bird == new_bird {
    expect reply == "same_bird"
  } else if not @owners.has(old_bird) {
    expect reply == "no_pedigree"
  } else if @owners[old_bird] != loft {
    expect reply == "not_yours"
  } else if @owners.has(new_bird) {
    expect reply == "ring_taken"
  } else if current.any(it => @owners[it.chick] != loft and not renamed.has(it)) {
    expect reply == "not_yours"
  } else if has_loop(renamed) {
    expect reply == "own_ancestor"
  } else if renamed.any(it => it.sire is not none and it.sire == it.dam) {
    expect reply == "same_bird"
  } else {
    expect reply == "OK"
    @model.matings = renamed
    _ = @owners.swap_remove(old_bird)
    @owners[new_bird] = loft
  }

  @expect_same_pedigrees(loft.name)
}

fn PlainBroker.expect_same_pedigrees(self, connection: Str) {
  for bird in Bird.all {
    shown = outcome(connection, "PEDIGREE {bird.ring()}")
    if @model.matings.last_where(it => it.chick == bird) is some(mating) {
      (sire, dam) = (mating.sire?.ring() else "-", mating.dam?.ring() else "-")
      expect shown == "OK sire={sire} dam={dam} loft={@owners[bird].name}"
    } else {
      expect shown == "no_pedigree"
    }
  }
}

fn PlainBroker.correct(edit self, loft: Loft, number: Int, metres: Int) {
  reply = outcome(loft.name, "CORRECT {number} Quievrain 2026-05-03T07:40:00Z {metres}")
  if number > @arrivals.size {
    expect reply == "no_arrival"
  } else if @arrivals[number - 1].0 != loft {
    expect reply == "not_yours"
  } else {
    expect reply == "OK arrival={number} speed={metres / 100}.000"
    @corrected_metres[number] = metres
    _ = @withdrawn.swap_remove(number)
  }
}

fn PlainBroker.withdraw(edit self, loft: Loft, number: Int) {
  reply = outcome(loft.name, "WITHDRAW {number}")
  if number > @arrivals.size {
    expect reply == "no_arrival"
  } else if @arrivals[number - 1].0 != loft and loft is not :piet {
    expect reply == "not_yours"
  } else {
    expect reply == "OK"
    @withdrawn.add(number)
  }
}

fn PlainBroker.arrive(edit self, loft: Loft, bird: Bird) {
  _ = @arrivals.push_unique((loft, bird))
  number = (@arrivals.find((loft, bird)) else panic("it was just added")) + 1
  reply = outcome(loft.name, arrival_of(bird.ring()))
  if @withdrawn.has(number) {
    expect reply == "withdrawn"
  } else if (@corrected_metres.get(number) else 120_000) != 120_000 {
    expect reply == "conflict"
  } else {
    expect reply == "OK arrival={number} speed=1200.000"
  }
}

// Returns the notices that follow the reply.
fn PlainBroker.watch(
  edit self,
  kind: WatchKind,
  founders: [Bird],
  least: Least,
  after: Int?,
) -> Text {
  @last_watch_id += 1
  watch = PlainWatch { id: @last_watch_id, kind, founders, least, after: after else @arrivals.size }
  @watches.push(watch)

  var request = "{kind.name} {founders.map(bird => bird.name).join("+")} {least.sixty_fourths}/64"
  if after is some(number) { request.add(" AFTER {number}") }
  heard = send("fan", request)
  (reply, notices) = heard.cut('\n')
  expect reply == "OK watch={watch.id} after={watch.after}"
  notices else ""
}

// Takes the action here and on the real broker, and returns the notices that the real one sends.
fn PlainBroker.act(edit self, action: Action) -> Text {
  match action {
    :breed(loft, mating) => @breed(loft, mating)
    :assign(sender, bird, recipient) => @assign(sender, bird, recipient)
    :rename(loft, old_bird, new_bird) => @rename(loft, old_bird, new_bird)
    :arrive(loft, bird) => @arrive(loft, bird)
    :correct(loft, number, is_further) =>
      @correct(loft, number, if is_further { 130_000 } else { 120_000 })
    :withdraw(loft, number) => @withdraw(loft, number)
    :watch(kind, first, second, least, from_start) => {
      return @watch(kind, Set.of([first, second]).keys(), least, if from_start { 0 } else { none })
    }
    :unwatch_oldest => if not @watches.is_empty() {
      oldest = @watches.remove(0)
      expect send("fan", "UNWATCH {oldest.id}") == "OK"
    }
    :lose_power => {
      power_loss()
      start([])
      for connection in ["fan", "jan", "els", "piet"] { close(connection) }
      for loft in Loft.all { log_in(loft.name, loft) }
      @last_watch_id = 0

      // A follower starts his list afresh.
      heard = replace(edit @watches, [])
        .map(watch => @watch(watch.kind, watch.founders, watch.least, watch.after))
      return (heard + [receive("fan")]).filter(notices => not notices.is_empty()).join("\n")
    }
  }

  receive("fan")
}

// All of an arrival's notice but its first word, or none if it doesn't match.
fn PlainBroker.notice(self, watch: PlainWatch, number: Int) -> Text? {
  (loft, bird) = @arrivals[number - 1]
  lines = @model.lines(bird, watch.founders)
  total = lines.sum(line => line.sixty_fourths)
  if @withdrawn.has(number) or total == 0 or total < watch.least.sixty_fourths { return none }

  metres = @corrected_metres.get(number) else 120_000
  "watch={watch.id} arrival={number} bird={bird.ring()} loft={loft.name} race=Quievrain"
    + " arrived=2026-05-03T07:40:00.000Z metres={metres} speed={metres / 100}.000"
    + " share={families.share_text(total)} paths={lines.size}\n"
    + lines.map(line => "PATH {families.share_text(line.sixty_fourths)} {line.text}\n").join("")
    + "END\n"
}

// The notices that the watches are owed since the last call.
fn PlainBroker.take_notices(edit self) -> Text {
  var owed = ""
  for index in 0..@watches.size {
    var watch = @watches[index]
    for number in watch.after + 1..=@arrivals.size {
      listed = watch.list.swap_remove(number)
      if @notice(watch, number) is some(notice) {
        if listed != notice {
          owed.add("{if listed is none { "MATCH" } else { "UPDATE" }} {notice}")
        }

        watch.list[number] = notice
      } else if listed is not none {
        owed.add("DROP watch={watch.id} arrival={number}\n")
      }
    }

    if watch.kind is :watch { watch.after = @arrivals.size }
    @watches[index] = watch
  }

  owed
}

// With an inbred family and a watch from the start, most arrivals lead to a notice.
const opening: List<Action> = [
  :watch(:watch, :a, :a, :quarter, false),
  :watch(:follow, :a, :a, :quarter, false),
  :breed(:jan, Mating { chick: :c, sire: :b, dam: :a }),
  :breed(:els, Mating { chick: :d, sire: :c, dam: :a }),
  :breed(:jan, Mating { chick: :e, sire: :c, dam: :d }),
  :arrive(:els, :e),
]

fn expect_agreement(actions: [Action]) {
  with_broker(() => {
    var plain = PlainBroker {}
    for action in opening + actions {
      heard = plain.act(action)

      // Nothing says which of two watches, or of two equal paths, comes first.
      expect heard.lines().sorted().join("\n") == plain.take_notices().lines().sorted().join("\n")
    }
  })
}

test "the broker agrees with plain lists of pedigrees, arrivals and watches" (actions: Actions) {
  expect_agreement(actions)
}

type Renames = List<(Mating?, Bird, Bird)> where it.size <= 12

// A rename from just any loft is nearly always refused, so here most pedigrees are one loft's.
test "the broker agrees with the plain lists as a loft breeds and renames" (
  owner_of_d: Loft,
  renames: Renames,
) {
  var actions: List<Action> = [:assign(:piet, :d, owner_of_d), :arrive(:jan, :f)]
  for (mating, old_bird, new_bird) in renames {
    if mating is some(bred) { actions.push(:breed(:jan, bred)) }
    actions.push(:rename(:jan, old_bird, new_bird))
  }

  expect_agreement(actions)
}
