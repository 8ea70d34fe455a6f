// Carries out one request, and returns its reply. A write is confirmed only once it's on disk, and
// a read sees only what's on disk.
import net
import server/auth_throttle
import server/saved_state
import ./access { Access, Club }
import ./arrivals { Arrival }
import ./names { Name }
import ./protocol { unknown_parent }
import ./refusal { Refusal }
import ./saving { save, save_rename }
import ./state { database }
import ./studbook
import ./watchlist { Watchlist }

pub fn respond(
  line: Str,
  edit access: Access,
  edit watchlist: Watchlist,
  socket: net.Conn,
  club: Club,
) -> Text {
  proved require access.is_admitted() or protocol.is_login(line)

  // Nothing is saved without a login, and a connection is a loft's only if it gave that loft's
  // token.
  claim if old access.loft is none { saved_state.Database.change never called }
  claim access.loft == old access.loft
    or any auth_throttle.verify_token_text(_, _, _) returned outcome {
      outcome is :valid(name) and access.loft is some(loft) and loft == name
    }

  // It publishes, renames, corrects and withdraws under that loft's name, and no other.
  claim before studbook.Studbook.publish(loft: publisher) { old access.loft == publisher }
  claim before studbook.Studbook.rename(loft: renamer) { old access.loft == renamer }
  claim before arrivals.Arrivals.record(arrival: recorded) { old access.loft == recorded.loft }
  claim before arrivals.Arrivals.correct(loft: corrector) { old access.loft == corrector }
  claim before arrivals.Arrivals.withdraw(loft: withdrawer, keeper: keeper) {
    old access.loft == withdrawer and keeper == club.keeper
  }

  // A pedigree changes lofts only as the keeper asked, and only to a loft of the club.
  claim before studbook.Studbook.assign {
    old access.loft is not none and old access.loft == club.keeper
  }

  claim before studbook.Studbook.assign(bird: moved, recipient: recipient) {
    any protocol.parse(_) returned :assign(asked, word) {
      moved == asked and if recipient is some(name) { name == word and club.lofts.has(name) }
    }
  }

  match protocol.parse(line) {
    :login(token) => {
      loft = access.log_in(socket, token, club)
      "OK loft={loft}\n"
    }
    :bird(bird, parents) => {
      loft = access.require_loft()
      save(state => state.studbook.publish(loft, bird, parents))
      "OK\n"
    }
    :assign(bird, word) => {
      if club.keeper != access.require_loft() { fail Refusal.not_keeper }
      recipient = if club.lofts.has(word) { Name.of(word) } else { none }
      save(state => state.studbook.assign(bird, recipient))
      "OK\n"
    }
    :rename(old_ring, new_ring) => {
      loft = access.require_loft()
      save_rename(loft, old_ring, new_ring)
      "OK\n"
    }
    :pedigree(bird) => {
      pedigree = database.state().studbook.pedigree(bird) else fail Refusal.no_pedigree
      sire = pedigree.parents.sire else unknown_parent
      dam = pedigree.parents.dam else unknown_parent
      "OK sire={sire} dam={dam} loft={pedigree.loft}\n"
    }
    :arrival(bird, race, flight) => {
      loft = access.require_loft()
      arrival = Arrival { loft, bird, race, flight }
      number = save(state => state.arrivals.record(arrival))
      "OK arrival={number} speed={flight.speed_text()}\n"
    }
    :correct(number, correction) => {
      loft = access.require_loft()
      arrival = save(state => state.arrivals.correct(loft, number, correction))
      "OK arrival={number} speed={arrival.flight.speed_text()}\n"
    }
    :withdraw(number) => {
      loft = access.require_loft()
      save(state => state.arrivals.withdraw(loft, number, club.keeper))
      "OK\n"
    }
    :watch(kind, bloodline, minimum, after) => {
      (id, start) = watchlist.add(kind, bloodline, minimum, after)
      "OK watch={id} after={start}\n"
    }
    :unwatch(id) => {
      watchlist.remove(id)
      "OK\n"
    }
  }
}
