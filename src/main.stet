// LOFTS=name:token,… [KEEPER=name] broker --listen HOST:PORT [--data DIR]
//
// Sends racing pigeons' arrivals to fanciers who subscribe by ancestry. README.md has the protocol.
import cli
import net
import settings
import system
import tasks
import server/config
import server/listener
import server/saved_state
import server/saved_state_disk
import ./access { Club }
import ./arrivals
import ./bookmarks { Bookmarks, Marks }
import ./commands
import ./names { Name }
import ./state { database }
import ./studbook
import ./talk
import ./visitors { Places, Visitors }

// Only an assignment gives a pedigree to another loft, and only a rename moves one to another ring.
// `respond` claims who may do each of these.
claim before state.State.rules(was, now, _) inside commands.respond, bookmarks.keep_history_tidy {
  now.studbook.keeps_owners_of(was.studbook)
    or studbook.Studbook.assign called
    or studbook.Studbook.rename called
}

// Only publishing or renaming changes a pedigree's parents.
claim before state.State.rules(was, now, _) inside commands.respond, bookmarks.keep_history_tidy {
  now.studbook.keeps_parents_of(was.studbook)
    or studbook.Studbook.publish called
    or studbook.Studbook.rename called
}

// Only a correction or a withdrawal alters an arrival.
claim before state.State.rules(was, now, _) inside commands.respond, bookmarks.keep_history_tidy {
  now.arrivals.keeps_all_of(was.arrivals)
    or arrivals.Arrivals.correct called
    or arrivals.Arrivals.withdraw called
}

data Options is cli.Cli {
  listen: net.Address,  // where lofts and subscribers connect
  data: cli.File?,      // the folder for pedigrees and arrivals (data by default)
}

fn read_lofts() -> config.Tokens {
  lofts = config.tokens_from_env("LOFTS")
  if lofts.names().any(name => Name.of(name) is none) {
    fail config.invalid("LOFTS", "a loft's name is one word of up to 32 letters, digits and -_./")
  }

  lofts
}

fn read_club() -> Club {
  lofts = read_lofts()
  keeper = "{settings.text("KEEPER") else ""}"
  if keeper.is_empty() { return Club { lofts, keeper: none } }
  if not lofts.has(keeper) {
    fail config.invalid("KEEPER", "it isn't the name of a loft in LOFTS")
  }

  Club { lofts, keeper: Name.of(keeper) }
}

fn serve(address: net.Address, listening: listener.Options, club: Club) {
  has_listened = listener.serve(
    address.host,
    address.port,
    listening,
    port => Console.line("listening on {address.line_with_port(port)}"),
    connection => talk.handle_connection(edit connection, club),
    talk.send_goodbye,
    background: bookmarks.keep_history_tidy,
  )
  if not has_listened { tasks.quit(1) }
}

fn run_broker(limits: listener.Options) {
  system.private_file_modes()  // so that this machine's other users can't read what it saves
  options = cli.read<Options>("broker")
  club = read_club()
  folder: Path = options.data?.path() else "data"

  // A lower limit for each address would shut out a loft that shares one with many visitors.
  connections = limits.effective_max_connections()
  listening = listener.Options {
    ..limits,
    max_connections: connections,
    max_per_address: connections,
  }

  with Visitors = Places(connections),
      Bookmarks = Marks(),
      saved_state.Store = saved_state_disk.open_in(database, folder) {
    database.upkeep().run(() => serve(options.listen, listening, club))
  }
}

fn main() { run_broker(talk.options) }
