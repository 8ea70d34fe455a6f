// A scene runs the real broker on a simulated network, disk and clock. This file has the ways to
// start one, and the tests of starting. The other scenes are in scenes/.
import server/scenarios { checkpoint, main_host, send_sigterm, start }
import ./scenes/clients { Loft, expect_ok, log_in }
import ./scenes/public_network { PublicNetwork }

with scenarios

pub fn broker_settings() -> List<Text> {
  tokens = Loft.all.map(loft => "{loft.name}:{loft.token()}").join(",")
  ["LOFTS={tokens}", "KEEPER=piet", "--listen", "127.0.0.1:8090"]
}

// Starts the broker, with a connection for each loft, which has its name and is logged in.
pub fn with_broker(scenario: fn()) {
  with_settings(broker_settings(), () => {
    for loft in Loft.all { log_in(loft.name, loft) }
    scenario()
  })
}

// Starts it with nobody connected.
pub fn with_settings(given: [Text], scenario: fn()) {
  scenarios.run(main, settings: given, scenario)
}

// The broker wrote these before it had corrections. Jan had published the arrivals of A, B and C
// with the flight, and HEN as the dam of A and B.
const old_files = embed "../test/old_data/"

// Starts it on those files, with just jan logged in.
pub fn with_old_data(scenario: fn()) {
  paths = old_files.map(file => "data/{file.0}")
  files = List.filled_by(paths.size, i => (paths[i][..], old_files[i].1))
  scenarios.run(main, settings: broker_settings(), files: files, () => {
    log_in("jan", :jan)
    scenario()
  })
}

// All the clients share one address, as they do behind a tunnel.
pub type SharedAddress = local | public

// What main does, but with other limits on the connections.
pub fn main_with(limits: listener.Options, address: SharedAddress) -> u8 {
  {
    match address {
      :local => run_broker(limits)
      :public => with Net = PublicNetwork {} { run_broker(limits) }
    }
  } catch _ {
    return 1
  }

  0
}

pub fn room_for(connections: Int) -> listener.Options {
  listener.Options { ..talk.options, max_connections: connections }
}

// Starts the broker with those limits, and with nobody connected.
pub fn with_limits(limits: listener.Options, address: SharedAddress, scenario: fn()) {
  scenarios.run(() => main_with(limits, address), settings: broker_settings(), scenario)
}

test "the broker doesn't start if a loft's name could break a notice" {
  with_broker(() => {
    send_sigterm()
    since = checkpoint()
    start(["LOFTS=jan share=1:{Loft.jan.token()}"])
    expect since.exit_codes() == [2]
    expect since.was_logged("a loft's name is one word")
  })
}

test "the broker saves in the folder that --data names" {
  with_settings(broker_settings() + ["--data", "club"], () => {
    log_in("jan", :jan)
    expect_ok("jan", ["BIRD KID COCK HEN"])
    paths = main_host().edit_disk(disk => disk.files.keys())
    expect not paths.is_empty() and paths.all(path => path.starts_with("club/"))
  })
}

test "the broker doesn't start if the keeper isn't a loft" {
  name = each("nobody", "PIET", "piet,jan", "?")
  with_broker(() => {
    send_sigterm()
    since = checkpoint()
    start(["KEEPER={name}"])
    expect since.exit_codes() == [2]
    expect since.was_logged("KEEPER")
  })
}
