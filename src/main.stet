// tire-hotel --listen HOST:PORT --racks N --levels N --positions N [--settle TIME] [--data DIR]
//
// Tracks the tire sets that a shop stores for its customers. README.md has the protocol.
import cli
import net
import system
import tasks
import server/config
import server/listener
import server/state_machine
import ./access { Keyring }
import ./engine { Engine }
import ./hotel { Settings }
import ./slots { Layout }
import ./talk

// If the flags were read as bytes, `--racks 300` would be told that it has to be from 0 to 255.
type UpTo9 = Int where 1 <= it <= 9
type UpTo99 = Int where 1 <= it <= 99

data Options is cli.Cli {
  listen: net.Address,     // where counter terminals and scanners connect
  racks: UpTo99,           // how many racks there are
  levels: UpTo9,           // how many levels each rack has
  positions: UpTo99,       // how many slots each level has
  settle: Duration = 10m,  // how long compaction leaves a set alone after it's put down
  data: cli.File?,         // the folder that the data is saved in (data by default)
}

fn serve(address: net.Address, keyring: Keyring) {
  // Clients reach the hotel only through `handle_connection`, whose claims say who may do what.
  claim never uses Engine except [talk.handle_connection]

  // To the data, quitting is a crash, after which no other build will start on it.
  claim never uses tasks.Exit

  has_listened = listener.serve(
    address.host,
    address.port,
    talk.options,
    port => Console.line("listening on {address.line_with_port(port)}"),
    connection => talk.handle_connection(edit connection, keyring),
    talk.send_goodbye,
  )
  if not has_listened {
    fail config.exit_error(1, "can't listen on --listen's address")
  }
}

fn main() {
  system.private_file_modes()  // so that this machine's other users can't read what it saves
  options = cli.read<Options>("tire-hotel")
  keyring = access.read_keyring()
  layout = Layout {
    racks: u8(options.racks),
    levels: u8(options.levels),
    positions: u8(options.positions),
  }

  settings = Settings { layout, settle_time: options.settle }
  folder: Path = options.data?.path() else "data"
  with Engine = state_machine.new() {
    engine.run(folder, settings, () => serve(options.listen, keyring))
  }
}
