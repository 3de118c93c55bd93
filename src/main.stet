// A simulated power supply for a superconducting magnet. README.md lists its commands.
must only panic explicitly

import cli
import net
import system
import tasks
import server/listener
import server/rules
import server/saved_state
import ./doubt { Doubts }
import ./state { database }
import ./supply { has_restarted, Supply }
import ./talk
import ./ticker

// Only a restart, a client's command and the clock change the supply. Each has its own claim.
claim never uses saved_state.Database.change except [
  restart_supply,
  talk.respond,
  ticker.step,
  doubt.save_nothing,
]

// No reply gets round a doubt. A restart needs no tracking, since the server exits if it fails.
claim before saved_state.Database.change() inside restart_supply, doubt.track { true }
claim never uses saved_state.Database.state except [doubt.sure_supply]

// The saved rules let a restart drop the output at once, so there's just one, before any client.
claim never uses Supply.restart except [restart_supply]
claim before restart_supply() { not restart_supply called }
claim before listener.serve(host: _) { restart_supply returned _ }

// Simulates the power supply of a scanner's magnet, and takes text commands over TCP.
data Options is cli.Cli {
  listen: net.Address,      // where clients connect
  data: cli.File?,          // the folder that remembers the magnet (data by default)
  speed: ticker.Speed = 1,  // simulated seconds for each real one, or 0 to move only by SKIP
}

// This is saved before anyone can connect, so nobody sees the last run's output or heater.
fn restart_supply() {
  database.change(rules.no_caller(), (state, tx) => {
    claim has_restarted(old state.supply, state.supply)

    tx.allow_when_full()
    state.supply.restart()
  })
}

fn run_listener(address: net.Address, speed: ticker.Speed) {
  has_listened = listener.serve(
    address.host,
    address.port,
    talk.options,
    port => Console.line("listening on {address.line_with_port(port)}"),
    connection => talk.handle_connection(edit connection),
    talk.turn_away,
    background: () => { _ = tasks.all(() => ticker.run(speed), doubt.keep_settling) },
  )
  if not has_listened { tasks.quit(1) }
}

// The exit code is 2 for a bad option, 3 if the data is in use, 4 if it's damaged, and 1 for any
// other failure.
fn main() {
  system.private_file_modes()  // so that this machine's other users can't read what it saves
  options = cli.read<Options>("magnet-supply")
  folder: Path = options.data?.path() else "data"
  with saved_state.Store = database.open_in(folder), Doubts = doubt.Tally() {
    restart_supply()
    database.upkeep().run(() => run_listener(options.listen, options.speed))
  }
}
