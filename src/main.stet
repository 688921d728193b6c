// STATION_TOKEN=… salmon-gate --listen HOST:PORT --plan FILE
//
// A UDP server that tells a fish ladder's gate whether to divert a tagged salmon.
must only panic explicitly

import cli
import net
import semaphore
import serving
import system
import tasks
import server/config
import server/saved_state
import ./backlog { Backlog, SocketBacklog }
import ./cleanup
import ./plan { Plan }
import ./requests { Turns }
import ./state { State, database }
import ./access { Token }
import ./udp
import ./visits { LatestVisits, Visits }

// Nothing goes round the functions whose claims follow a read from its datagram to its reply.
claim never uses Udp.reply except [udp.answer]
claim never uses requests.respond except [udp.answer]
claim never uses State.answer except [requests.respond]
claim never uses State.mark_handled except [requests.respond]
claim never uses State.mark_missed except [requests.respond]
claim never uses Visits.add_read except [requests.respond]
claim never uses Visits except [requests.respond, visits.arrival, visits.note_lost_reads]

data Options is cli.Cli {
  listen: net.Address,  // where requests arrive, over UDP
  plan: cli.File,       // the station's limits, the release groups and the studies, as JSON
}

fn serve_until_stopped(address: net.Address, token: Token, loaded: Plan) {
  socket = net.listen_udp(address.host, address.port)
  port = LocalPort.of_socket(socket) else panic("the socket is open")
  Console.line("listening on {address.line_with_port(port)}")
  was_told_to_stop =
    tasks.cancel_when(() => udp.serve(socket, token, loaded), () => { _ = Signal.wait_for_term() })
  if not was_told_to_stop { fail config.exit_error(1, "the socket failed") }
}

// The exit code is 2 for a bad setting, 3 if the data is in use, 4 if it's damaged, and 1 for any
// other failure.
fn main() {
  system.private_file_modes()  // so that this machine's other users can't read what it saves
  options = cli.read<Options>("salmon-gate")
  token = Token.from_env()
  loaded = plan.load(options.plan.path())
  Log.line("the plan has {loaded.studies.size} studies and {loaded.group_by_tag.size} tags")
  _serving = serving.begin()
  with saved_state.Store = database.open(),
      Turns = semaphore.Semaphore.new(1),
      Backlog = SocketBacklog(Clock.monotonic()),
      Visits = LatestVisits() {
    database.upkeep().run(() => {
      tasks.cancel_when(
        () => serve_until_stopped(options.listen, token, loaded),
        () => cleanup.run(loaded),
      )
    })
  }
}
