// Receives datagrams, and replies to those that begin with the station's token.
import net
import sockets { Datagrams }
import tasks
import ./backlog { Backlog }
import ./plan { Plan }
import ./protocol { max_request_size }
import ./requests
import ./access { Token }
import ./visits

const time_to_finish = 5s

// An idle server looks at its socket this often, so it knows this closely when a request came.
const look_interval = 20ms

const max_datagram_size = 65_535

// It came no earlier than `since`.
data Datagram { sender: net.Peer, bytes: List<u8>, since: MonotonicTime }

// Gives each datagram a task of its own. Returns true if it was canceled, and false if the socket
// failed.
pub fn serve(socket: net.Socket, token: Token, plan: Plan) -> Bool {
  tasks.workers<Datagram>(
    limits: tasks.request_limits,
    () => next_datagram(socket, plan),
    datagram => answer(socket, token, plan, datagram),
  )
  tasks.is_canceled()
}

fn next_datagram(socket: net.Socket, plan: Plan) -> tasks.Next<Datagram> {
  // `receive_now` never waits, so a flood would otherwise hold up every other task.
  if not tasks.yield_now() { return :done }
  var bytes = List<u8>()
  looked_at = Clock.monotonic()
  if looked_at - Backlog.since() > requests.max_wait and has_overflowed(socket) {
    visits.note_lost_reads(plan, Backlog.since())
  }

  // If this call were left to drop long datagrams, a run of them would pass for an empty queue.
  found = Udp.receive_now(socket, edit bytes, max_datagram_size)
  Backlog.add(looked_at, was_empty: found is :empty)
  if found is :ok(size, sender) {
    if size > max_request_size { return :not_yet }
    return :ok(Datagram { sender, bytes, since: Backlog.since() })
  }

  match tasks.limit_waits(look_interval, () => Udp.receive(socket, edit bytes, max_request_size)) {
    :ok(_, sender) => :ok(Datagram { sender, bytes, since: Backlog.since() })
    :refused | :timed_out => :not_yet
    :closed | :canceled | :malformed => :done
  }
}

// Whether the system says that it has dropped any datagrams since it was last asked.
fn has_overflowed(socket: net.Socket) -> Bool {
  Datagrams.get_option(socket, :dropped) is :ok(:number(count)) and Backlog.note_dropped(count)
}

fn answer(socket: net.Socket, token: Token, plan: Plan, datagram: Datagram) {
  claim before requests.respond(_, _, _) { datagram.bytes.cut(' ').0 == token.text() }
  claim before Udp.reply(_, _, _) { datagram.bytes.cut(' ').0 == token.text() }

  // What follows the token is carried out once, and its sender gets the reply unchanged.
  claim before requests.respond(judged_by, line, since) {
    line == (datagram.bytes.cut(' ').1 else [])
      and since == datagram.since
      and identical(judged_by, plan)
  }

  claim if datagram.bytes.cut(' ').0 == token.text() { requests.respond called }
  claim requests.respond.calls.size <= 1
  claim after requests.respond(_, _, _) returned _ { Udp.reply called }
  claim before Udp.reply(_, to, bytes) {
    to == datagram.sender and any requests.respond(_, _, _) returned reply { bytes == reply + "\n" }
  }

  // A stranger gets no reply, since a sender's address can be forged to flood someone else.
  (given, request) = datagram.bytes.cut(' ')
  if not token.matches(given) { return }

  // A shutdown lets the request finish. A slow disk can use up all of that time, so the reply has
  // its own. If it's lost, the client asks again.
  reply =
    tasks.uncanceled(time_to_finish, () => requests.respond(plan, request else [], datagram.since))
  _ = tasks.uncanceled(time_to_finish, () => Udp.reply(socket, datagram.sender, "{reply}\n"))
}
