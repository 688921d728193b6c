// Receives datagrams, and replies to those that begin with the station's token.
import net
import sockets { Datagrams }
import tasks
import ./backlog { Backlog }
import ./plan { Plan }
import ./protocol { max_request_size }
import ./requests
import ./access { Token }
import ./visits

const time_to_finish = 5s

// An idle server looks at its socket this often, so it knows this closely when a request came.
const look_interval = 20ms

// Datagrams of every size are received, and long ones are dropped afterwards. If the socket were
// left to drop them, a run of them would pass for an empty queue.
const max_datagram_size = 65_535

// It came no earlier than `since`.
data Datagram { sender: net.Peer, bytes: List<u8>, since: MonotonicTime }

// Gives each datagram a task of its own. Returns true if it was canceled, and false if the socket
// failed.
pub fn serve(socket: net.Socket, token: Token, plan: Plan) -> Bool {
  tasks.workers<Datagram>(
    limits: tasks.request_limits,
    () => next_datagram(socket, plan),
    datagram => answer(socket, token, plan, datagram),
  )
  tasks.is_canceled()
}

fn next_datagram(socket: net.Socket, plan: Plan) -> tasks.Next<Datagram> {
  // Taking a queued datagram never waits, so a flood would otherwise hold up every other task.
  if not tasks.yield_now() { return :done }

  // One time serves both steps, so that a stall between them is noticed at the next look.
  looked_at = Clock.monotonic()
  note_losses(socket, plan, looked_at)
  next = receive(socket, looked_at)
  if next is :ok(datagram) and datagram.bytes.size > max_request_size { :not_yet } else { next }
}

// Takes the first datagram in the queue, or if that's empty, waits for one until the next look.
fn receive(socket: net.Socket, looked_at: MonotonicTime) -> tasks.Next<Datagram> {
  var bytes = List<u8>()
  queued = Udp.receive_now(socket, edit bytes, max_datagram_size)
  Backlog.note_look(looked_at, was_empty: queued is :empty)
  since = Backlog.waiting_since()
  if queued is :ok(_, sender) { return :ok(Datagram { sender, bytes, since }) }

  match tasks.limit_waits(look_interval, () => Udp.receive(socket, edit bytes, max_datagram_size)) {
    :ok(_, sender) => :ok(Datagram { sender, bytes, since })
    :refused | :timed_out => :not_yet
    :closed | :canceled | :malformed => :done
  }
}

// If a stall has filled the socket, the datagrams that it lost may have been any fish's reads.
fn note_losses(socket: net.Socket, plan: Plan, looked_at: MonotonicTime) {
  since = Backlog.waiting_since()
  if looked_at - since > requests.max_wait and has_overflowed(socket) {
    visits.note_lost_reads(plan, since)
  }
}

// Whether the system says that it has dropped any datagrams since it was last asked.
fn has_overflowed(socket: net.Socket) -> Bool {
  Datagrams.get_option(socket, :dropped) is :ok(:number(count)) and Backlog.note_dropped(count)
}

fn answer(socket: net.Socket, token: Token, plan: Plan, datagram: Datagram) {
  claim before requests.respond(_, _, _) { datagram.bytes.cut(' ').0 == token.text() }
  claim before Udp.reply(_, _, _) { datagram.bytes.cut(' ').0 == token.text() }

  // What follows the token is carried out once, and its sender gets the reply unchanged.
  claim before requests.respond(judged_by, line, since) {
    line == (datagram.bytes.cut(' ').1 else [])
      and since == datagram.since
      and identical(judged_by, plan)
  }

  claim if datagram.bytes.cut(' ').0 == token.text() { requests.respond called }
  claim requests.respond.calls.size <= 1
  claim after requests.respond(_, _, _) returned _ { Udp.reply called }
  claim before Udp.reply(_, to, bytes) {
    to == datagram.sender and any requests.respond(_, _, _) returned reply { bytes == reply + "\n" }
  }

  // A stranger gets no reply, since a sender's address can be forged to flood someone else.
  (given, request) = datagram.bytes.cut(' ')
  if not token.matches(given) { return }

  // A shutdown lets the request finish. A slow disk can use up all of that time, so the reply has
  // its own. If it's lost, the client asks again.
  reply =
    tasks.uncanceled(time_to_finish, () => requests.respond(plan, request else [], datagram.since))
  _ = tasks.uncanceled(time_to_finish, () => Udp.reply(socket, datagram.sender, "{reply}\n"))
}
