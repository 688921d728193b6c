// Receives datagrams, and replies to those that begin with the station's token.
import net
import tasks
import ./plan { Plan }
import ./protocol { max_request_size }
import ./requests
import ./access { Token }

const time_to_finish = 5s

data Datagram { sender: net.Peer, bytes: List<u8> }

// Gives each datagram a task of its own. Returns true if it was canceled, and false if the socket
// failed.
pub fn serve(socket: net.Socket, token: Token, plan: Plan) -> Bool {
  tasks.workers<Datagram>(
    limits: tasks.request_limits,
    () => next_datagram(socket),
    datagram => answer(socket, token, plan, datagram),
  )
  tasks.is_canceled()
}

fn next_datagram(socket: net.Socket) -> tasks.Next<Datagram> {
  var bytes = List<u8>()
  match Udp.receive(socket, edit bytes, max_request_size) {
    :ok(_, sender) => :ok(Datagram { sender, bytes })
    :refused | :timed_out => :not_yet
    :closed | :canceled | :malformed => :done
  }
}

fn answer(socket: net.Socket, token: Token, plan: Plan, datagram: Datagram) {
  claim before requests.respond(_, _) { datagram.bytes.cut(' ').0 == token.text() }
  claim before Udp.reply(_, _, _) { datagram.bytes.cut(' ').0 == token.text() }

  // What follows the token is carried out once, and its sender gets the reply unchanged.
  claim before requests.respond(judged_by, line) {
    line == (datagram.bytes.cut(' ').1 else []) and identical(judged_by, plan)
  }

  claim if datagram.bytes.cut(' ').0 == token.text() { requests.respond called }
  claim requests.respond.calls.size <= 1
  claim after requests.respond(_, _) returned _ { Udp.reply called }
  claim before Udp.reply(_, to, bytes) {
    to == datagram.sender and any requests.respond(_, _) returned reply { bytes == reply + "\n" }
  }

  // A stranger gets no reply, since a sender's address can be forged to flood someone else.
  (given, request) = datagram.bytes.cut(' ')
  if not token.matches(given) { return }

  // A shutdown lets the request finish. A slow disk can use up all of that time, so the reply has
  // its own. If it's lost, the client asks again.
  reply = tasks.uncanceled(time_to_finish, () => requests.respond(plan, request else []))
  _ = tasks.uncanceled(time_to_finish, () => Udp.reply(socket, datagram.sender, "{reply}\n"))
}
