// Receives datagrams, and sends one reply to each.
import net
import tasks
import ./requests

const max_request_size = 512

data Datagram { sender: net.Peer, bytes: List<u8> }

// Gives each datagram a task of its own. Returns true if it was canceled, and false if the socket
// failed.
pub fn serve(socket: net.Socket) -> Bool {
  tasks.workers<Datagram>(
    limits: tasks.request_limits,
    () => next_datagram(socket),
    datagram => answer(socket, datagram),
  )
  tasks.is_canceled()
}

fn next_datagram(socket: net.Socket) -> tasks.Next<Datagram> {
  var bytes = List<u8>()
  match Udp.receive(socket, edit bytes, max_request_size) {
    :ok(_, sender) => :ok(Datagram { sender, bytes })
    :refused | :timed_out => :not_yet
    :closed | :canceled | :malformed => :done
  }
}

fn answer(socket: net.Socket, datagram: Datagram) {
  reply = requests.respond(datagram.bytes)

  // A reply that can't be sent is like one that's lost, and the client asks again.
  _ = Udp.reply(socket, datagram.sender, "{reply}\n")
}
