// Starts the built server and asks it things, for the scripts beside this file.
//
// Each of those runs in an empty folder, with the program's path in PROGRAM and a free port in
// PORT.
import exec
import io
import net
import settings
import tasks

pub const token = "0123456789abcdef"

fn port() -> net.Port { settings.port("PORT") else panic("PORT isn't set") }

// Returns once the server is listening, with its data in `folder`.
pub fn start(plan: Str, folder: Str = "data") -> exec.Child {
  io.save("plan.json", plan)
  program = Env.get("PROGRAM") else panic("PROGRAM isn't set")
  command = exec.any_program(program, ["--listen", "127.0.0.1:{port()}", "--plan", "plan.json"])
  options = exec.Start {
    output: :pipe,
    error: :inherit,
    settings: [exec.any_env("STATION_TOKEN", token), exec.any_env("DATA", folder)],
  }

  :started(child) = exec.start(command, options) else panic("the server didn't start")
  if Exec.stream(child, :output)?.next() is none { panic("the server didn't listen") }
  child
}

pub fn stop(child: exec.Child) {
  if exec.stop(child, :term, 10s) is not :exited(0) { panic("the server didn't stop cleanly") }
}

pub fn connect() -> net.Socket {
  :ok(socket) = Udp.connect("127.0.0.1", port()) else panic("there's no socket")
  socket
}

// Returns the reply, or none if it doesn't come in time.
pub fn try_asking(request: Str, patience: Duration) -> Text? {
  socket = connect()
  if Udp.write(socket, "{token} {request}") is not :sent { panic("{request} wasn't sent") }
  var bytes = List<u8>()
  match tasks.limit_waits(patience, () => Udp.receive(socket, edit bytes, 65_507)) {
    :ok(_, _) => bytes.utf8_lossy().trim_end()
    :timed_out => none
    else => panic("the socket failed after {request}")
  }
}

// With more than one try, it asks again when it's told to, as a client should.
pub fn ask(request: Str, tries: Int = 1) -> Text {
  reply = try_asking(request, 20s) else panic("{request} got no reply")
  if reply.starts_with("RETRY") and tries > 1 { ask(request, tries - 1) } else { reply }
}

pub fn check(request: Str, expected: Str, tries: Int = 1) {
  reply = ask(request, tries)
  if reply != expected { panic("{request} should get {expected}, but got {reply}") }
}
