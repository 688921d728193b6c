// What the scenes share: the token, the fish, and ways to ask the server and to set its clock.
import time
import server/scenarios { checkpoint, move_clock, udp_connect_to, write_bytes }

pub const token = "0123456789abcdef"

// In the example plan, these are in the group snake-wild.
pub const a1 = "3DD.00000000A1"
pub const a2 = "3DD.00000000A2"
pub const a3 = "3DD.00000000A3"
pub const a4 = "3DD.00000000A4"

// These are in yakima-hatchery.
pub const b1 = "3DD.00000000B1"
pub const b2 = "3DD.00000000B2"
pub const b3 = "3DD.00000000B3"

// This one is in no group.
pub const c1 = "3DD.00000000C1"

// Sends a datagram, and returns the reply, which is empty if there wasn't one.
pub fn send_datagram(datagram: [u8], client: Str = "gate", patience: Duration = 5s) -> Text {
  udp_connect_to(client, scenarios.port)
  write_bytes(client, datagram, patience).bytes().utf8_lossy().trim_end()
}

// Does the same, with the token in front.
pub fn send(request: Str, client: Str = "gate", patience: Duration = 5s) -> Text {
  send_datagram("{token} {request}", client, patience)
}

// Sets the clock to a day of January 2027, and a time at the station. Until then, a scene is on
// 2027-03-01, from just after 01:00 at the station.
pub fn set_clock(day: Int, clock: Str = "12:00:00") {
  moment = time.parse("2027-01-{day.zero_pad(2)}T{clock}-08:00") else panic("that's a time")
  move_clock(moment - Moment.from_ms(checkpoint().at))
}

pub fn divert_two_for_genetics() {
  for tag in [b1, b2] { expect send("READ {tag} 12") == "DIVERT {tag} genetics" }
}
