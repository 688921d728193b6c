// The secret that every request begins with.
import settings
import sha256
import system
import ./plan { max_name_size }
import ./protocol { max_request_size }

// This leaves room in a datagram to ask about the study with the longest name.
const max_size = max_request_size - " STUDY ".size - max_name_size
const min_size = 16

// It isn't a `keys.Key`, since nothing can look in one of those for a space.
pub type Token { secret: settings.Secret }

// Refuses a token that's easy to guess, or that no request could carry.
pub fn Token.from_env() -> Token {
  claim if succeeds {
    16 <= result.text().size <= 473 and not result.text().has(' ')
  }

  secret = settings.secret("STATION_TOKEN") else fail invalid("must be set")
  text: Str = secret.expose()

  // A variable's stray bytes arrive as longer escapes, which wouldn't match what a controller
  // sends.
  if system.raw_name_bytes(text).size != text.size { fail invalid("must be UTF-8") }
  if text.size < min_size { fail invalid("must have at least {min_size} bytes") }
  if text.size > max_size { fail invalid("must have at most {max_size} bytes") }
  if text.has(' ') { fail invalid("can't contain a space") }
  Token { secret }
}

fn invalid(reason: LogLine) -> settings.Invalid { settings.invalid("STATION_TOKEN", reason) }

pub spec fn Token.text(self) -> Str { @secret.expose() }

pub fn Token.matches(self, given: [u8]) -> Bool {
  claim result == (given == @text())

  sha256.constant_time_eq(@secret.expose(), given)
}
