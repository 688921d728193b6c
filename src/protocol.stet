// The text of requests. README.md describes the protocol.
import ./tag { Tag, parse_tag }

pub type Request = handled(Tag)

// The client gets "ERROR" and the case's name.
pub type Mistake = bad_request | bad_tag

pub fn parse(line: [u8]) -> Request fails Mistake {
  text = line.utf8() else fail :bad_request
  match text.words().list() {
    ["HANDLED", tag] => :handled(read_tag(tag))
    else => fail :bad_request
  }
}

fn read_tag(word: Str) -> Tag fails Mistake { parse_tag(word) else fail :bad_tag }
