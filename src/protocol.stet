// The text of requests and replies. README.md describes the protocol.
import ./plan { Celsius, Name }
import ./state { Read }
import ./tag { Tag, parse_tag }
import ./verdict { Verdict }

pub type Request = read(Read) | handled(Tag) | tank(after: Tag?) | study(Name)

pub type Mistake = bad_request | bad_tag | bad_temperature | unknown_study

pub fn parse(line: [u8]) -> Request fails Mistake {
  text = line.utf8() else fail :bad_request
  match text.words().list() {
    ["READ", tag, water] => :read(Read { tag: read_tag(tag), water: read_water(water) })
    ["HANDLED", tag] => :handled(read_tag(tag))
    ["TANK"] => :tank(none)
    ["TANK", after] => :tank(read_tag(after))
    ["STUDY", name] => :study(Name.of(name) else fail :unknown_study)
    else => fail :bad_request
  }
}

fn read_tag(word: Str) -> Tag fails Mistake { parse_tag(word) else fail :bad_tag }

fn read_water(word: Str) -> Celsius? fails Mistake {
  if word == "-" { return none }
  celsius = Celsius.read(word) else fail :bad_temperature
  celsius
}

pub fn verdict_line(tag: Tag, verdict: Verdict) -> Text {
  match verdict {
    :pass(reason) => "PASS {tag} {reason.name}"
    :divert(studies) => "DIVERT {tag} {studies.join(",")}"
  }
}

pub fn error_line(mistake: Mistake) -> Text { "ERROR {mistake.name}" }
