// The text of requests and replies. README.md describes the protocol.
import ./plan { Celsius, Name, Places }
import ./sampling { Standing }
import ./state { Read }
import ./tag { Tag, parse_tag, spells_tag }
import ./verdict { Verdict }

pub const max_request_size = 512  // in bytes, including the token

pub type Request = read(Read) | handled(Tag) | missed(Tag) | tank(after: Tag?) | study(Name)

pub type Mistake = bad_request | bad_tag | unknown_study

// The temperature in a READ's words, if just one follows its tag.
spec fn water_in(words: [List<u8>]) -> Celsius? {
  if words.size == 3 and words[2].utf8() is some(text) { Celsius.read(text) } else { none }
}

// Whether the line is a READ of this tag, whatever follows that, and gives this temperature.
pub spec fn spells_read(line: [u8], read: Read) -> Bool {
  words = line.word_list()
  words.size >= 2
    and words[0] == "READ"
    and spells_tag(words[1], read.tag)
    and read.water == water_in(words)
}

// Whether the line reports that just this fish was handled.
pub spec fn spells_handled(line: [u8], tag: Tag) -> Bool {
  words = line.word_list()
  is_utf8(line) and words.size == 2 and words[0] == "HANDLED" and spells_tag(words[1], tag)
}

// Whether the line reports that just this fish was missed.
pub spec fn spells_missed(line: [u8], tag: Tag) -> Bool {
  words = line.word_list()
  is_utf8(line) and words.size == 2 and words[0] == "MISSED" and spells_tag(words[1], tag)
}

pub fn parse(line: [u8]) -> Request fails Mistake {
  // The requests that change something are taken just as they were sent, and none is refused.
  claim if succeeds and result is :read(read) { spells_read(line, read) }
  claim if succeeds and result is :handled(tag) { spells_handled(line, tag) }
  claim if succeeds and result is :missed(tag) { spells_missed(line, tag) }
  claim every read: Read {
    if spells_read(line, read) { succeeds and result == :read(read) }
  }

  claim every tag: Tag {
    if spells_handled(line, tag) { succeeds and result == :handled(tag) }
  }

  claim every tag: Tag {
    if spells_missed(line, tag) { succeeds and result == :missed(tag) }
  }

  words = line.words().list()
  match words {
    ["READ", word, ..] => {
      // With a good tag, it's a read whatever follows. An ERROR has no tag, so it would leave the
      // fish's DIVERT standing when the probe fails.
      tag = read_tag(word) else {
        is_only_mistake = words.size == 3 and line.utf8() is not none
        fail if is_only_mistake { :bad_tag } else { :bad_request }
      }

      :read(Read { tag, water: if words is [_, _, water] { read_water(water) } else { none } })
    }
    _ if line.utf8() is none => fail :bad_request
    ["HANDLED", tag] => :handled(read_tag(tag) else fail :bad_tag)
    ["MISSED", tag] => :missed(read_tag(tag) else fail :bad_tag)
    ["TANK"] => :tank(none)
    ["TANK", after] => :tank(some(read_tag(after) else fail :bad_tag))
    ["STUDY", name] => :study(Name.of(name.utf8_lossy()) else fail :unknown_study)
    else => fail :bad_request
  }
}

fn read_tag(word: [u8]) -> Tag? { parse_tag(try word.utf8()) }

fn read_water(word: [u8]) -> Celsius? { Celsius.read(try word.utf8()) }

// Whether a controller that splits the line at its spaces and commas finds just this verdict.
pub spec fn spells_verdict(line: [u8], tag: Tag, verdict: Verdict) -> Bool {
  words = line.parts(' ')
  words.size == 3 and words[1] == tag and match verdict {
    :pass(reason) => words[0] == "PASS" and words[2] == reason.name
    :divert(studies) => words[0] == "DIVERT" and words[2].parts(',') == studies
  }
}

proof fn words_split_apart(first: [u8], tag: Tag, last: [u8]) {
  require not first.has(' '), not last.has(' ')
  claim (first + " " + tag + " " + last).parts(' ') == [first, tag, last]
}

proof fn names_split_apart(names: [Name]) {
  claim not names.join(",").has(' ')
  claim names.is_empty() or names.join(",").parts(',') == names

  if not names.is_empty() { names_split_apart(names[..names.size - 1]) }
}

pub fn verdict_line(tag: Tag, verdict: Verdict) -> Text {
  // `State.answer` claims that no passage is diverted for no study.
  claim verdict == :divert([]) or spells_verdict(result, tag, verdict)

  match verdict {
    :pass(reason) => "PASS {tag} {reason.name}"
    :divert(studies) => {
      proof names_split_apart(studies)
      proof words_split_apart("DIVERT", tag, studies.join(","))
      "DIVERT {tag} {studies.join(",")}"
    }
  }
}

pub fn handled_line(tag: Tag, was_listed: Bool) -> Text {
  if was_listed { "HANDLED {tag}" } else { "HANDLED {tag} unlisted" }
}

pub fn missed_line(tag: Tag, was_accepted: Bool) -> Text {
  if was_accepted { "MISSED {tag}" } else { "REFUSED {tag}" }
}

pub fn retry_line(tag: Tag) -> Text { "RETRY {tag}" }

// The reply to TANK is this line, and then one for each fish on the page.
pub fn tank_line(listed: Int, places: Places) -> Text { "TANK {listed}/{places}" }

pub fn add_fish_line(edit reply: Text, tag: Tag, studies: [Name]) {
  reply.add("\n{tag} ")
  for i, name in studies {
    if i > 0 { reply.push(',') }
    reply.add(name)
  }
}

pub fn study_line(standing: Standing) -> Text {
  study = standing.study
  today = "{standing.taken_today}/{study.daily_quota}"
  season = "{standing.taken_in_season}/{study.season_quota}"
  shortfall = standing.shortfall()
  ready = if study.hours is some(hours) { " ready={standing.ready(hours)}" } else { "" }
  "STUDY {standing.name} {standing.day} today={today} season={season} shortfall={shortfall}{ready}"
}

pub fn error_line(mistake: Mistake) -> Text { "ERROR {mistake.name}" }
