// The code of a fish's PIT tag, such as 3DD.003BC95F21.

// Each tag has just one spelling, so a fish can't be mistaken for two.
pub type Tag = Text where is_tag(it)

fn is_tag(text: Str) -> Bool {
  text.size == 14 and text[3] == '.' and is_hex(text.bytes[..3]) and is_hex(text.bytes[4..])
}

fn is_hex(digits: [u8]) -> Bool { digits.all(digit => digit is '0'..='9' | 'A'..='F') }

// Whether the word is this tag, in either case.
pub spec fn spells_tag(word: [u8], tag: Tag) -> Bool {
  word.size == tag.size and every i in 0..word.size { word[i].upper_ascii() == tag[i] }
}

pub fn parse_tag(word: Str) -> Tag? {
  claim if result is some(tag) { spells_tag(word, tag) }
  claim every tag: Tag {
    if spells_tag(word, tag) { result == tag }
  }

  Tag.of(word.upper_ascii())
}

expect parse_tag("3dd.003bc95f21") == "3DD.003BC95F21"

expect parse_tag(each("", "3DD003BC95F21", "3DD.003BC95F2", "3DD.003BC95F2G", "3DD.003BC95Fé"))
  is none
