const fish: Tag = "3DD.003BC95F21"

test "a temperature is read exactly" (water: Celsius) {
  expect parse("READ 3dd.003bc95f21 {water}\r\n") == :read(Read { tag: fish, water })
}

test "a READ with a good tag is a read of that fish, whatever bytes follow" (rest: List<u8>) {
  expect parse(concat(["READ {fish} ", rest])) is :read(read) and read.tag == fish
}

test "a READ has no temperature if it has an extra word, or one that isn't text" {
  for rest in [concat(["2 5"]), concat(["2", [0xff]]), concat(["2 ", [0xff]])] {
    expect parse(concat(["READ {fish} ", rest])) == :read(Read { tag: fish, water: none })
  }
}

test "any other request is refused if it has an extra word, or isn't text" {
  expect parse("READ x 2 5") fails :bad_request
  expect parse("HANDLED {fish}\nHANDLED {fish}") fails :bad_request
  expect parse(concat(["READ {fish}", [0xff], " 2"])) fails :bad_request
}

test "a byte that isn't text makes a bad request, whatever else is wrong" {
  start = each("READ x ", "READ x", "HANDLED x", "MISSED x", "TANK x", "STUDY x")
  expect parse(concat([start, [0xff]])) fails :bad_request
}
