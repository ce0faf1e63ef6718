const key: HashKey = [7; 16]

fn request(line: Str) -> Request { requests.parse(line, key) else panic("that isn't a request") }

test "each request is given as soon as its line ends, wherever the input is cut" {
  input = "pass ann bo\r\n\n \u{feff}\r\nann bo\n\u{feff}offer ann 1 bo\npass ann cy".bytes
  due: List<(Int, Request)> = [
    (13, request("pass ann bo")),
    (27, :invalid(4)),
    (45, request("offer ann 1 bo")),
  ]
  var reader = RequestReader.new(key), found = List<Request>(), size = 0
  for piece in input.chunks(each(1..=input.size)) {
    found.append(reader.add(piece))
    size += piece.size
    expect found == due.filter(entry => entry.0 <= size).map(entry => copy entry.1)
  }

  expect found.size == 3 and reader.finish() == [:invalid(6)]
}

test "a blank last line needs no line feed" {
  var reader = RequestReader.new(key)
  expect reader.add("pass ann bo\n{each("", " ", "\r", "\u{feff}")}") == [request("pass ann bo")]
  expect reader.finish() == []
}
