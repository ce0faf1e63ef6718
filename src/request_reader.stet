// Cuts the input of `serve` into requests, whatever pieces it arrives in.
import ./pairs { HashKey }
import ./requests { Request }

pub type RequestReader {
  pub readonly key: HashKey,
  unfinished: List<u8> = [],  // what has come since the last line feed
  line_count: Int = 0,
}

pub fn RequestReader.new(key: HashKey) -> RequestReader { RequestReader { key } }

// Returns the requests whose lines end in this piece of the input.
pub fn RequestReader.add(edit self, piece: [u8]) -> List<Request> {
  var found = List<Request>(), rest = piece
  while rest.find('\n') is some(end) {
    @unfinished.extend(rest[..end])
    rest = rest[end + 1..]
    @line_count += 1
    line = replace(edit @unfinished, [])
    if pairs.is_blank(line) { continue }
    found.push(requests.parse(line, @key) else :invalid(@line_count))
  }

  @unfinished.extend(rest)
  found
}

// A last line with no line feed may have been cut short, so it's invalid whatever it says.
pub fn RequestReader.finish(self) -> List<Request> {
  if pairs.is_blank(@unfinished) { [] } else { [:invalid(@line_count + 1)] }
}
