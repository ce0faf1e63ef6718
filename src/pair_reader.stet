// Reads a command's input, a pair at a time.
import io
import ./fingerprints { Hash }
import ./pairs { HashKey }

// Reading stops at such a line. The lines before it are still recorded or answered.
pub data BadLine { number: Int }

pub data PairLine { line: List<u8>, hash: Hash }

pub type PairReader {
  reader: io.Reader,
  pub readonly key: HashKey,
  line_count: Int = 0,
  pub readonly bad_line: BadLine? = none,
  pub readonly given: ProofOnly<List<List<u8>>> = proof_only([]),  // the lines that `next` returned
}

// Reads standard input if there's no file.
pub fn PairReader.new(file: Path?, key: HashKey) -> PairReader {
  PairReader { reader: io.reader_or_stdin(file), key }
}

pub fn PairReader.next(edit self) -> PairLine? {
  // A line comes with its own pair's hash.
  claim if succeeds and result is some(PairLine { line, hash }) {
    last io.Reader.read_line returned some(read)
      and read == line
      and pairs.parse(line) is some(pair)
      and hash == pair.hash(@key)
  }

  claim if succeeds {
    @given == old @given + if result is some(found) { [found.line] } else { [] }
  }

  // No pair is passed over, and it stops only at the end, or at a bad line that it reports.
  claim before io.Reader.read_line(_, _) {
    every io.Reader.read_line(_, _) returned read {
      read is some(line) and pairs.parse(line) is none
    }
  }

  claim if succeeds and result is none {
    last io.Reader.read_line returned read
      and if read is some(line) { pairs.parse(line) is none and @bad_line is not none }
  }

  loop {
    line = try @reader.read_line()
    @line_count += 1
    if pairs.parse(line)?.hash(@key) is some(hash) {
      @given = proof_only(@given + [line])
      return PairLine { line, hash }
    }

    if not pairs.is_blank(line) {
      @bad_line = BadLine { number: @line_count }
      return none
    }
  }
}
