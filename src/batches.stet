// Candidates that are waiting for an answer.
import ./fingerprints { Hash }

// The lines are kept end to end in `text`, and each ends at its entry in `ends`.
pub type Batch {
  text: List<u8> = [],
  ends: List<Size> = [],
  pub readonly hashes: List<Hash> = [],
  pub readonly lines: ProofOnly<List<List<u8>>> = proof_only([]),
}
  claim @lines.size == @hashes.size and @ends.size == @hashes.size
  claim @text.size == start_of(@ends, @ends.size)
  claim every index, line in @lines {
    start_of(@ends, index) <= @ends[index] <= @text.size
      and @text[start_of(@ends, index)..@ends[index]] == line + ['\n']
  }

spec fn start_of(ends: [Size], index: Int) -> Int {
  require 0 <= index <= ends.size

  if index == 0 { 0 } else { ends[index - 1] }
}

pub fn Batch.new() -> Batch { Batch {} }

pub fn Batch.add(edit self, line: [u8], hash: Hash) {
  claim @lines == old @lines + [line] and @hashes == old @hashes + [hash]

  @text.extend(line)
  @text.push('\n')
  @ends.push(@text.size)
  @hashes.push(hash)
  @lines = proof_only(@lines + [line])
}

// The lines that aren't marked as seen, in order, each with a line feed.
pub spec fn unseen(lines: [List<u8>], seen: [Bool]) -> [u8] {
  require lines.size == seen.size

  if lines.is_empty() { return [] }
  last = lines.size - 1
  unseen(lines[..last], seen[..last]) + if seen[last] { [] } else { lines[last] + ['\n'] }
}

pub fn Batch.unseen_lines(self, seen: [Bool]) -> List<u8> {
  require seen.size == @hashes.size
  claim result == unseen(@lines, seen)

  var output = List<u8>(), start = 0
  for index, is_seen in seen {
    if not is_seen { output.extend(@text[start..@ends[index]]) }
    start = @ends[index]
  }

  output
}
