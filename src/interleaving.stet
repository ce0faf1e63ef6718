// Reads two sealed filters out as one, in sorted order.
import io
import ./damage { Damaged }
import ./fingerprints { Fingerprint, Width, are_sorted }
import ./readout { Readout }
import ./sealed_filter { Identity }
import ./sources { Source }

// One of the two filters, and the fingerprints that have been read from it but not yet passed on.
type Side { source: Readout, waiting: List<Fingerprint> = [] }

pub type Interleaving {
  left: Side,
  right: Side,
  so_far: ProofOnly<List<Fingerprint>> = proof_only([]),
}
  // Whatever has been read has been passed on or is waiting, however the batches fell.
  claim is_permutation(
    @so_far + @left.waiting + @right.waiting,
    @left.source.given() + @right.source.given(),
  )
  claim if are_sorted(@left.source.given()) and are_sorted(@right.source.given()) {
    are_sorted(@so_far) and @left.follows(@so_far) and @right.follows(@so_far)
  }

// Whether all that's still to come from this side belongs after `given`.
spec fn Side.follows(self, given: [Fingerprint]) -> Bool {
  are_sorted(@waiting)
    and is_within(@waiting, @source.given())
    and precedes(given, @waiting)
    and (@source.has_ended() or is_within(given, @source.given()))
}

spec fn precedes(earlier: [Fingerprint], later: [Fingerprint]) -> Bool {
  every low in earlier {
    every high in later { low <= high }
  }
}

spec fn is_within(taken: [Fingerprint], read: [Fingerprint]) -> Bool {
  every fingerprint in taken { read.last() is some(last) and fingerprint <= last }
}

spec fn is_end_of(rest: [Fingerprint], whole: [Fingerprint]) -> Bool {
  rest.size <= whole.size and rest == whole[whole.size - rest.size..]
}

proof fn still_follows(before: Side, after: Side, given: [Fingerprint], batch: [Fingerprint]) {
  require before.follows(given), identical(after.source, before.source)
  require is_end_of(after.waiting, before.waiting), precedes(batch, after.waiting)
  require before.source.has_ended() or is_within(batch, before.waiting)
  claim after.follows(given + batch)
}

pub fn Interleaving.new(take left: Readout, take right: Readout) -> Interleaving {
  proved require left.given().is_empty() and right.given().is_empty()

  Interleaving { left: Side { source: left }, right: Side { source: right } }
}

pub spec fn Interleaving.readouts(self) -> (Readout, Readout) { (@left.source, @right.source) }

pub Interleaving is Source {
  Input = ((Identity, Width), (Identity, Width))

  spec fn input(self) -> ((Identity, Width), (Identity, Width)) {
    (@left.source.input(), @right.source.input())
  }

  spec fn given(self) -> [Fingerprint] { @so_far }

  // It ends only when both filters have, and all that they gave has been passed on.
  spec fn has_ended(self) -> Bool {
    @left.source.has_ended()
      and @right.source.has_ended()
      and is_permutation(@so_far, @left.source.given() + @right.source.given())
  }

  fn next(edit self) -> List<Fingerprint>? fails Damaged | io.Error {
    @left.refill(@so_far)
    @right.refill(@so_far)
    if @left.waiting.is_empty() and @right.waiting.is_empty() { return none }

    spec (left, right) = (@left, @right)
    batch = take_smallest(edit @left.waiting, edit @right.waiting)
    proof if are_sorted(left.source.given()) and are_sorted(right.source.given()) {
      still_follows(left, @left, @so_far, batch)
      still_follows(right, @right, @so_far, batch)
    }

    @so_far = proof_only(@so_far + batch)
    batch
  }
}

fn Side.refill(edit self, given: ProofOnly<List<Fingerprint>>) {
  claim if succeeds and @waiting.is_empty() { @source.has_ended() }
  claim if (old @waiting).is_empty() {
    @source.given() == old @source.given() + @waiting
  } else {
    identical(self, old self)
  }

  claim if are_sorted(@source.given()) { are_sorted(old @source.given()) }
  claim if are_sorted(@source.given()) and (old self).follows(given) { @follows(given) }

  if @waiting.is_empty() { @waiting = @source.next() else [] }
}

// Takes fingerprints in order from the fronts of two sorted batches. It stops when either runs out,
// since that filter's next batch may come first. An empty batch means that its filter has ended.
fn take_smallest(edit left: List<Fingerprint>, edit right: List<Fingerprint>) -> List<Fingerprint> {
  // No fingerprint is lost or made up.
  claim is_permutation(result + left + right, old left + old right)
  claim is_end_of(left, old left) and is_end_of(right, old right)

  // They come out in order, ahead of all that's left and of whatever either filter gives next.
  spec were_sorted = are_sorted(old left) and are_sorted(old right)
  claim if were_sorted { are_sorted(result) }

  claim if were_sorted { precedes(result, left) and precedes(result, right) }
  claim if were_sorted and not (old left).is_empty() { is_within(result, old left) }
  claim if were_sorted and not (old right).is_empty() { is_within(result, old right) }

  // It always makes progress.
  claim result.is_empty() == (old left + old right).is_empty()

  if left.is_empty() { return replace(edit right, []) }
  if right.is_empty() { return replace(edit left, []) }

  var merged = List<Fingerprint>(), from_left = 0, from_right = 0
  merged.reserve(left.size + right.size)
  while from_left < left.size and from_right < right.size {
    invariant is_permutation(merged, left[..from_left] + right[..from_right])
    invariant if were_sorted {
      precedes(merged, left[from_left..]) and is_within(merged, left)
    }

    invariant if were_sorted {
      precedes(merged, right[from_right..]) and is_within(merged, right)
    }

    // Which side is next can't be predicted, so this is written without a branch.
    is_left = left[from_left] <= right[from_right]
    merged.push(min(left[from_left], right[from_right]))
    from_left += Int(is_left)
    from_right += Int(not is_left)
  }

  left.remove_range(0, from_left)
  right.remove_range(0, from_right)
  merged
}
