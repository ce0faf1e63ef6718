// Why a writer's blocks show just the arrangement of the fingerprints that it has been given.
part of filter_writer

spec fn are_written(plan: Arrangement, written: [Draft]) -> Bool {
  every index, draft in written {
    plan.has_draft(index, draft) and plan.has_spill(index, draft.spill)
  }
}

// The drafts are the blocks from `first` on, as far as the last entry.
spec fn are_drafted(plan: Arrangement, first: Int, drafts: [Draft]) -> Bool {
  (every index, draft in drafts { plan.has_draft(first + index, draft) })
    and (drafts.is_empty() or plan.has_spill(first, drafts[0].spill))
    and (drafts.is_empty()
      or plan.end_of(plan.entries.size) > (first + drafts.size - 1) * slots_per_block)
    and every entry in plan.entries {
      entry.home < (first + 1) * slots_per_block
        and entry.slot < (first + drafts.size) * slots_per_block
    }
}

spec fn draft_at(drafts: [Draft], index: Int) -> Draft { drafts.get(index) else Draft {} }

spec fn are_marked(
  before: [Draft],
  after: [Draft],
  home: Slot,
  taken: Int,
  remainder: u64,
) -> Bool {
  extends_run = draft_at(before, 0).occupied.has(home)
  after.size == max(before.size, taken / slots_per_block + 1) and every index, draft in after {
    start = index * slots_per_block
    is_marked(draft_at(before, index), draft, home - start, taken - start, remainder, extends_run)
  }
}

// Here `home` and `taken` count from the start of this draft, and may be outside it.
spec fn is_marked(
  before: Draft,
  after: Draft,
  home: Int,
  taken: Int,
  remainder: u64,
  extends_run: Bool,
) -> Bool {
  after.spill == before.spill
    and (every slot: Slot {
      after.occupied.has(slot) == (slot == home or before.occupied.has(slot))
    })
    and (every slot: Slot {
      after.remainders[slot] == if slot == taken { remainder } else { before.remainders[slot] }
    })
    and every slot: Slot {
      after.run_ends.has(slot)
        == (slot == taken
          or (before.run_ends.has(slot) and not (slot == taken - 1 and extends_run)))
    }
}

proof fn adding_leaves_written_blocks(
  plan: Arrangement,
  written: [Draft],
  home: Int,
  remainder: Int,
) {
  require plan.is_valid(), are_written(plan, written)
  require home >= written.size * slots_per_block, every entry in plan.entries { entry.home <= home }
  claim plan.with_entry(home, remainder).is_valid()
  claim are_written(plan.with_entry(home, remainder), written)
}

proof fn marking_adds_the_entry(
  plan: Arrangement,
  first: Int,
  before: [Draft],
  after: [Draft],
  home: Int,
  remainder: u64,
) {
  spec start = first * slots_per_block
  spec taken = max(home, plan.end_of(plan.entries.size))

  require plan.is_valid(), are_drafted(plan, first, before)
  require 0 <= start <= home < start + slots_per_block,
    every entry in plan.entries { entry.home <= home }
  require are_marked(before, after, home - start, taken - start, remainder)

  claim are_drafted(plan.with_entry(home, Int(remainder)), first, after)

  prove every index in 0..after.size { plan.has_draft(first + index, draft_at(before, index)) }
  prove every index, draft in after {
    plan.with_entry(home, Int(remainder)).has_draft(first + index, draft)
  } by {
    marking_one_draft(plan, first + index, draft_at(before, index), draft, home, remainder)
  }
}

proof fn marking_one_draft(
  plan: Arrangement,
  index: Int,
  before: Draft,
  after: Draft,
  home: Int,
  remainder: u64,
) {
  spec start = index * slots_per_block
  spec taken = max(home, plan.end_of(plan.entries.size))

  require plan.is_valid(), plan.has_draft(index, before), 0 <= start <= taken
  require home >= 0, every entry in plan.entries { entry.home <= home }
  require is_marked(before, after, home - start, taken - start, remainder, plan.is_home(home))

  claim plan.with_entry(home, Int(remainder)).has_draft(index, after)

  arrangements.adding_moves_one_run_end(plan, home, remainder)
}
