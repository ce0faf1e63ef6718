// Why counting homes and run ends finds a run.
part of arrangements

pub proof fn ranks_homes(plan: Arrangement, index: Int, occupied: SlotSet, end: Int) {
  require index >= 0, 0 <= end <= slots_per_block
  claim if plan.has_homes(index, occupied) {
    occupied.count_below(end)
      == plan.homes_below(index * slots_per_block + end) - plan.homes_below(index * slots_per_block)
  }

  if end > 0 { ranks_homes(plan, index, occupied, end - 1) }
}

pub proof fn ranks_run_ends(plan: Arrangement, index: Int, run_ends: SlotSet, end: Int) {
  require index >= 0, 0 <= end <= slots_per_block

  about plan.has_run_ends(index, run_ends), run_ends.count_below(end)
  claim if plan.has_run_ends(index, run_ends) {
    run_ends.count_below(end)
      == plan.run_ends_below(index * slots_per_block + end)
        - plan.run_ends_below(index * slots_per_block)
  }

  if end > 0 { ranks_run_ends(plan, index, run_ends, end - 1) }
}

proof fn homes_between(plan: Arrangement, from: Int, to: Int) {
  require 0 <= from <= to, every slot in from..to { not plan.is_home(slot) }
  claim plan.homes_below(to) == plan.homes_below(from)

  if from < to { homes_between(plan, from, to - 1) }
}

proof fn run_ends_between(plan: Arrangement, from: Int, to: Int) {
  require 0 <= from <= to
  claim plan.run_ends_below(to) >= plan.run_ends_below(from)
  claim (plan.run_ends_below(to) == plan.run_ends_below(from))
    == every slot in from..to { not plan.is_run_end(slot) }

  if from < to { run_ends_between(plan, from, to - 1) }
}

// An entry has as many runs before its slot as it has homes before its own.
proof fn runs_match_homes(plan: Arrangement, at: Int) {
  require plan.is_valid(), 0 <= at < plan.entries.size
  claim plan.run_ends_below(plan.entries[at].slot) == plan.homes_below(plan.entries[at].home)

  entry = plan.entries[at]
  run_ends_between(plan, plan.end_of(at), entry.slot)
  if at > 0 {
    earlier = plan.entries[at - 1]
    runs_match_homes(plan, at - 1)
    if earlier.home != entry.home { homes_between(plan, earlier.home + 1, entry.home) }
  }
}

// The spill holds the last of the runs whose homes are before `first`, and no later entry.
proof fn spill_ends_earlier_runs(plan: Arrangement, at: Int, first: Int, after_spill: Int) {
  require plan.is_valid(), 0 <= at < plan.entries.size
  require 0 <= first <= plan.entries[at].home, plan.spills(first, after_spill)
  claim after_spill <= plan.entries[at].slot
  claim plan.run_ends_below(after_spill) == plan.homes_below(first)

  entry = plan.entries[at]
  if at > 0 and plan.entries[at - 1].home >= first {
    spill_ends_earlier_runs(plan, at - 1, first, after_spill)
  } else {
    runs_match_homes(plan, at)
    homes_between(plan, first, entry.home)
    prove every slot in after_spill..entry.slot { not plan.is_run_end(slot) }
  }
}

// Skipping a block's spill, and then a run for each earlier home in it, leads to the entry.
pub proof fn skipping_finds_the_run(
  plan: Arrangement,
  at: Int,
  first: Int,
  after_spill: Int,
  skipped: Int,
) {
  require plan.is_valid(), 0 <= at < plan.entries.size
  require 0 <= first <= plan.entries[at].home, plan.spills(first, after_spill)
  require skipped == after_spill or plan.is_run_end(skipped - 1)
  require plan.run_ends_below(skipped) - plan.run_ends_below(after_spill)
    == plan.homes_below(plan.entries[at].home) - plan.homes_below(first)
  claim plan.leads_to(max(plan.entries[at].home, skipped), plan.entries[at])

  slot = plan.entries[at].slot
  spill_ends_earlier_runs(plan, at, first, after_spill)
  runs_match_homes(plan, at)
  if skipped > slot {
    run_ends_between(plan, slot, skipped)
  } else {
    run_ends_between(plan, skipped, slot)
  }
}

// A new entry marks its home and ends a run, which it may have taken over from the slot before.
pub proof fn adding_moves_one_run_end(plan: Arrangement, home: Int, remainder: Int) {
  spec after = plan.with_entry(home, remainder)
  spec taken = max(home, plan.end_of(plan.entries.size))

  require plan.is_valid(), home >= 0, every entry in plan.entries { entry.home <= home }

  claim after.is_valid()
  claim if plan.is_home(home) { taken > home }
  claim every slot in 0..taken + slots_per_block {
    after.is_home(slot) == (slot == home or plan.is_home(slot))
  }

  claim every slot in 0..taken + slots_per_block {
    after.is_run_end(slot)
      == (slot == taken
        or (plan.is_run_end(slot) and not (slot == taken - 1 and plan.is_home(home))))
  }
}
