// For claims: where a sealed filter's fingerprints belong, and so what its blocks have to show.
part proofs/arrangements

import ./blocks { Block, Draft }
import ./fingerprints { Fingerprint }
import ./layouts { Layout }
import ./slot_set { Slot, SlotSet, slots_per_block }

pub spec data Entry { home: Int, remainder: Int, slot: Int }

pub spec data Arrangement { entries: List<Entry> }

// Entries are in the order of their homes, and each takes the first free slot from its home on.
pub spec fn Arrangement.is_valid(self) -> Bool {
  (every at, entry in @entries {
    entry.home >= 0 and entry.slot == max(entry.home, @end_of(at))
  })
    and every j in 0..@entries.size {
      every i in 0..j {
        @entries[i].home <= @entries[j].home and @entries[i].slot < @entries[j].slot
      }
    }
}

pub spec fn Arrangement.is_of(self, fingerprints: [Fingerprint], layout: Layout) -> Bool {
  @entries.size == fingerprints.size and every at, entry in @entries {
    (entry.home, entry.remainder) == layout.split(fingerprints[at])
  }
}

// Whether an entry has this home and remainder, and its home is in one of the first blocks.
pub spec fn Arrangement.has_within(self, block_count: Int, wanted: (Int, Int)) -> Bool {
  wanted.0 < block_count * slots_per_block
    and any entry in @entries { (entry.home, entry.remainder) == wanted }
}

pub spec fn Arrangement.with_entry(self, home: Int, remainder: Int) -> Arrangement {
  slot = max(home, @end_of(@entries.size))
  Arrangement { entries: @entries + [Entry { home, remainder, slot }] }
}

// The slot just past the first `count` entries.
pub spec fn Arrangement.end_of(self, count: Int) -> Int {
  if 0 < count <= @entries.size { @entries[count - 1].slot + 1 } else { 0 }
}

pub spec fn Arrangement.is_home(self, slot: Int) -> Bool {
  any entry in @entries { entry.home == slot }
}

pub spec fn Arrangement.is_run_end(self, slot: Int) -> Bool {
  any at, entry in @entries {
    entry.slot == slot and (at + 1 == @entries.size or @entries[at + 1].home != entry.home)
  }
}

// Whether the runs whose homes are before `first` take up just the slots from there to `end`.
pub spec fn Arrangement.spills(self, first: Int, end: Int) -> Bool {
  end >= first
    and (every entry in @entries { entry.home >= first or entry.slot < end })
    and (end == first or any entry in @entries { entry.home < first and entry.slot + 1 == end })
}

pub spec fn Arrangement.has_homes(self, index: Int, occupied: SlotSet) -> Bool {
  every slot: Slot {
    occupied.has(slot) == @is_home(index * slots_per_block + slot)
  }
}

pub spec fn Arrangement.has_run_ends(self, index: Int, run_ends: SlotSet) -> Bool {
  every slot: Slot {
    run_ends.has(slot) == @is_run_end(index * slots_per_block + slot)
  }
}

pub spec fn Arrangement.has_block(self, index: Int, block: Block) -> Bool {
  @has_homes(index, block.occupied)
    and @has_run_ends(index, block.run_ends)
    and @has_spill(index, block.spill)
    and every entry in @entries {
      if entry.slot >= 0 and entry.slot / slots_per_block == index {
        block.remainder(entry.slot % slots_per_block) == entry.remainder
      }
    }
}

// This leaves out the spill, which isn't known until the blocks before are full.
pub spec fn Arrangement.has_draft(self, index: Int, draft: Draft) -> Bool {
  @has_homes(index, draft.occupied)
    and @has_run_ends(index, draft.run_ends)
    and every entry in @entries {
      if entry.slot >= 0 and entry.slot / slots_per_block == index {
        Int(draft.remainders[entry.slot % slots_per_block]) == entry.remainder
      }
    }
}

pub spec fn Arrangement.has_spill(self, index: Int, spill: Int) -> Bool {
  @spills(index * slots_per_block, index * slots_per_block + spill)
}

pub spec fn Arrangement.homes_below(self, end: Int) -> Int {
  if end <= 0 { 0 } else { @homes_below(end - 1) + Int(@is_home(end - 1)) }
}

pub spec fn Arrangement.run_ends_below(self, end: Int) -> Int {
  if end <= 0 { 0 } else { @run_ends_below(end - 1) + Int(@is_run_end(end - 1)) }
}

// Whether a walk from `start` gets to the entry before it meets the end of a run.
pub spec fn Arrangement.leads_to(self, start: Int, entry: Entry) -> Bool {
  0 <= start <= entry.slot and every slot in start..entry.slot { not @is_run_end(slot) }
}
