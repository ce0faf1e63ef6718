// The changes that make a sealed filter: sealing, merging and resizing.
part of store

// Seals the log, and merges each season into as few filters as the limit allows.
pub fn Store.compact(edit self) {
  @refuse_if_replaced()
  @seal_log()
  @merge_all(:similar)  // These come first, as after any other seal.
  @merge_all(:any_sizes)
}

// Rewrites each sealed filter at a new load, which later filters get too. They're committed one at
// a time, so that the disk needs room for only one copy.
pub fn Store.resize(edit self, load: Load) {
  @commit(Manifest { ..@manifest, settings: Settings { ..@manifest.settings, load } })
  for index in 0..@manifest.filters.size { @resize_filter(index) }
}

// Seals what the log holds, if there is one, and merges nothing.
fn Store.seal_log(edit self) {
  // What's sealed is just what the log held, in the log's own season.
  claim before Store.seal(store, filter, season) {
    store.manifest.log?.season == season and store.has_replayed(filter)
  }

  if @manifest.log is some(log) { @seal(@replay_log(), log.season) }
}

// Seals `filter`, and makes the merges that this sets off in its season.
fn Store.seal_and_merge(edit self, filter: OpenFilter, season: Season) {
  proved require @manifest.can_log(season)
  claim if succeeds {
    @manifest.log is none
      and any Store.seal(_, sealed, of) returned _ { identical(sealed, filter) and of == season }
  }

  claim @manifest.can_log(season)

  @seal(filter, season)
  @merge_all(:similar, season)
}

// The sealed filter takes the log's place, so `filter` has to hold all that the log does.
fn Store.seal(edit self, filter: OpenFilter, season: Season) {
  proved require @manifest.can_log(season)
  claim @manifest.can_log(season)

  // Every filter stays listed, beside the one that was built from `filter`.
  claim if succeeds { Store.commit returned _ and @manifest.log is none }
  claim before Store.commit(store, committed) {
    committed.filters.last() is some(made)
      and store.manifest.replaces([], made, committed)
      and made.season == season
      and any building.seal(source, width, _, into, name) returned header {
        identical(source, filter)
          and width == store.manifest.width_to_seal(filter.count)
          and store.is_at(made, into, name, header)
      }
  }

  var next = copy @manifest
  id = next.take_id()
  width = next.width_to_seal(filter.count)
  header = building.seal(filter, width, next.settings.load, @folder, filter_name(id))
  next.filters.push(FilterFile { id, season, header })
  next.log = none
  @commit(next)
}

fn Store.merge_all(edit self, sizes: Sizes, season: Season? = none) {
  claim @manifest.log == old @manifest.log

  while merge_plan.next(@manifest, sizes, season) is some(merge) { @merge(merge) }
}

// Merges a season that the command doesn't need, so the store can still be used if a merge fails.
fn Store.merge_if_possible(edit self, season: Season) {
  claim @manifest.log == old @manifest.log

  @merge_all(:similar, season) catch failure {
    // If the merge got as far as replacing the manifest, it's the sync of that which failed.
    if load_manifest(@folder) != @manifest { fail failure }
    @make_ready()
  }
}

fn Store.merge(edit self, merge: Merge) {
  proved require merge_plan.is_allowed(@manifest, merge)
  claim @manifest.log == old @manifest.log

  // No pair changes its season, and what's committed is within the limit.
  claim before Store.commit(_, committed) {
    committed.filters.last() is some(merged)
      and merged.season == merge.smaller.season
      and merged.season == merge.larger.season
      and committed.rate() <= (old self).manifest.limit()
  }

  // Just the two filters that were read make way, for the one that was built from them.
  claim before Store.commit(store, committed) {
    committed.filters.last() is some(made)
      and store.manifest.replaces([merge.smaller, merge.larger], made, committed)
      and committed.log == store.manifest.log
      and any building.merge(first, second, _, into, name) returned header {
        store.is_opened(merge.smaller, first)
          and store.is_opened(merge.larger, second)
          and store.is_at(made, into, name, header)
      }
  }

  Merge { smaller, larger } = merge
  var next = copy @manifest
  id = next.take_id()
  header = building.merge(
    @open_sealed(smaller),
    @open_sealed(larger),
    next.settings.load,
    @folder,
    filter_name(id),
  )
  next.remove(smaller)
  next.remove(larger)
  made = FilterFile { id, season: larger.season, header }
  next.filters.push(made)
  proof merge_plan.stays_within_limit(@manifest, merge, made, next)
  @commit(next)
}

fn Store.resize_filter(edit self, index: Size) {
  require index < @manifest.filters.size

  // Just the filter that was read makes way, for the one that was built from it, in its season.
  spec used = (old self).manifest.filters[index]
  claim before Store.commit(store, committed) {
    committed.filters.get(index) is some(made)
      and store.manifest.replaces([used], made, committed)
      and committed.log == store.manifest.log
      and made.season == used.season
      and any building.resize(source, _, into, name) returned header {
        store.is_opened(used, source) and store.is_at(made, into, name, header)
      }
  }

  var next = copy @manifest
  id = next.take_id()
  file = @manifest.filters[index]
  header = building.resize(@open_sealed(file), next.settings.load, @folder, filter_name(id))
  next.filters[index] = FilterFile { ..file, id, header }
  @commit(next)
}

spec fn Store.is_opened(self, file: FilterFile, filter: SealedFilter) -> Bool {
  filter.is_file(@folder, file.name(), file.header)
}

spec fn Store.is_at(self, file: FilterFile, folder: io.Folder, name: Str, header: Header) -> Bool {
  identical(folder, @folder) and file.name() == name and file.header == header
}

fn Store.open_sealed(self, file: FilterFile) -> SealedFilter {
  sealed_filter.open(@folder, file.name(), file.header)
}
