// Reads the store's log back, and adds to it.
part of store

// Whether `filter` is what the listed log was found to hold.
spec fn Store.has_replayed(self, filter: OpenFilter) -> Bool {
  if @manifest.log is some(log) {
    any hash_log.replay(from, name, extent) returned replayed {
      identical(from, @folder)
        and name == log.name()
        and extent == log.extent
        and identical(replayed.filter, filter)
    }
  } else {
    filter.is_empty()
  }
}

fn Store.replay_log(self, take known: Replayed = Replayed {}) -> OpenFilter {
  log = @manifest.log else return OpenFilter.new()
  hash_log.replay(@folder, log.name(), log.extent, known).filter
}

// It commits even if no hash is new, as the last command may have died before its commit was
// durable.
fn Store.append(edit self, hashes: [Hash], season: Season) {
  proved require @manifest.can_log(season)
  claim @manifest.can_log(season)

  // The hashes go on the end of their season's log, and the manifest then counts them.
  claim if succeeds { Store.commit returned _ }
  claim before Store.commit(store, committed) {
    committed.filters == store.manifest.filters
      and if hashes.is_empty() {
        committed.log == store.manifest.log
      } else {
        committed.log is some(log)
          and log.season == season
          and any hash_log.append(into, name, from, added) returned to {
            identical(into, store.folder)
              and name == log.name()
              and from == (store.manifest.log?.extent else Extent {})
              and added == hashes
              and to == log.extent
          }
      }
  }

  var next = copy @manifest
  if not hashes.is_empty() {
    var log = @manifest.log else LogFile { id: next.take_id(), season }
    log.extent = hash_log.append(@folder, log.name(), log.extent, hashes)
    next.log = log
  }

  @commit(next)
}
