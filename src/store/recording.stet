// Takes new hashes into a store. Each goes into the open filter, and from there into a sealed
// filter when that fills up, or else into the log when the recording is finished.
part of store

// The first `count` hashes of a recording are safely on the disk, in this season.
pub data Receipt { count: Size, season: Season }

pub type Recording {
  pub readonly store: Store,
  pub readonly season: Season,
  pub readonly filter: OpenFilter,
  logged: ProofOnly<OpenFilter>,  // what the store's log holds
  unlogged: List<Hash>,
  pub readonly count: Size = 0,           // how many hashes it has been given, with any repeats
  pub readonly receipt: Receipt? = none,  // for its latest commit, even if it then failed
}
  // The open filter has all that the log does, and nothing else that isn't waiting to be logged.
  claim every hash: Hash {
    @filter.holds(hash) == (@logged.holds(hash) or @unlogged.has(hash))
  }
  claim @store.manifest.can_log(@season)

// Of the log, it reads just what `known` lacks.
pub fn Store.start_recording(
  take self,
  season: Season,
  take known: Replayed = Replayed {},
) -> Recording {
  claim if succeeds { result.store.manifest.key == old @manifest.key }
  claim if succeeds { result.count == 0 and result.receipt is none }
  claim if succeeds {
    result.season == season and result.store.has_replayed(result.logged)
  }

  if @manifest.log is some(LogFile { season: other, .. }) and other != season {
    @seal_log()
    @merge_if_possible(other)
  }

  filter = @replay_log(known)
  Recording { store: self, season, logged: proof_only(filter), filter, unlogged: [] }
}

// If this fails, some hashes may have been recorded, and it does no harm to record those again.
pub fn Recording.add(edit self, hash: Hash) {
  claim @season == old @season and @store.manifest.key == old @store.manifest.key
  claim @count == old @count + 1

  // A new receipt counts every hash so far, and only a seal gives one.
  claim @receipt == old @receipt
    or (@receipt == Receipt { count: @count, season: @season } and Store.seal called)

  // The hash joins the open filter, or is sealed with all that the filter and the log held.
  claim before Store.seal_and_merge(_, sealed, season) {
    season == old @season and sealed.is_extension_of(old @filter, hash)
  }

  claim if succeeds and Store.seal_and_merge returned _ {
    @store.manifest.log is none and @logged.is_empty()
  }

  claim if succeeds and not Store.seal_and_merge returned _ {
    @filter.is_extension_of(old @filter, hash)
      and identical(@logged, old @logged)
      and @store.manifest == old @store.manifest
  }

  // It needs no filter of another season, and it doesn't go past a merge that fails in its own.
  claim before Store.merge(_, merge) {
    merge.smaller.season == old @season and merge.larger.season == old @season
  }

  claim if succeeds { Store.merge never failed }

  @count += 1
  if @filter.add(hash) { @unlogged.push(hash) }
  seal_at = @store.manifest.settings.seal_at
  if @filter.count < seal_at { return }

  @store.refuse_if_replaced()
  earlier = @store.manifest
  @store.seal_and_merge(@filter, @season) catch failure {
    @note_commit_since(earlier)
    fail failure
  }

  @note_commit()
  @filter = OpenFilter.new(seal_at)
  @logged = proof_only(@filter)
  @unlogged.clear()
}

// Every hash that was added is durable when this returns.
pub fn Recording.finish(edit self) {
  claim @store.manifest.key == old @store.manifest.key
  claim @receipt == Receipt { count: @count, season: @season }
    or (fails and @receipt == old @receipt)

  // Whatever the open filter has is in the log by now, in the recording's season.
  claim if succeeds {
    any Store.append(_, appended, season) returned _ {
      season == old @season and every hash: Hash {
        (old @filter).holds(hash) == ((old @logged).holds(hash) or appended.has(hash))
      }
    }
  }

  @store.refuse_if_replaced()
  earlier = @store.manifest
  @store.append(@unlogged, @season) catch failure {
    @note_commit_since(earlier)
    fail failure
  }

  @note_commit()
  @logged = proof_only(@filter)
  @unlogged.clear()
}

// Each commit has every hash that has been given so far.
fn Recording.note_commit(edit self) { @receipt = Receipt { count: @count, season: @season } }

// A change can fail after its commit has taken effect, as it clears away files or merges.
fn Recording.note_commit_since(edit self, earlier: Manifest) {
  if @store.manifest != earlier { @note_commit() }
}

// Ends a finished recording's turn, and leaves what the next one can go on from.
pub fn Recording.into_log(take self) -> Replayed {
  require @unlogged.is_empty()

  log = @store.manifest.log else return Replayed {}
  stat = @store.folder.stat(log.name())
  Replayed { name: log.name(), extent: log.extent, filter: take @filter, stat }
}
