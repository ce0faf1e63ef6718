// The manifest is the one file that says what a store holds. A change takes effect when the
// manifest is replaced, and a file that it doesn't list counts for nothing.
import bytes { Bytes }
import crc
import time { Date }
import ./filter_writer { Header }
import ./fingerprints { Width, hash_bits }
import ./hash_log { Extent }
import ./layouts { Load }
import ./pairs { HashKey }
import ./rates { OneIn, Rate }
import ./seasons { Kept, Season }

pub type PairCount = Int where 1 <= it <= 1 << 56  // The largest Size.

pub data Settings {
  one_in: OneIn,
  expected_pairs: PairCount,
  seasons: Kept,
  seal_at: PairCount,
  load: Load,
}

pub data LogFile { id: Size, season: Season, extent: Extent = Extent {} }
pub data FilterFile { id: Size, season: Season, header: Header }

// An id that has been listed is never used again, so a name always means the same file.
pub data Manifest {
  settings: Settings,
  key: HashKey,
  next_id: Size = 1,
  log: LogFile? = none,
  filters: List<FilterFile> = [],
  last_deleted: Season? = none,  // the latest season that has had pairs deleted
}

Manifest is Bytes { is_saved = true }

fn log_name(id: Size) -> Text { "{id}.log" }

pub fn LogFile.name(self) -> Text { log_name(@id) }

pub fn filter_name(id: Size) -> Text { "{id}.filter" }

pub fn FilterFile.name(self) -> Text { filter_name(@id) }
pub fn FilterFile.count(self) -> Size { @header.tally.count }
pub fn FilterFile.width(self) -> Width { @header.layout.width }
pub fn FilterFile.rate(self) -> Rate { rates.of_filter(@count(), @width()) }

pub fn Manifest.take_id(edit self) -> Size { replace(edit @next_id, @next_id + 1) }

// What the next file may be called.
pub fn Manifest.next_names(self) -> List<Text> { [log_name(@next_id), filter_name(@next_id)] }

pub fn Manifest.remove(edit self, filter: FilterFile) {
  claim is_permutation(@filters + [filter], old @filters)

  @filters.remove(@filters.find(filter) else panic("only a listed filter is replaced"))
}

// The log belongs to one season at a time.
pub fn Manifest.can_log(self, season: Season) -> Bool { @log is none or @log?.season == season }

// Whether `next` may replace this manifest without any harm to a pair, whatever the change was.
// Pairs hash and expire as before, no id is given out again, and no file just drops out.
pub spec fn Manifest.may_become(self, next: Manifest) -> Bool {
  next.key == @key
    and next.settings == Settings { ..@settings, load: next.settings.load }
    and next.next_id >= @next_id
    and (if @last_deleted is some(season) { next.has_deleted(season) })
    and (every file in @filters {
      next.filters.has(file) or @is_accounted_for(file.season, next)
    })
    and (every file in next.filters { @filters.has(file) or @next_id <= file.id < next.next_id })
    and match (@log, next.log) {
      (none, none) => true
      (none, some(started)) => @next_id <= started.id < next.next_id
      (some(log), none) => @is_accounted_for(log.season, next)
      (some(log), some(longer)) => longer.id == log.id
        and longer.season == log.season
        and longer.extent.count >= log.extent.count
    }
}

// Whether commits could have led here from `earlier`. They couldn't if this is another store's
// manifest, or that of an older copy.
pub fn Manifest.can_follow(self, earlier: Manifest) -> Bool {
  if @log is some(log) and log.id < earlier.next_id {
    begun = earlier.log else return false
    if begun.id != log.id or begun.extent.count > log.extent.count { return false }
  }

  if earlier.last_deleted is some(season) and not @has_deleted(season) { return false }
  @key == earlier.key and @next_id >= earlier.next_id
}

// However many commits there have been, a store isn't taken for another.
pub proof fn commits_keep_following(earlier: Manifest, now: Manifest, next: Manifest) {
  claim earlier.can_follow(earlier)
  claim if now.can_follow(earlier) and now.may_become(next) { next.can_follow(earlier) }
}

// A file may go only if its season gets a new filter, or is noted as deleted.
spec fn Manifest.is_accounted_for(self, season: Season, next: Manifest) -> Bool {
  next.has_deleted(season)
    or any file in next.filters { file.id >= @next_id and file.season == season }
}

fn Manifest.has_deleted(self, season: Season) -> Bool {
  @last_deleted is some(latest) and season <= latest
}

// Whether `next` has `made`, with a new id, in place of the filters `used`, and every other as it
// was.
pub spec fn Manifest.replaces(self, used: [FilterFile], made: FilterFile, next: Manifest) -> Bool {
  made.id == @next_id and is_permutation(next.filters + used, @filters + [made])
}

// The seasons that have any pairs, oldest first.
pub fn Manifest.seasons(self) -> List<Season> {
  var held = Set.of(@filters.map(filter => filter.season))
  if @log is some(log) { held.add(log.season) }
  held.keys().sorted()
}

pub fn Manifest.is_expired(self, season: Season, today: Date) -> Bool {
  // It's by the number of seasons that this store was made to keep.
  claim result == (seasons.of(today) >= season + @settings.seasons)

  seasons.is_expired(season, today, @settings.seasons)
}

// Whether the store still has every pair that should be hidden on this day.
pub fn Manifest.is_complete(self, today: Date) -> Bool {
  deleted = @last_deleted else return true
  @is_expired(deleted, today)
}

pub fn Manifest.without_expired(self, today: Date) -> Manifest {
  // Just what has expired goes, and the store can still answer for today.
  claim keeps_unexpired(self, result, today) and @may_become(result)
  claim every filter in result.filters { not @is_expired(filter.season, today) }
  claim if result.log is some(log) { not @is_expired(log.season, today) }
  claim if @is_complete(today) { result.is_complete(today) }

  // Even if the clock was wrong, the store doesn't answer for a day that needs what was deleted.
  claim every day: Date {
    if result.is_complete(day) { @is_complete(day) and keeps_unexpired(self, result, day) }
  }

  var next = Manifest {
    ..self,
    filters: @filters.filter(filter => not @is_expired(filter.season, today)),
  }

  for filter in @filters {
    if @is_expired(filter.season, today) { next.note_deleted(filter.season) }
  }

  if @log is some(log) and @is_expired(log.season, today) {
    next.log = none
    next.note_deleted(log.season)
  }

  next
}

spec fn keeps_unexpired(before: Manifest, after: Manifest, day: Date) -> Bool {
  (if before.log is some(log) and not before.is_expired(log.season, day) { after.log == log })
    and every filter in before.filters {
      before.is_expired(filter.season, day) or after.filters.has(filter)
    }
}

fn Manifest.note_deleted(edit self, season: Season) {
  @last_deleted = max(@last_deleted else season, season)
}

// Whether this names a log or a filter that the store has no use for.
pub fn Manifest.is_leftover(self, name: Str) -> Bool {
  // A file that holds pairs is never cleared away.
  claim every filter in @filters {
    if filter.name() == name { not result }
  }

  claim if @log is some(log) and log.name() == name { not result }

  // Nor is one that the store can't have made. A change takes one id before it commits.
  claim if result {
    any id in 1..=@next_id { name == log_name(id) or name == filter_name(id) }
  }

  id = name.cut('.').0.to_int() else return false
  1 <= id <= @next_id
    and (name == log_name(id) or name == filter_name(id))
    and not (@log is some(log) and log.name() == name)
    and not @filters.any(filter => filter.name() == name)
}

pub fn Manifest.logged_count(self) -> Size { @log?.extent.count else 0 }

pub fn Manifest.sealed_count(self) -> Int { @filters.sum(filter => filter.count()) }

// The estimated rate at which the whole store hides profiles wrongly.
pub fn Manifest.rate(self) -> Rate { @sealed_rate() + rates.of_filter(@logged_count(), hash_bits) }

pub fn Manifest.limit(self) -> Rate { rates.one_in(@settings.one_in) }

// In the owner's terms, the filters and the log then hide at most one in `one_in` of all hashes.
pub proof fn limit_is_as_asked(manifest: Manifest) {
  spec hidden = manifest.filters.sum(
    file => rates.of_filter(file.header.tally.count, file.header.layout.width)
  ) + (manifest.log?.extent.count else 0)

  claim (manifest.rate() <= manifest.limit())
    == (hidden * manifest.settings.one_in <= 1 << hash_bits)
}

// Returns the width to seal the open filter at, when it has `count` hashes. That leaves room for
// the expected number of pairs, or for as many again as the store has, if that's more.
pub fn Manifest.width_to_seal(self, count: Size) -> Width {
  // Sealing keeps the store within its limit, unless even whole hashes are too short for that.
  claim result == hash_bits or @sealed_rate() + rates.of_filter(count, result) <= @limit()

  planned = max(@settings.expected_pairs, @sealed_count() + count)
  rates.affordable_width(planned, @sealed_rate(), @limit()) else hash_bits
}

fn Manifest.sealed_rate(self) -> Rate { @filters.sum(filter => filter.rate()) }

pub fn Manifest.encode(self) -> List<u8> {
  claim decode(result) == self

  var saved = bytes.encode(self)
  saved.put_le32(crc.crc32c(0, saved))
  saved
}

pub fn decode(saved: [u8]) -> Manifest? {
  body = try saved.slice(0, saved.size - 4)
  if saved.le32(body.size) != crc.crc32c(0, body) { return none }
  bytes.try_decode<Manifest>(body)
}
