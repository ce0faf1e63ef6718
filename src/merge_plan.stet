// Decides which filters to merge.
//
// Merging filters of one width leaves the store's rate as it was. Merging a wider one with a
// narrower one shortens its fingerprints, and each bit that they lose doubles what they hide.
import ./manifests { FilterFile, Manifest }
import ./rates { Rate }
import ./seasons { Season }

// A merge doesn't cut fingerprints much shorter than a new filter's. Otherwise many small merges,
// each of them affordable, would leave none of the limit for the pairs that are still to come.
const max_bits_below_new = 2

// Merging only filters of a similar size rewrites each fingerprint about once for each time that
// its season doubles.
pub type Sizes = similar | any_sizes

pub data Merge { smaller: FilterFile, larger: FilterFile }

// Returns the next merge to make, taking small filters first. With no `season`, it may be in any.
pub fn next(manifest: Manifest, sizes: Sizes, season: Season? = none) -> Merge? {
  claim if result is some(merge) { is_allowed(manifest, merge) }
  claim if result is some(merge) and season is some(only) {
    merge.smaller.season == only and merge.larger.season == only
  }

  // The store isn't added up again for each merge that's weighed.
  claim Manifest.rate.calls.size <= 1

  (rate, limit) = (manifest.rate(), manifest.limit())
  if rate > limit { return none }

  shortest = manifest.width_to_seal(0) - max_bits_below_new
  by_size = manifest.filters.sorted_by(filter => filter.count())
  for position, larger in by_size {
    if season is some(only) and larger.season != only { continue }
    for smaller in by_size[..position] {
      if sizes is :similar and larger.count() * 2 > smaller.count() * 3 { continue }
      is_shortening = smaller.width() != larger.width()
      if is_shortening and min(smaller.width(), larger.width()) < shortest { continue }
      merge = Merge { smaller, larger }
      if merge.fits(rate, limit) { return merge }
    }
  }

  none
}

pub fn is_allowed(manifest: Manifest, merge: Merge) -> Bool {
  merge.fits(manifest.rate(), manifest.limit())
}

// This supposes that the two filters share no fingerprint. If they do, the rate comes out lower.
fn Merge.fits(self, rate: Rate, limit: Rate) -> Bool {
  if @smaller.season != @larger.season { return false }
  merged =
    rates.of_filter(@smaller.count() + @larger.count(), min(@smaller.width(), @larger.width()))
  rates.can_afford(rate, rate + merged - @smaller.rate() - @larger.rate(), limit)
}

// The store that a merge really leaves has no higher a rate than the plan allowed for.
pub proof fn stays_within_limit(
  manifest: Manifest,
  merge: Merge,
  made: FilterFile,
  after: Manifest,
) {
  require is_allowed(manifest, merge)
  require manifest.replaces([merge.smaller, merge.larger], made, after), after.log == manifest.log
  require made.width() == min(merge.smaller.width(), merge.larger.width())
  require made.count() <= merge.smaller.count() + merge.larger.count()
  claim after.rate() <= manifest.limit()

  prove made.rate() <= rates.of_filter(merge.smaller.count() + merge.larger.count(), made.width())
}
