// What's said about pairs that have just been recorded. Each returns whether it warned.
import io
import ./days
import ./manifests { Manifest }
import ./seasons { Season }

pub fn warn_if_expired(manifest: Manifest, season: Season) -> Bool {
  if not manifest.is_expired(season, days.by_clock()) { return false }
  name = seasons.name(season)
  io.print_error("seen: warning: {name} has already expired, so these pairs won't be hidden")
  true
}

pub fn warn_if_outgrown(manifest: Manifest) -> Bool {
  if manifest.rate() <= manifest.limit() { return false }
  io.print_error("seen: warning: the store has outgrown its limit on wrongly hidden profiles")
  true
}
