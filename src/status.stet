// Describes a store for its operator.
import time { Date }
import ./manifests { FilterFile, Manifest }
import ./rates
import ./seasons { Season }

pub fn describe(manifest: Manifest, today: Date) -> Text {
  var lines = List<Text>()
  for season in manifest.seasons() {
    mark = if manifest.is_expired(season, today) { " (expired)" } else { "" }
    lines.push("{seasons.name(season)}{mark}")
    for filter in manifest.filters {
      if filter.season == season { lines.push("  {describe_filter(filter)}") }
    }

    if manifest.log is some(log) and log.season == season {
      lines.push("  {log.name()}: {log.extent.count.with_noun("pair")}, not yet sealed")
    }
  }

  lines.push(
    "wrongly hidden: {rates.describe(manifest.rate())} (the limit is 1 in {manifest.settings.one_in.with_commas()})"
  )
  lines.join("\n")
}

fn describe_filter(filter: FilterFile) -> Text {
  contents = "{filter.count().with_noun("fingerprint")} of {filter.width()} bits"
  "{filter.name()}: {contents}, in {filter.header.file_size().with_noun("byte")}"
}
