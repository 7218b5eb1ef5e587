// Plays the start of a busy desk's feed, in each of its variations. The benchmark panics if a
// ladder ends up unlike the top of a plain sort. The summaries cover every change that was
// reported, in order, and were recorded before the package was tuned.

import ../bench/busy_desk { Variation, play }

table recorded(variation: Variation) -> Str {
  :usual or :new_lists => "467414 changes, 5816 messages not applied, digest 3475339332894533814"
  :scattered_ids       => "467811 changes, 5841 messages not applied, digest -1240498670816687547"
  :wide_ticks          => "467414 changes, 5816 messages not applied, digest -7847102291636920531"
  :drifting            => "390327 changes, 5816 messages not applied, digest 997620704670659785"
}

fn main() {
  for variation in Variation.all {
    summary = play(variation, 1_000_000)
    if summary != recorded(variation) { panic("{variation.name} gave {summary}") }
  }
}
