// The rules that users rely on, stated about the calls that they make. This file is only here for
// its proofs, and the package's users can't import it.
import ./distribution { Distribution }
import ./sketch { Entry, Sketch, end_of_radius, total_weight }
import ./walks

// This is about any sketch at all, so it covers one that `only` returned. Rounding is included.
pub proof fn a_count_never_falls(sketch: Sketch, near: Int, far: Int) {
  require near <= far

  claim sketch.count_within(near).value() <= sketch.count_within(far).value()

  entries = sketch.entries
  more_entries_weigh_more(entries, end_of_radius(entries, near), end_of_radius(entries, far))
}

pub proof fn a_count_of_pairs_never_falls(distribution: Distribution, near: Int, far: Int) {
  require near <= far

  claim distribution.count_within(near).value() <= distribution.count_within(far).value()
}

proof fn more_entries_weigh_more(entries: [Entry], fewer: Int, more: Int) {
  require 0 <= fewer <= more <= entries.size

  claim total_weight(entries[..fewer]) <= total_weight(entries[..more])
}
