// Finds the split with the smallest gap, by branch and bound. It asks whether any split is within a
// limit, and moves the limit until the answer is yes for one gap and no for a cent less.
import ./debt { Terms }
import ./guess
import ./region { Region }

pub fn level(terms: Terms) -> List<Int> {
  var best = guess.split(terms), floor = 0, is_final_check = false
  while floor < terms.gap(best) {
    limit = next_limit(floor, terms.gap(best), is_final_check)
    match find(terms, limit, Region.whole(terms)) {
      some(split) => best = split
      none => floor = limit + 1
    }

    is_final_check = not is_final_check
  }

  best
}

// Every second limit is a cent under the best gap so far, since that gap is often the smallest and
// then one search settles it. The others bisect.
fn next_limit(low: Int, best_gap: Int, is_final_check: Bool) -> Int {
  if is_final_check { best_gap - 1 } else { low + (best_gap - low) / 2 }
}

// Returns a split whose gap is within the limit, or none if the region has no such split.
fn find(terms: Terms, limit: Int, take region: Region) -> List<Int>? {
  loop {
    width = region.width()
    if not region.narrow(terms, limit) { return none }
    if region.width() >= width - width / 16 { break }  // Halving will now get there sooner.
  }

  if region.width() == 0 {
    split = region.only_split()
    return if terms.gap(split) <= limit { split } else { none }
  }

  (first, second) = region.halves(terms)
  find(terms, limit, first) else find(terms, limit, second)
}
