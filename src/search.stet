// Finds the split with the smallest gap, by branch and bound. It asks whether any split is within a
// limit, and moves the limit until the answer is yes for one gap and no for a cent less.
import ./debt { Terms }
import ./guess
import ./region { Region, Tactic }
import ./rules

// A step narrows one year of one region.
const first_allowance = 20_000

pub data Answer {
  split: List<Int>,
  floor: Int,  // No split has a gap below this.
}

pub spec fn Answer.is_sound(self, terms: Terms) -> Bool {
  rules.is_split(terms, @split) and rules.no_gap_below(terms, @floor)
}

// This is only false if the search ran out of steps.
pub fn Answer.is_confirmed(self, terms: Terms) -> Bool { terms.gap(@split) <= @floor }

// Nearly every issue is settled in the first round. A question that's slow for one tactic is often
// quick for another, so later rounds take turns with them, and allow each question more steps.
pub fn level(terms: Terms, max_steps: Int) -> Answer {
  claim rules.is_split(terms, result.split)
  claim every other: List<Int> {
    if rules.is_split(terms, other) { rules.gap(terms, other) >= result.floor }
  }

  // No other split leaves a smaller gap.
  claim if result.is_confirmed(terms) {
    every other: List<Int> {
      if rules.is_split(terms, other) { rules.gap(terms, other) >= rules.gap(terms, result.split) }
    }
  }

  // Some principal comes due each year, unless that would widen the gap.
  claim if result.is_confirmed(terms) and not rules.matures_every_year(result.split) {
    rules.needs_empty_year(terms, rules.gap(terms, result.split))
  }

  var answer = Answer { split: guess.split(terms), floor: 0 }
  var steps_left = max_steps, allowance = first_allowance, round = 0
  while steps_left > 0 and not answer.is_confirmed(terms) {
    answer.improve(terms, Tactic.all[round % Tactic.all.size], allowance, edit steps_left)
    allowance += allowance / 2
    round += 1
  }

  answer
}

// Bisects between the floor and the best gap. Every second limit is a cent under the best gap
// instead, since that gap is often the smallest, and then one question settles it.
fn Answer.improve(edit self, terms: Terms, tactic: Tactic, allowance: Int, edit steps_left: Int) {
  proved require @is_sound(terms)
  claim @is_sound(terms)

  var low = @floor, is_final_check = false
  while steps_left > 0 and low < terms.gap(@split) {
    gap = terms.gap(@split)
    limit = if is_final_check { gap - 1 } else { low + (gap - low) / 2 }
    is_final_check = not is_final_check

    granted = min(allowance, steps_left)
    var unused = granted
    match find(terms, limit, Region.whole(terms), tactic, edit unused) {
      :found(split) => @split = split
      :impossible => {
        @floor = limit + 1
        low = limit + 1
      }
      :undecided => low = limit + 1
    }

    steps_left -= granted - unused
  }
}

type Outcome = found(List<Int>) | impossible | undecided

// Looks in the region for a split whose gap is within the limit.
fn find(terms: Terms, limit: Int, take region: Region, tactic: Tactic, edit steps: Int) -> Outcome {
  claim if result is :found(split) {
    rules.is_split(terms, split) and rules.gap(terms, split) <= limit
  }

  claim if result is :impossible {
    every split: List<Int> { not (old region).has(terms, limit, split) }
  }

  loop {
    invariant every split: List<Int> {
      if (old region).has(terms, limit, split) { region.has(terms, limit, split) }
    }

    if steps <= 0 { return :undecided }
    steps -= terms.years()
    width = region.width()
    if not region.narrow(terms, limit) { return :impossible }
    if region.width() >= width - width / 16 { break }  // Halving will now get there sooner.
  }

  if region.width() == 0 {
    split = region.only_split()
    return if terms.is_split(split) and terms.gap(split) <= limit {
      :found(split)
    } else {
      :impossible
    }
  }

  (first, second) = region.halves(terms, tactic)
  outcome = find(terms, limit, first, tactic, edit steps)
  if outcome is :impossible { find(terms, limit, second, tactic, edit steps) } else { outcome }
}
