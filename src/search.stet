// Finds the split with the smallest gap, by branch and bound. It asks whether any split is within a
// limit, and moves the limit until the answer is yes for one gap and no for a cent less. If that
// leaves a year without a maturity, it then asks for a split that ties and has bonds in every year.
import ./debt { Terms }
import ./guess
import ./plan { Plan }
import ./region { Region }
import ./rules
import ./sweep

// A step narrows one year of one region, or tries one maturity in a sweep.
const first_allowance = 20_000

pub data Answer {
  split: List<Int>,
  floor: Int,           // No split has a gap below this.
  full_floor: Int = 0,  // No split that has bonds in every year has a gap below this.
}

pub spec fn Answer.is_sound(self, terms: Terms) -> Bool {
  rules.is_split(terms, @split)
    and rules.no_gap_below(terms, @floor)
    and rules.needs_empty_year(terms, @full_floor - 1)
}

pub fn Answer.has_smallest_gap(self, terms: Terms) -> Bool { terms.gap(@split) <= @floor }

// This is only false if the search ran out of steps.
pub fn Answer.is_confirmed(self, terms: Terms) -> Bool {
  @has_smallest_gap(terms) and (@split.all(bonds => bonds >= 1) or terms.gap(@split) < @full_floor)
}

// Nearly every issue is settled in the first round. Each later round has its own plan, and allows
// each question more steps.
pub fn level(terms: Terms, max_steps: Int) -> Answer {
  claim result.is_sound(terms)
  claim rules.is_split(terms, result.split)
  claim every other: List<Int> {
    if rules.is_split(terms, other) { rules.gap(terms, other) >= result.floor }
  }

  // No other split leaves a smaller gap.
  claim if result.is_confirmed(terms) {
    every other: List<Int> {
      if rules.is_split(terms, other) { rules.gap(terms, other) >= rules.gap(terms, result.split) }
    }
  }

  // Some principal comes due each year, unless that would widen the gap.
  claim if result.is_confirmed(terms) and not rules.matures_every_year(result.split) {
    rules.needs_empty_year(terms, rules.gap(terms, result.split))
  }

  var answer = Answer { split: guess.split(terms), floor: 0 }
  var steps_left = max_steps, allowance = first_allowance, round = 0
  while steps_left > 0 and not answer.is_confirmed(terms) {
    plan = Plan.for_round(terms, round)
    answer.improve(terms, plan, allowance, edit steps_left)
    if answer.has_smallest_gap(terms) and not answer.is_confirmed(terms) {
      answer.fill_empty_years(terms, plan, allowance, edit steps_left)
    }

    allowance += allowance / 2
    round += 1
  }

  answer
}

// Bisects between the floor and the best gap. Every second limit is a cent under the best gap
// instead, since that gap is often the smallest, and then one question settles it.
fn Answer.improve(edit self, terms: Terms, plan: Plan, allowance: Int, edit steps_left: Int) {
  proved require @is_sound(terms)
  claim @is_sound(terms)

  var low = @floor, is_final_check = false
  while steps_left > 0 and low < terms.gap(@split) {
    gap = terms.gap(@split)
    limit = if is_final_check { gap - 1 } else { low + (gap - low) / 2 }
    is_final_check = not is_final_check

    match ask(terms, limit, Region.whole(terms), plan, allowance, edit steps_left) {
      :found(split) => @split = split
      :impossible => {
        @floor = limit + 1
        low = limit + 1
      }
      :undecided => low = limit + 1
    }
  }
}

// Looks for a split that's as even as this one, and has bonds in every year.
fn Answer.fill_empty_years(
  edit self,
  terms: Terms,
  plan: Plan,
  allowance: Int,
  edit steps_left: Int,
) {
  proved require @is_sound(terms)
  claim @is_sound(terms)

  gap = terms.gap(@split)
  match ask(terms, gap, Region.whole(terms, fewest_due: 1), plan, allowance, edit steps_left) {
    :found(split) => @split = split
    :impossible => @full_floor = gap + 1
    :undecided => {}
  }
}

type Outcome = found(List<Int>) | impossible | undecided

// Asks one question. It's granted its allowance of the steps that are left, and charged for those
// that it uses.
fn ask(
  terms: Terms,
  limit: Int,
  take region: Region,
  plan: Plan,
  allowance: Int,
  edit steps_left: Int,
) -> Outcome {
  granted = min(allowance, steps_left)
  var unused = granted
  outcome = find(terms, limit, region, plan, edit unused)
  steps_left -= granted - unused
  outcome
}

// Looks in the region for a split whose gap is within the limit.
fn find(terms: Terms, limit: Int, take region: Region, plan: Plan, edit steps: Int) -> Outcome {
  claim if result is :found(split) {
    rules.is_split(terms, split) and rules.gap(terms, split) <= limit
  }

  claim if result is :impossible {
    every split: List<Int> { not (old region).has(terms, limit, split) }
  }

  loop {
    invariant every split: List<Int> {
      if (old region).has(terms, limit, split) { region.has(terms, limit, split) }
    }

    if steps <= 0 { return :undecided }
    steps -= terms.years()
    width = region.width()
    if not region.narrow(terms, limit, plan) { return :impossible }
    if region.width() >= width - width / 16 { break }  // Halving will now get there sooner.
  }

  if region.width() == 0 {
    split = region.only_split()
    is_inside = terms.is_split(split) and split.all(bonds => bonds >= region.fewest_due)
    return if is_inside and terms.gap(split) <= limit { :found(split) } else { :impossible }
  }

  if plan.sweeps and sweep.rules_out(region, terms, limit, edit steps) { return :impossible }

  (first, second) = region.halves(terms, plan.tactic)
  outcome = find(terms, limit, first, plan, edit steps)
  if outcome is :impossible { find(terms, limit, second, plan, edit steps) } else { outcome }
}
