// How even a schedule is, and whether another could be more so. The report and the exit code both
// come from this, so that they can't disagree.
import ./debt { Terms }
import ./rules
import ./schedule { Year, combined_paid }
import ./search { Answer }

pub type Verdict =
  | confirmed
  | unconfirmed(floor: Int)  // No split has a gap below the floor.
  | unsettled_tie            // The gap is the smallest, but a year is empty and may not need to be.

pub data Evenness { highest: Year, lowest: Year, gap: Int, verdict: Verdict }

// Whether it names the highest and the lowest of these years, and the gap between them.
pub spec fn Evenness.describes(self, years: [Year]) -> Bool {
  years.has(@highest)
    and years.has(@lowest)
    and @gap == combined_paid(@highest) - combined_paid(@lowest)
    and every year in years {
      combined_paid(@lowest) <= combined_paid(year) <= combined_paid(@highest)
    }
}

// Whether what the verdict says about this split and all the others is true.
pub spec fn Evenness.is_true_of(self, terms: Terms, split: [Int]) -> Bool {
  match @verdict {
    :confirmed => rules.no_gap_below(terms, @gap)
      and (rules.matures_every_year(split) or rules.needs_empty_year(terms, @gap))
    :unconfirmed(floor) => floor < @gap and rules.no_gap_below(terms, floor)
    :unsettled_tie => rules.no_gap_below(terms, @gap) and not rules.matures_every_year(split)
  }
}

// `years` are just the leveled ones.
pub fn Evenness.new(years: [Year], terms: Terms, answer: Answer) -> Evenness {
  proved require answer.is_sound(terms) and years.size == answer.split.size
  proved require every at, year in years {
    combined_paid(year) == rules.payment(terms, answer.split, at)
  }

  claim result.describes(years)
  claim result.gap == rules.gap(terms, answer.split)
  claim result.is_true_of(terms, answer.split)

  // It's never more doubtful than the search was.
  claim if result.verdict is :unconfirmed(floor) { floor == answer.floor }
  claim if result.verdict is :unsettled_tie { answer.full_floor <= result.gap }

  highest = years.max_by(year => year.combined()) else panic("there's at least one year")
  lowest = years.min_by(year => year.combined()) else panic("there's at least one year")

  // The years that were picked are the ones that set the gap.
  prove combined_paid(highest) == rules.highest(terms, answer.split, years.size)
  prove combined_paid(lowest) == rules.lowest(terms, answer.split, years.size)

  verdict: Verdict = if answer.is_confirmed(terms) {
    :confirmed
  } else if answer.has_smallest_gap(terms) {
    :unsettled_tie
  } else {
    :unconfirmed(answer.floor)
  }

  Evenness { highest, lowest, gap: terms.gap(answer.split), verdict }
}
