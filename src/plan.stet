// Which methods the search uses on an issue, and why.
//
// No method loses a split, so any plan confirms the same gap. But each can change which of two tied
// splits is printed, and how far a search gets before it stops. That's why an issue only gets the
// methods that its kind has been seen to need.
import ./debt { Terms }

// Every plan narrows each year by its neighbors, and halves a region when that stalls.
pub data Plan {
  tactic: Tactic,           // Which range is halved.
  checks_first_year: Bool,  // Whether to use `Region.has_enough_bonds`.
  uses_ceilings: Bool,      // Whether to use `Region.narrow_by_ceilings`.
  sweeps: Bool,             // Whether to try `sweep.rules_out` before halving.
}

// A tactic picks a year, and halves either its bonds or the range of the lowest payment. The weight
// is how much doubt about that year's coupons counts against doubt about the payment. The weights
// were picked only for speed.
pub table Tactic  | year: YearChoice | year_weight_in_tenths: Int {
  balanced        | :most_in_doubt   | 30
  payment_first   | :most_in_doubt   | 3
  years_first     | :most_in_doubt   | 100_000
  last_year_first | :last_undecided  | 30
}

pub type YearChoice = most_in_doubt | last_undecided

// A question that's slow for one tactic is often quick for another, so rounds take turns with them.
const usual_turns: List<Tactic> = [:balanced, :payment_first, :years_first]

// The years before a costly one can often trade bonds freely, so halving them first would only
// repeat the search of the years after it.
const costly_year_turns: List<Tactic> = [:last_year_first, :balanced, :payment_first, :years_first]

// Rounds are numbered from 0.
pub fn Plan.for_round(terms: Terms, round: Int) -> Plan {
  usual = Plan {
    tactic: usual_turns[round % usual_turns.size],

    // A first year with over a year's interest is often the highest, which ranges are slow to show.
    checks_first_year: terms.payments_in(0).days() > 360,
    uses_ceilings: false,

    // Around existing debt, bonds can often move between the cheaper years at almost no cost, and
    // halving would try every combination.
    sweeps: terms.has_existing_debt(),
  }

  // Existing debt or carried interest can make any year the highest. If each usual tactic has had a
  // turn and the issue isn't settled, the search works from such years.
  can_have_costly_year = terms.has_existing_debt() or terms.has_carried_interest()
  if not can_have_costly_year or round < usual_turns.size { return usual }

  turn = (round - usual_turns.size) % costly_year_turns.size
  Plan { ..usual, tactic: costly_year_turns[turn], uses_ceilings: true }
}
