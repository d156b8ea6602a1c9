type NearYear = Int where 2028 <= it <= 2030
type Share = Int where 0 <= it <= debt.max_owed / 1000

test "lines come in any order, and those for one year add up" {
  debts = parse("2030 201,000\n2029 205500\n2031 0\n2029 61,250.50\n2032 0.05")
  expect [2028, 2029, 2030, 2031, 2032].map(year => debts.owed_in(year))
    == [0, 266_750_50, 201_000_00, 0, 5]
}

test "blank lines, tabs, outer spaces and what Windows adds are fine" {
  text =
    each("\n \t\n  2029 \t 5.00\t \n\n", "\r\n2029\t5\r\n \r\n", "\u{feff}2029 5\r\n", "2029 5\r")
  expect parse(text).by_year == Map.of_pairs([(2029, Owed(5_00))])
  expect parse("").by_year.is_empty()
}

test "the first bad line is named by its number, counting blank lines" {
  (line, problem) = each(
    ("2029", Problem.not_two_fields),
    ("2029,100", Problem.not_two_fields),
    ("2029 1 000", Problem.not_two_fields),
    ("2029\r100", Problem.not_two_fields),
    ("2029 100 # school", Problem.not_two_fields),
    ("29 100", Problem.bad_year),
    ("02029 100", Problem.bad_year),
    ("+029 100", Problem.bad_year),
    ("FY29 100", Problem.bad_year),
    ("1900 20,10.00", Problem.bad_amount),
  )

  expect parse("2029 1\r\n\r\n{line}\r\nbad too\r\n") fails BadLine { number: 3, problem }
}

test "a line that isn't text is a bad line" {
  expect parse(concat(["2029 1\n2030 1", [u8(0xa0)]])) fails BadLine { number: 2, .. }
}

test "a year's lines may add up to $100 billion, and not a cent more" {
  full = "1999 60,000,000,000\n2000 100,000,000,000\n1999 40,000,000,000.00\n"
  expect parse(full).owed_in(1999) == debt.max_owed
  expect parse("{full}1999 0.01") fails BadLine { number: 4, problem: :too_much }
}

test "each year owes the sum of its lines" (lines: List<(NearYear, Share)>, year: NearYear) {
  listed = lines.first_items(1000)
  text = listed.map(((due, cents)) => "{due} {figures.dollars(cents)}\n").join("")
  expect parse(text).owed_in(year)
    == listed.sum(((due, cents)) => if due == year { Int(cents) } else { 0 })
}
