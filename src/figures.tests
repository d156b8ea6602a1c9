test "an amount may have a dollar sign, commas and cents" {
  text = each("1250000", "1,250,000", "$1,250,000", "1,250,000.00")
  expect Amount.read(text) == Amount { bonds: 250 }
}

test "an amount that can't be issued, or that looks mistyped, is refused" {
  text = each("", "0", "-5000", "4999", "5000.01", "1,25,000", "1,250,00", "5m", "100000005000")
  expect Amount.read(text) is none
}

// Every way to write an amount: with or without a dollar sign, commas and zero cents.
fn spellings(amount: Amount) -> List<Text> {
  whole = amount.bonds * 5000
  var texts = List<Text>()
  for number in ["{whole}", whole.with_commas()] {
    for cents in ["", ".", ".0", ".00"] { texts.extend(["{number}{cents}", "${number}{cents}"]) }
  }

  texts
}

test "each spelling of an amount is read" (amount: Amount) {
  for text in spellings(amount) { expect Amount.read(text) == amount }
}

test "a mistyped amount is refused, unless it's just how some amount is written" (amount: Amount) {
  for text in spellings(amount) {
    for at in 0..text.size {
      // One character is dropped, or replaced by another.
      for typo in ["", "0", "1", ",", ".", "e", "+", " "] {
        mistyped = "{text[..at]}{typo}{text[at + 1..]}"
        if Amount.read(mistyped) is some(taken) { expect spellings(taken).has(mistyped) }
      }
    }
  }
}

test "a leading zero, a point for a comma and a spreadsheet's rounded figure are refused" {
  expect Amount.read(each("05,000,000", "0500000", "5,000.000", "1.25E+07", "1e6")) is none
}

test "existing debt is read with or without commas, and with or without cents" (owed: debt.Owed) {
  expect read_owed(each(dollars(owed), dollars(owed).replace(",", ""))) == owed
  whole = owed / 100
  expect read_owed(each("{whole}", whole.with_commas())) == 100 * whole
}

test "existing debt in any other spelling is refused" {
  expect read_owed(each("", "$5", "+5", "-5", "-0", "-0.50", "05", "00", "0,500", "1e3")) is none
  expect read_owed(each("5.", "5.5", "5.500", ".50", "5.+5", "5.-5", "5.0.0", "5.,0")) is none
  expect read_owed(each("1,00", "1000,000", "1,0000", ",100", "100,", "1_000")) is none
}

test "existing debt is at most $100 billion" {
  expect read_owed("100,000,000,000.00") == debt.max_owed
  text = each("100,000,000,000.01", "9223372036854775807", "99999999999999999999999")
  expect read_owed(text) is none
}

test "a rate is a percentage" {
  expect InterestRate.read(each("4.125", "4.125%", "4.12500"))
    == InterestRate { millionths: 41_250 }
  expect InterestRate.read(each("0.04", "0.04%")) == InterestRate { millionths: 400 }
  expect InterestRate.read("0") == InterestRate { millionths: 0 }
}

test "a rate is never rounded or guessed at" {
  expect InterestRate.read(each("", "%", "-1", "100.0001", "4.12345", "3,5", "four")) is none
}

test "figures are printed as bond documents print them" {
  expect dollars(1_234_567_89) == "1,234,567.89" and dollars(5) == "0.05"
  expect percent(40_000) == "4.000%" and percent(40_625) == "4.0625%"
}

test "what's printed reads back the same" (amount: Amount, rate: InterestRate) {
  expect Amount.read("{amount}") == amount
  expect InterestRate.read("{rate}") == rate
}
