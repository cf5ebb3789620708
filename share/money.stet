// Amounts in dollars, which are kept as whole cents so that nothing is ever rounded.

pub type Cents = Int where 1 <= it <= 100_000_000

pub const amount_hint = "Enter an amount from $0.01 to $1,000,000.00, in whole cents."

// Reads an amount as someone would type it, such as "2400" or "$2,400.50".
pub fn read(typed: Str) -> Cents? {
  text = typed.trim()
  (whole, fraction) = (text.strip_prefix("$") else text).cut('.')
  dollars = if whole.is_empty() { 0 } else { try whole.replace(",", "").parse_digits(10) }

  // Elsewhere "2,40" means 2.40, so it mustn't be taken for 240.
  if whole.has(',') and whole != dollars.with_commas() { return none }
  digits = fraction else "00"
  if dollars > 1_000_000 or not (1 <= digits.size <= 2) { return none }
  cents = try digits.parse_digits(10)
  Cents.of(dollars * 100 + if digits.size == 1 { cents * 10 } else { cents })
}

// As in "$2,400.50".
pub fn dollars(cents: Int) -> Text {
  require cents >= 0

  "${(cents / 100).with_commas()}.{(cents % 100).zero_pad(2)}"
}

// Gives a share for each payer, and the first ones get the spare cents. Returns none if there's no
// payer, or less than a cent for each.
pub fn split_equally(cost: Cents, payer_count: Int) -> List<Int>? {
  claim (result is not none) == (1 <= payer_count <= cost)
  claim if result is some(shares) {
    shares.size == payer_count and shares.sum() == cost and every i, share in shares {
      share >= 1 and share == cost / payer_count + if i < cost % payer_count { 1 } else { 0 }
    }
  }

  if not (1 <= payer_count <= cost) { return none }
  (least, spare) = (cost / payer_count, cost % payer_count)
  var shares = List<Int>()
  for i in 0..payer_count {
    invariant shares.sum() == i * least + min(i, spare)

    shares.push(if i < spare { least + 1 } else { least })
  }

  shares
}
