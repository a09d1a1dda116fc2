// Money is counted in whole cents, and divided up without making or losing any.

// An amount that comes from outside. The bound leaves room to add up a month of them for thousands
// of campaigns.
pub type Cents = Int where 0 <= it <= 10_000_000_000_000

// A total or a weight.
pub type Amount = Int where it >= 0

// Money as people write it, such as 1234.56.
pub type Money = Decimal(2)

// Writes 123456 as "1,234.56".
pub fn format(cents: Int) -> Text { Money.units(cents).text().with_commas() }

// Divides `total` in proportion to the weights. Each part is within a cent of its exact share.
pub fn split(total: Amount, weights: [Amount]) -> List<Amount> {
  require weights.sum() > 0
  claim result.size == weights.size and result.sum() == total
  claim every i in 0..weights.size {
    (result[i] * weights.sum() - total * weights[i]).abs() < weights.sum()
  }

  whole: Int = weights.sum()
  var parts = List<Amount>(), carry: i128 = 0
  for at, weight in weights {
    invariant 0 <= carry < whole and parts.sum() * whole + carry == total * weights[..at].sum()
    invariant parts.size == at
    invariant every i in 0..at { (parts[i] * whole - total * weights[i]).abs() < whole }

    due = i128(total) * i128(weight) + carry
    parts.push(Int(due / i128(whole)))
    carry = due % i128(whole)
  }

  parts
}

// Returns the wanted amounts, scaled down in proportion if they total more than `limit`.
pub fn fit(wanted: [Amount], limit: Amount) -> List<Amount> {
  claim result.size == wanted.size and result.sum() == min(wanted.sum(), limit)
  claim every i in 0..wanted.size { result[i] <= wanted[i] }
  claim if wanted.sum() <= limit { result == wanted }

  if wanted.sum() <= limit { copy wanted } else { split(limit, wanted) }
}

// Divides `total` in proportion to the weights. A part that would pass its limit is held there, and
// the rest is divided again among the others. What nobody can take is left out.
pub fn split_within(total: Amount, weights: [Amount], limits: [Amount]) -> List<Amount> {
  require limits.size == weights.size

  rest = hold_at_limits(total, weights, limits)
  if rest.weights.sum() == 0 { return rest.held }
  parts = split(rest.amount, rest.weights)
  List.filled_by(parts.size, at => rest.held[at] + parts[at])
}

// What's still to be divided. A part that's `held` at its limit has a weight of 0 here.
data Rest { amount: Amount, weights: List<Amount>, held: List<Amount> }

fn hold_at_limits(total: Amount, weights: [Amount], limits: [Amount]) -> Rest {
  require limits.size == weights.size

  var rest = Rest { amount: total, weights, held: List.filled(weights.size, Amount(0)) }
  var whole: Int = weights.sum()
  loop {
    // Holding one part raises the others, including those that this pass has already looked at.
    whole_before = whole
    for at, limit in limits {
      if i128(rest.amount) * i128(rest.weights[at]) <= i128(limit) * i128(whole) { continue }
      rest.held[at] = limit
      rest.amount -= limit
      whole -= replace(edit rest.weights[at], 0)
    }

    if whole == whole_before { return rest }
  }
}
