// Money is counted in whole cents, and divided up without making or losing any.

// An amount that comes from outside. The bound leaves room to add up a month of them for thousands
// of campaigns.
pub type Cents = Int where 0 <= it <= 10_000_000_000_000

// A total or a weight.
pub type Amount = Int where it >= 0

// Money as people write it, such as 1234.56.
pub type Money = Decimal(2)

// Writes 123456 as "1,234.56".
pub fn format(cents: Int) -> Text { Money.units(cents).text().with_commas() }

// Divides `total` in proportion to the weights. Each part is within a cent of its exact share.
pub fn split(total: Amount, weights: [Amount]) -> List<Amount> {
  require weights.sum() > 0
  claim result.size == weights.size and result.sum() == total
  claim every i in 0..weights.size {
    (result[i] * weights.sum() - total * weights[i]).abs() < weights.sum()
  }

  whole: Int = weights.sum()
  var parts = List<Amount>(), carry: i128 = 0
  for at, weight in weights {
    invariant 0 <= carry < whole and parts.sum() * whole + carry == total * weights[..at].sum()
    invariant parts.size == at
    invariant every i in 0..at { (parts[i] * whole - total * weights[i]).abs() < whole }

    due = i128(total) * i128(weight) + carry
    parts.push(Int(due / i128(whole)))
    carry = due % i128(whole)
  }

  parts
}

// Returns the amounts, scaled down in proportion if they total more than `limit`.
pub fn fit(amounts: [Amount], limit: Amount) -> List<Amount> {
  claim result.size == amounts.size and result.sum() == min(amounts.sum(), limit)
  claim every i in 0..amounts.size { result[i] <= amounts[i] }
  claim if amounts.sum() <= limit { result == amounts }

  if amounts.sum() <= limit { copy amounts } else { split(limit, amounts) }
}

// Divides `total` in proportion to the weights. A part that would pass its limit is held there, and
// the rest is divided again among the others. What nobody can take is left out.
pub fn split_within(total: Amount, weights: [Amount], limits: [Amount]) -> List<Amount> {
  require limits.size == weights.size
  claim result.size == weights.size and result.sum() <= total
  claim every i in 0..weights.size {
    result[i] <= limits[i] and (weights[i] > 0 or result[i] == 0)
  }

  claim result.sum() == total
    or every i in 0..weights.size { weights[i] == 0 or result[i] == limits[i] }

  claim if is_roomy(total, weights, limits) and weights.sum() > 0 {
    if split(total, weights) returns plain { result == plain }
  }

  // Each part is within a cent of its limit or its weight's worth at one rate, whichever is lower.
  spec rate = hold_at_limits(total, weights, limits)
  spec whole = rate.weights.sum()
  claim whole == 0 or result.sum() == total
  claim whole == 0 or every i in 0..weights.size {
    (result[i] * whole - min(limits[i] * whole, rate.amount * weights[i])).abs() < whole
  }

  rest = hold_at_limits(total, weights, limits)
  if rest.weights.sum() == 0 { return rest.held }
  parts = split(rest.amount, rest.weights)
  List.filled_by(parts.size, at => rest.held[at] + parts[at])
}

// No part would pass its limit.
spec fn is_roomy(total: Int, weights: [Amount], limits: [Amount]) -> Bool {
  every i in 0..weights.size { total * weights[i] <= limits[i] * weights.sum() }
}

// What's still to be divided. A part that's `held` at its limit or its floor has a weight of 0
// here.
data Rest { amount: Amount, weights: List<Amount>, held: List<Amount> }

// Each part is either left to be divided, or held at a limit that its weight's worth would reach.
spec fn Rest.is_from(self, total: Int, weights: [Amount], limits: [Amount]) -> Bool {
  @weights.size == weights.size
    and @held.size == weights.size
    and @held.sum() + @amount == total
    and every i in 0..weights.size {
      if @weights[i] == weights[i] {
        @held[i] == 0
      } else {
        @weights[i] == 0
          and @held[i] == limits[i]
          and limits[i] * @weights.sum() <= @amount * weights[i]
      }
    }
}

fn hold_at_limits(total: Amount, weights: [Amount], limits: [Amount]) -> Rest {
  require limits.size == weights.size
  claim result.is_from(total, weights, limits)
  claim every i in 0..weights.size {
    result.amount * result.weights[i] <= limits[i] * result.weights.sum()
  }

  claim if is_roomy(total, weights, limits) { result.amount == total and result.weights == weights }

  var rest = Rest { amount: total, weights, held: List.filled(weights.size, Amount(0)) }
  var whole: Int = weights.sum()
  loop {
    invariant rest.is_from(total, weights, limits) and whole == rest.weights.sum()

    // Holding one part raises the others, including those that this pass has already looked at.
    whole_before = whole
    for at, limit in limits {
      invariant rest.is_from(total, weights, limits) and whole == rest.weights.sum() <= whole_before
      invariant whole < whole_before
        or every i in 0..at { rest.amount * rest.weights[i] <= limits[i] * whole }

      if i128(rest.amount) * i128(rest.weights[at]) <= i128(limit) * i128(whole) { continue }
      prove every i in 0..weights.size {
        if i == at or rest.weights[i] != weights[i] {
          limits[i] * (whole - weights[at]) <= (rest.amount - limit) * weights[i]
        }
      } by {
        if i == at or rest.weights[i] != weights[i] {
          stays_held(limits[i], weights[i], limit, weights[at], rest.amount, whole)
        }
      }

      rest.held[at] = limit
      rest.amount -= limit
      whole -= replace(edit rest.weights[at], 0)
    }

    if whole == whole_before { return rest }
  }
}

// Holding another part at its limit only raises what a weight is worth, so a held one stays held.
proof fn stays_held(
  limit: Int,
  weight: Int,
  other_limit: Int,
  other_weight: Int,
  amount: Int,
  whole: Int,
) {
  require weight >= 0 and 0 < other_weight <= whole
  require limit * whole <= amount * weight and other_limit * whole <= amount * other_weight
  claim limit * (whole - other_weight) <= (amount - other_limit) * weight
}

// Like `split_within`, but a part that would be below its floor is raised to it, and the others
// make room.
pub fn split_between(
  total: Amount,
  weights: [Amount],
  floors: [Amount],
  limits: [Amount],
) -> List<Amount> {
  require floors.size == weights.size and limits.size == weights.size and floors.sum() <= total
  require every i in 0..weights.size {
    floors[i] <= limits[i] and (weights[i] > 0 or floors[i] == 0)
  }

  claim result.size == weights.size and result.sum() <= total
  claim every i in 0..weights.size {
    floors[i] <= result[i] <= limits[i] and (weights[i] > 0 or result[i] == 0)
  }

  claim result.sum() == total
    or every i in 0..weights.size { weights[i] == 0 or result[i] == limits[i] }
  claim if floors.sum() == 0 and split_within(total, weights, limits) returns plain {
    result == plain
  }

  claim if floors.sum() == 0 and limits == weights and total < weights.sum() {
    if split(total, weights) returns plain { result == plain }
  }

  // Each part is within a cent of its weight's worth at one rate, kept between its floor and limit.
  spec others = hold_at_floors(total, weights, floors, limits)
  spec rate = hold_at_limits(others.amount, others.weights, limits)
  spec whole = rate.weights.sum()
  claim whole == 0 or every i in 0..weights.size {
    exact = max(floors[i] * whole, min(limits[i] * whole, rate.amount * weights[i]))
    (result[i] * whole - exact).abs() < whole
  }

  rest = hold_at_floors(total, weights, floors, limits)
  parts = split_within(rest.amount, rest.weights, limits)

  // Money is only left over if every part is at its limit, and then none is held at its floor.
  prove whole > 0
    or every i in 0..weights.size { rest.held[i] == 0 and rest.weights[i] == weights[i] }
  prove whole == 0 or parts.sum() == rest.amount
  List.filled_by(parts.size, at => rest.held[at] + parts[at])
}

// Holds the parts that are below their floors at the rate that the others then get. Holding one
// only lowers that rate, so each pass holds all that the last one did, and the loop ends.
fn hold_at_floors(total: Amount, weights: [Amount], floors: [Amount], limits: [Amount]) -> Rest {
  proved require floors.size == weights.size and limits.size == weights.size
  claim result.weights.size == weights.size and result.held.size == weights.size
  claim result.held.sum() + result.amount == total
  claim if floors.sum() == 0 { result.amount == total and result.weights == weights }

  spec worth = hold_at_limits(result.amount, result.weights, limits)
  claim every i in 0..weights.size {
    if worth.amount * weights[i] < floors[i] * worth.weights.sum() {
      result.held[i] == floors[i] and result.weights[i] == 0
    } else {
      result.held[i] == 0 and result.weights[i] == weights[i]
    }
  }

  var is_held = List.filled(weights.size, false)
  loop {
    held: List<Amount> =
      List.filled_by(weights.size, at => if is_held[at] { floors[at] } else { 0 })
    others: List<Amount> =
      List.filled_by(weights.size, at => if is_held[at] { 0 } else { weights[at] })
    amount = total - held.sum()
    rate = hold_at_limits(amount, others, limits)
    whole: Int = rate.weights.sum()
    is_below = List.filled_by(
      weights.size,
      at => i128(rate.amount) * i128(weights[at]) < i128(floors[at]) * i128(whole),
    )
    if is_below == is_held { return Rest { amount, weights: others, held } }
    is_held = is_below
  }
}
