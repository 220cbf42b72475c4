// What a prediction and a coefficient are, and the lemmas about their range and about a shift.

part of wavelet

// Whether a coefficient is a reading less the mean of its online links, or else less the last
// online reading before it. Only the first one that's online is the base.
pub spec fn is_coefficient(
  found: Coefficient,
  reading: i32?,
  links: Links,
  earlier: [i32?],
) -> Bool {
  value = reading else return found is :offline
  last = last_online(earlier) else return found == :base(value)
  :detail(detail) = found else return false
  weight = online_weight(links, earlier, max_links)
  if weight == 0 {
    return detail.denominator == 1 and detail.numerator == value - last
  }

  detail.denominator == weight
    and detail.numerator == value * weight - online_total(links, earlier, max_links)
}

// The value that link k can use, if its monitor is online.
spec fn linked(links: Links, earlier: [i32?], k: Int) -> i32? {
  if 0 <= k < max_links and links.slots[k] < earlier.size { earlier[links.slots[k]] } else { none }
}

// The weights of those of the first `count` links that are online.
spec fn online_weight(links: Links, earlier: [i32?], count: Int) -> Int {
  if count <= 0 or count > max_links { return 0 }
  others = online_weight(links, earlier, count - 1)
  if linked(links, earlier, count - 1) is none { others } else { others + links.weights[count - 1] }
}

// Their values, each times its weight.
spec fn online_total(links: Links, earlier: [i32?], count: Int) -> Int {
  if count <= 0 or count > max_links { return 0 }
  others = online_total(links, earlier, count - 1)
  value = linked(links, earlier, count - 1) else return others
  others + value * links.weights[count - 1]
}

// The first `count` values, but with none wherever the others have none.
spec fn in_both(values: [i32?], others: [i32?], count: Size) -> List<i32?> {
  range_list(0, count).map(slot => if (others.get(slot) else none) is none {
    none
  } else {
    values.get(slot) else none
  })
}

spec fn last_online(values: [i32?]) -> i32? {
  claim (result is none) == every value in values { value is none }

  if values.size == 0 { return none }
  values[values.size - 1] else last_online(values[..values.size - 1])
}

pub spec fn is_within(values: [i32?], lowest: Int, highest: Int) -> Bool {
  every value in values {
    if value is some(number) { lowest <= number <= highest }
  }
}

// A prediction is between the lowest and the highest of the values that it could use.
pub proof fn prediction_is_within(links: Links, earlier: [i32?], lowest: Int, highest: Int) {
  require links.is_before(earlier.size), is_within(earlier, lowest, highest)

  claim if predict(links, earlier) is some(prediction) {
    prediction.weight <= 255 * max_links
      and lowest * prediction.weight <= prediction.total <= highest * prediction.weight
  }

  total_is_within(links, earlier, lowest, highest, max_links)
}

proof fn total_is_within(links: Links, earlier: [i32?], lowest: Int, highest: Int, count: Int) {
  require is_within(earlier, lowest, highest), 0 <= count <= max_links

  spec weight = online_weight(links, earlier, count)
  claim 0 <= weight <= 255 * count
  claim lowest * weight <= online_total(links, earlier, count) <= highest * weight

  if count > 0 { total_is_within(links, earlier, lowest, highest, count - 1) }
}

// Whether `after` is `before` with the same amount added to every online reading.
pub spec fn is_shifted(before: [i32?], after: [i32?], amount: Int) -> Bool {
  before.size == after.size and every i in 0..before.size {
    match before[i] {
      some(reading) => after[i] is some(moved) and moved == reading + amount
      none => after[i] is none
    }
  }
}

// Whether two coefficients are the same, except that a base has moved by the amount.
pub spec fn is_shifted_coefficient(before: Coefficient, after: Coefficient, amount: Int) -> Bool {
  match before {
    :offline => after is :offline
    :base(base) => after is :base(moved) and moved == base + amount
    :detail(detail) => after is :detail(same) and same == detail
  }
}

pub proof fn detail_ignores_shift(
  links: Links,
  before: [i32?],
  after: [i32?],
  amount: Int,
  slot: Size,
) {
  require is_shifted(before, after, amount), slot < before.size, links.is_before(slot)

  claim is_shifted_coefficient(
    coefficient(links, before, slot),
    coefficient(links, after, slot),
    amount,
  )

  sums_shift(links, before[..slot], after[..slot], amount, max_links)
  last_shifts(before[..slot], after[..slot], amount)
}

proof fn sums_shift(links: Links, before: [i32?], after: [i32?], amount: Int, count: Int) {
  require is_shifted(before, after, amount), 0 <= count <= max_links

  claim online_weight(links, after, count) == online_weight(links, before, count)
  claim online_total(links, after, count)
    == online_total(links, before, count) + amount * online_weight(links, before, count)

  if count > 0 { sums_shift(links, before, after, amount, count - 1) }
}

proof fn last_shifts(before: [i32?], after: [i32?], amount: Int) {
  require is_shifted(before, after, amount)

  claim if last_online(before) is some(value) {
    last_online(after) is some(moved) and moved == value + amount
  }

  if before.size > 0 {
    last_shifts(before[..before.size - 1], after[..after.size - 1], amount)
  }
}
