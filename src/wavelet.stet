// The wavelet transform: each monitor is predicted from coarser ones, and what the prediction
// misses is its detail.
//
// Monitors are handled in a fixed order, coarsest first, and a monitor's place in it is its slot.
// It's all in whole numbers, so every phone gets the very predictions that the sender had.

// On the benchmark's city, six compress no better than four, and three are 3% worse.
pub const max_links = 4

// The earlier slots that a monitor is predicted from, strongest first. To keep the inner loop free
// of a count, a monitor with fewer links repeats its first one, with a weight of 0.
pub data Links { slots: [u32; max_links], weights: [u8; max_links] }

// The weighted mean of the predictors, as the exact fraction total / weight. `spread` is how far
// apart they are, which hints at how large the detail will be.
pub data Prediction { total: Int, weight: Int, spread: Size } where weight > 0

// An unrounded detail, as an exact fraction.
pub data Detail { numerator: Int, denominator: Int } where denominator > 0

// The coarsest monitor that's online has nothing to be predicted from, so it's the base.
pub type Coefficient = offline | base(i32) | detail(Detail)

// Takes pairs of a slot and its weight.
pub fn Links.of(pairs: [(u32, u8)]) -> Links {
  require pairs.size <= max_links

  first = if pairs.is_empty() { u32(0) } else { pairs[0].0 }
  var links = Links { slots: [first; max_links], weights: [0; max_links] }
  for k, (slot, weight) in pairs {
    links.slots[k] = slot
    links.weights[k] = weight
  }

  links
}

pub fn Links.count(self) -> Size { @weights.count(weight => weight > 0) }

// Slot 0 has nothing before it, so its links are never looked at.
pub fn Links.is_before(self, slot: Size) -> Bool {
  slot == 0 or @slots.all(target => target < slot)
}

pub fn Detail.to_float(self) -> F64 { F64(@numerator) / F64(@denominator) }

pub fn Prediction.rounded(self) -> Int { (@total + @weight / 2).floor_div(@weight) }

// Predicts a monitor from the values of the slots before it, where none marks a monitor that
// mustn't be used. Its share of the weight goes to the other links. Returns none if no earlier slot
// has a value.
pub inline fn predict(links: Links, earlier: [i32?]) -> Prediction? {
  require links.is_before(earlier.size)

  // It's the mean of the online links, or else the value of the last online slot.
  spec online = online_weight(links, earlier, max_links)
  claim (result is none) == every value in earlier { value is none }
  claim if result is some(prediction) {
    if online > 0 {
      prediction.weight == online and prediction.total == online_total(links, earlier, max_links)
    } else {
      prediction.weight == 1 and last_online(earlier) is some(value) and prediction.total == value
    }
  }

  claim never panics

  if earlier.is_empty() { return none }

  var total = 0, weight = 0, low = i32.max_value(), high = i32.min_value()
  for k in 0..max_links {
    invariant weight == online_weight(links, earlier, k)
      and total == online_total(links, earlier, k)

    if earlier[links.slots[k]] is some(value) {
      total += Int(value) * links.weights[k]
      weight += links.weights[k]
      low = min(low, value)
      high = max(high, value)
    }
  }

  if weight == 0 { return stand_in(earlier) }
  Prediction { total, weight, spread: Int(high) - low }
}

// When all of a monitor's links are out, the last slot with a value stands in for them. A layer's
// slots follow a path across the map, so that monitor is usually close by.
fn stand_in(earlier: [i32?]) -> Prediction? {
  for at, value in reverse earlier {
    // The slots that have been passed have no values.
    invariant last_online(earlier) == last_online(earlier[..at])

    if value is some(total) { return Prediction { total, weight: 1, spread: 0 } }
  }

  none
}

// Predicts how much a monitor has changed since an earlier round, whose values were `before`. It's
// `predict` for the changes, which only a slot with a value in both rounds has.
pub inline fn predict_change(links: Links, earlier: [i32?], before: [i32?]) -> Prediction? {
  require links.is_before(earlier.size)
  claim never panics
  claim terminates
  claim if result is some(prediction) {
    prediction.weight <= 255 * max_links and -(1 << 42) <= prediction.total <= 1 << 42
  }

  // A slot that lacks a value in either round counts as offline in both.
  spec now = in_both(earlier, before, earlier.size)
  spec then = in_both(before, earlier, earlier.size)
  spec online = online_weight(links, now, max_links)
  claim (result is none) == (last_online(now) is none)
  claim if result is some(prediction) {
    if online > 0 {
      prediction.weight == online
        and prediction.total
          == online_total(links, now, max_links) - online_total(links, then, max_links)
    } else {
      prediction.weight == 1
        and last_online(now) is some(value)
        and last_online(then) is some(former)
        and prediction.total == value - former
    }
  }

  if earlier.is_empty() { return none }

  var total = 0, weight = 0, low = Int.max_value(), high = Int.min_value()
  for k in 0..max_links {
    invariant weight == online_weight(links, now, k)
      and total == online_total(links, now, k) - online_total(links, then, k)

    if change_at(earlier, before, links.slots[k]) is some(change) {
      total += change * links.weights[k]
      weight += links.weights[k]
      low = min(low, change)
      high = max(high, change)
    }
  }

  if weight == 0 { return change_of_stand_in(earlier, before) }
  Prediction { total, weight, spread: high - low }
}

fn change_of_stand_in(earlier: [i32?], before: [i32?]) -> Prediction? {
  spec now = in_both(earlier, before, earlier.size)
  spec then = in_both(before, earlier, earlier.size)
  for slot in reverse 0..earlier.size {
    invariant last_online(now) == last_online(now[..slot])
      and last_online(then) == last_online(then[..slot])

    if change_at(earlier, before, slot) is some(total) {
      return Prediction { total, weight: 1, spread: 0 }
    }
  }

  none
}

inline fn change_at(values: [i32?], before: [i32?], slot: Size) -> Int? {
  Int(try try values.get(slot)) - try try before.get(slot)
}

// Returns the coefficient of one slot, given the readings of all of them.
pub fn coefficient(links: Links, readings: [i32?], slot: Size) -> Coefficient {
  require slot < readings.size, links.is_before(slot)

  claim never panics
  claim (result is :offline) == (readings[slot] is none)
  claim is_coefficient(result, readings[slot], links, readings[..slot])

  reading = readings[slot] else return :offline
  prediction = predict(links, readings[..slot]) else return :base(reading)
  numerator = Int(reading) * prediction.weight - prediction.total
  :detail(Detail { numerator, denominator: prediction.weight })
}

// Whether a coefficient is a reading less the mean of its online links, or else less the last
// online reading before it. Only the first one that's online is the base.
pub spec fn is_coefficient(
  found: Coefficient,
  reading: i32?,
  links: Links,
  earlier: [i32?],
) -> Bool {
  value = reading else return found is :offline
  last = last_online(earlier) else return found == :base(value)
  :detail(detail) = found else return false
  weight = online_weight(links, earlier, max_links)
  if weight == 0 {
    return detail.denominator == 1 and detail.numerator == value - last
  }

  detail.denominator == weight
    and detail.numerator == value * weight - online_total(links, earlier, max_links)
}

// The value that link k can use, if its monitor is online.
spec fn linked(links: Links, earlier: [i32?], k: Int) -> i32? {
  if 0 <= k < max_links and links.slots[k] < earlier.size { earlier[links.slots[k]] } else { none }
}

// The weights of those of the first `count` links that are online.
spec fn online_weight(links: Links, earlier: [i32?], count: Int) -> Int {
  if count <= 0 or count > max_links { return 0 }
  others = online_weight(links, earlier, count - 1)
  if linked(links, earlier, count - 1) is none { others } else { others + links.weights[count - 1] }
}

// Their values, each times its weight.
spec fn online_total(links: Links, earlier: [i32?], count: Int) -> Int {
  if count <= 0 or count > max_links { return 0 }
  others = online_total(links, earlier, count - 1)
  value = linked(links, earlier, count - 1) else return others
  others + value * links.weights[count - 1]
}

// The first `count` values, but with none wherever the others have none.
spec fn in_both(values: [i32?], others: [i32?], count: Size) -> List<i32?> {
  range_list(0, count).map(slot => if (others.get(slot) else none) is none {
    none
  } else {
    values.get(slot) else none
  })
}

spec fn last_online(values: [i32?]) -> i32? {
  claim (result is none) == every value in values { value is none }

  if values.size == 0 { return none }
  values[values.size - 1] else last_online(values[..values.size - 1])
}

pub spec fn is_within(values: [i32?], lowest: Int, highest: Int) -> Bool {
  every value in values {
    if value is some(number) { lowest <= number <= highest }
  }
}

// A prediction is between the lowest and the highest of the values that it could use.
pub proof fn prediction_is_within(links: Links, earlier: [i32?], lowest: Int, highest: Int) {
  require links.is_before(earlier.size), is_within(earlier, lowest, highest)

  claim if predict(links, earlier) is some(prediction) {
    prediction.weight <= 255 * max_links
      and lowest * prediction.weight <= prediction.total <= highest * prediction.weight
  }

  total_is_within(links, earlier, lowest, highest, max_links)
}

proof fn total_is_within(links: Links, earlier: [i32?], lowest: Int, highest: Int, count: Int) {
  require is_within(earlier, lowest, highest), 0 <= count <= max_links

  spec weight = online_weight(links, earlier, count)
  claim 0 <= weight <= 255 * count
  claim lowest * weight <= online_total(links, earlier, count) <= highest * weight

  if count > 0 { total_is_within(links, earlier, lowest, highest, count - 1) }
}

// Whether `after` is `before` with the same amount added to every online reading.
pub spec fn is_shifted(before: [i32?], after: [i32?], amount: Int) -> Bool {
  before.size == after.size and every i in 0..before.size {
    match before[i] {
      some(reading) => after[i] is some(moved) and moved == reading + amount
      none => after[i] is none
    }
  }
}

pub proof fn detail_ignores_shift(
  links: Links,
  before: [i32?],
  after: [i32?],
  amount: Int,
  slot: Size,
) {
  require is_shifted(before, after, amount), slot < before.size, links.is_before(slot)

  claim match coefficient(links, before, slot) {
    :offline => coefficient(links, after, slot) is :offline
    :base(base) => coefficient(links, after, slot) is :base(moved) and moved == base + amount
    :detail(detail) => coefficient(links, after, slot) is :detail(same) and same == detail
  }

  sums_shift(links, before[..slot], after[..slot], amount, max_links)
  last_shifts(before[..slot], after[..slot], amount)
}

proof fn sums_shift(links: Links, before: [i32?], after: [i32?], amount: Int, count: Int) {
  require is_shifted(before, after, amount), 0 <= count <= max_links

  claim online_weight(links, after, count) == online_weight(links, before, count)
  claim online_total(links, after, count)
    == online_total(links, before, count) + amount * online_weight(links, before, count)

  if count > 0 { sums_shift(links, before, after, amount, count - 1) }
}

proof fn last_shifts(before: [i32?], after: [i32?], amount: Int) {
  require is_shifted(before, after, amount)

  claim if last_online(before) is some(value) {
    last_online(after) is some(moved) and moved == value + amount
  }

  if before.size > 0 {
    last_shifts(before[..before.size - 1], after[..after.size - 1], amount)
  }
}
