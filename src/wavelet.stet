// The wavelet transform: each monitor is predicted from coarser ones, and what the prediction
// misses is its detail.
//
// Monitors are handled in a fixed order, coarsest first, and a monitor's place in it is its slot.
// It's all in whole numbers, so every phone gets the very predictions that the sender had.

part proofs/wavelet

// On the benchmark's city, six compress no better than four, and three are 3% worse.
pub const max_links = 4

// The earlier slots that a monitor is predicted from, strongest first. To keep the inner loop free
// of a count, a monitor with fewer links repeats its first one, with a weight of 0.
pub data Links { slots: [u32; max_links], weights: [u8; max_links] }

// The weighted mean of the predictors, as the exact fraction total / weight. `spread` is how far
// apart they are, which hints at how large the detail will be.
pub data Prediction { total: Int, weight: Int, spread: Size } where weight > 0

// An unrounded detail, as an exact fraction.
pub data Detail { numerator: Int, denominator: Int } where denominator > 0

// The coarsest monitor that's online has nothing to be predicted from, so it's the base.
pub type Coefficient = offline | base(i32) | detail(Detail)

// Takes pairs of a slot and its weight.
pub fn Links.of(pairs: [(u32, u8)]) -> Links {
  require pairs.size <= max_links

  first = if pairs.is_empty() { u32(0) } else { pairs[0].0 }
  var links = Links { slots: [first; max_links], weights: [0; max_links] }
  for k, (slot, weight) in pairs {
    links.slots[k] = slot
    links.weights[k] = weight
  }

  links
}

pub fn Links.count(self) -> Size { @weights.count(weight => weight > 0) }

// Slot 0 has nothing before it, so its links are never looked at.
pub fn Links.is_before(self, slot: Size) -> Bool {
  slot == 0 or @slots.all(target => target < slot)
}

pub fn Detail.to_float(self) -> F64 { F64(@numerator) / F64(@denominator) }

pub fn Prediction.rounded(self) -> Int { (@total + @weight / 2).floor_div(@weight) }

// Predicts a monitor from the values of the slots before it, where none marks a monitor that
// mustn't be used. Its share of the weight goes to the other links. Returns none if no earlier slot
// has a value.
pub inline fn predict(links: Links, earlier: [i32?]) -> Prediction? {
  require links.is_before(earlier.size)

  // It's the mean of the online links, or else the value of the last online slot.
  spec online = online_weight(links, earlier, max_links)
  claim (result is none) == every value in earlier { value is none }
  claim if result is some(prediction) {
    if online > 0 {
      prediction.weight == online and prediction.total == online_total(links, earlier, max_links)
    } else {
      prediction.weight == 1 and last_online(earlier) is some(value) and prediction.total == value
    }
  }

  claim never panics

  if earlier.is_empty() { return none }

  var total = 0, weight = 0, low = i32.max_value(), high = i32.min_value()
  for k in 0..max_links {
    invariant weight == online_weight(links, earlier, k)
      and total == online_total(links, earlier, k)

    if earlier[links.slots[k]] is some(value) {
      total += Int(value) * links.weights[k]
      weight += links.weights[k]
      low = min(low, value)
      high = max(high, value)
    }
  }

  if weight == 0 { return stand_in(earlier) }
  Prediction { total, weight, spread: Int(high) - low }
}

// When all of a monitor's links are out, the last slot with a value stands in for them. A layer's
// slots follow a path across the map, so that monitor is usually close by.
fn stand_in(earlier: [i32?]) -> Prediction? {
  for at, value in reverse earlier {
    // The slots that have been passed have no values.
    invariant last_online(earlier) == last_online(earlier[..at])

    if value is some(total) { return Prediction { total, weight: 1, spread: 0 } }
  }

  none
}

// Predicts how much a monitor has changed since an earlier round, whose values were `before`. It's
// `predict` for the changes, which only a slot with a value in both rounds has.
pub inline fn predict_change(links: Links, earlier: [i32?], before: [i32?]) -> Prediction? {
  require links.is_before(earlier.size)
  claim never panics
  claim terminates
  claim if result is some(prediction) {
    prediction.weight <= 255 * max_links and -(1 << 42) <= prediction.total <= 1 << 42
  }

  // A slot that lacks a value in either round counts as offline in both.
  spec now = in_both(earlier, before, earlier.size)
  spec then = in_both(before, earlier, earlier.size)
  spec online = online_weight(links, now, max_links)
  claim (result is none) == (last_online(now) is none)
  claim if result is some(prediction) {
    if online > 0 {
      prediction.weight == online
        and prediction.total
          == online_total(links, now, max_links) - online_total(links, then, max_links)
    } else {
      prediction.weight == 1
        and last_online(now) is some(value)
        and last_online(then) is some(former)
        and prediction.total == value - former
    }
  }

  if earlier.is_empty() { return none }

  var total = 0, weight = 0, low = Int.max_value(), high = Int.min_value()
  for k in 0..max_links {
    invariant weight == online_weight(links, now, k)
      and total == online_total(links, now, k) - online_total(links, then, k)

    if change_at(earlier, before, links.slots[k]) is some(change) {
      total += change * links.weights[k]
      weight += links.weights[k]
      low = min(low, change)
      high = max(high, change)
    }
  }

  if weight == 0 { return change_of_stand_in(earlier, before) }
  Prediction { total, weight, spread: high - low }
}

fn change_of_stand_in(earlier: [i32?], before: [i32?]) -> Prediction? {
  spec now = in_both(earlier, before, earlier.size)
  spec then = in_both(before, earlier, earlier.size)
  for slot in reverse 0..earlier.size {
    invariant last_online(now) == last_online(now[..slot])
      and last_online(then) == last_online(then[..slot])

    if change_at(earlier, before, slot) is some(total) {
      return Prediction { total, weight: 1, spread: 0 }
    }
  }

  none
}

inline fn change_at(values: [i32?], before: [i32?], slot: Size) -> Int? {
  Int(try try values.get(slot)) - try try before.get(slot)
}

// Returns the coefficient of one slot, given the readings of all of them.
pub fn coefficient(links: Links, readings: [i32?], slot: Size) -> Coefficient {
  require slot < readings.size, links.is_before(slot)

  claim never panics
  claim (result is :offline) == (readings[slot] is none)
  claim is_coefficient(result, readings[slot], links, readings[..slot])

  reading = readings[slot] else return :offline
  prediction = predict(links, readings[..slot]) else return :base(reading)
  numerator = Int(reading) * prediction.weight - prediction.total
  :detail(Detail { numerator, denominator: prediction.weight })
}
