// The wavelet transform: each monitor is predicted from coarser ones, and what the prediction
// misses is its detail.
//
// Monitors are handled in a fixed order, coarsest first, and a monitor's place in it is its slot.
// It's all in whole numbers, so every phone gets the very predictions that the sender had.

// On the benchmark's city, six compress no better than four, and three are 3% worse.
pub const max_links = 4

// The earlier slots that a monitor is predicted from, strongest first. To keep the inner loop free
// of a count, a monitor with fewer links repeats its first one, with a weight of 0.
pub data Links { slots: [u32; max_links], weights: [u8; max_links] }

// The weighted mean of the predictors, as the exact fraction total / weight. `spread` is how far
// apart they are, which hints at how large the detail will be.
pub data Prediction { total: Int, weight: Int, spread: Size } where weight > 0

// An unrounded detail, as an exact fraction.
pub data Detail { numerator: Int, denominator: Int } where denominator > 0

// The coarsest monitor that's online has nothing to be predicted from, so it's the base.
pub type Coefficient = offline | base(i32) | detail(Detail)

// Takes pairs of a slot and its weight.
pub fn Links.of(pairs: [(u32, u8)]) -> Links {
  require pairs.size <= max_links

  first = if pairs.is_empty() { u32(0) } else { pairs[0].0 }
  var links = Links { slots: [first; max_links], weights: [0; max_links] }
  for k, (slot, weight) in pairs {
    links.slots[k] = slot
    links.weights[k] = weight
  }

  links
}

pub fn Links.count(self) -> Size { @weights.count(weight => weight > 0) }

pub fn Detail.to_float(self) -> F64 { F64(@numerator) / F64(@denominator) }

pub fn Prediction.rounded(self) -> i32 { i32((@total + @weight / 2).floor_div(@weight)) }

// Predicts a monitor from the values of the slots before it, where none marks a monitor that
// mustn't be used. Its share of the weight goes to the other links. Returns none if no earlier slot
// has a value.
pub inline fn predict(links: Links, earlier: [i32?]) -> Prediction? {
  if earlier.is_empty() { return none }

  var total = 0, weight = 0, low = i32.max_value(), high = i32.min_value()
  for k in 0..max_links {
    if earlier[links.slots[k]] is some(value) {
      total += Int(value) * links.weights[k]
      weight += links.weights[k]
      low = min(low, value)
      high = max(high, value)
    }
  }

  if weight == 0 { return stand_in(earlier) }
  Prediction { total, weight, spread: Int(high) - low }
}

// When all of a monitor's links are out, the last slot with a value stands in for them. A layer's
// slots follow a path across the map, so that monitor is usually close by.
fn stand_in(earlier: [i32?]) -> Prediction? {
  for value in reverse earlier {
    if value is some(total) { return Prediction { total, weight: 1, spread: 0 } }
  }

  none
}

// Returns the coefficient of one slot, given the readings of all of them.
pub fn coefficient(links: Links, readings: [i32?], slot: Size) -> Coefficient {
  reading = readings[slot] else return :offline
  prediction = predict(links, readings[..slot]) else return :base(reading)
  numerator = Int(reading) * prediction.weight - prediction.total
  :detail(Detail { numerator, denominator: prediction.weight })
}
