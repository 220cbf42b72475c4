// What a layer's bytes mean, in terms of what a phone ends up with. The writer is proved to
// write bytes that fit this, and the reader to read such bytes back.

part of details

// ## One value

// A stream that doesn't fit, for something that can't be sent.
spec fn broken(stream: Stream) -> Stream { Stream { ..stream, range: 0 } }

// Only a value that rounds to itself can be sent.
spec fn past_value(
  stream: Stream,
  models: Models,
  grid: Grid,
  expected: Forecast,
  value: i32,
) -> Stream {
  opaque

  claim if result.fits() { stream.fits() }

  if not (grid.lowest <= value <= grid.highest) { return broken(stream) }
  if grid.round_trip(value, expected.origin) != value { return broken(stream) }
  steps = grid.steps_to(value, expected.origin)
  after_steps = stream.past(models.steps[expected.class], leb128.zigzag(steps))
  bin = grid.bin(expected.origin, steps) else return broken(stream)
  threshold = grid.split(bin) else return after_steps
  after_steps.past(
    models.crossings[crossing_class(expected, bin, threshold)],
    grid.crossings(bin, value),
  )
}

spec fn Models.after(self, grid: Grid, expected: Forecast, value: i32) -> Models {
  opaque
  var models = self
  steps = grid.steps_to(value, expected.origin)
  models.steps[expected.class] = @steps[expected.class].after(leb128.zigzag(steps))
  bin = grid.bin(expected.origin, steps) else return models
  threshold = grid.split(bin) else return models
  class = crossing_class(expected, bin, threshold)
  models.crossings[class] = @crossings[class].after(grid.crossings(bin, value))
  models
}

// Whether a value is one that a phone may be left with for a reading.
pub spec fn is_rounded(grid: Grid, reading: i32?, value: i32?) -> Bool {
  exact = reading else return value is none
  near = value else return false
  -Int(grid.tolerance) <= near - exact <= grid.tolerance
    and every threshold in grid.thresholds { (near >= threshold) == (exact >= threshold) }
}

// A message also leaves a round's values just as they are.
pub spec fn is_sent(grid: Grid, scheme: Scheme, reading: i32?, value: i32?) -> Bool {
  is_rounded(grid, reading, value)
    and (scheme is :snapshot or not grid.is_fixed(reading) or value == reading)
}

// Whether a guess, if there is one, is the nearest whole number to the prediction from the `usable`
// values before it.
pub spec fn is_predicted(links: Links, usable: [i32?], guess: i32?) -> Bool {
  opaque
  if not links.is_before(usable.size) { return false }
  value = guess else return true
  prediction = wavelet.predict(links, usable) else return true
  -prediction.weight <= 2 * (prediction.total - value * prediction.weight) < prediction.weight
}

// ## A layer's values

// Moves past the values from `start` on. Each is predicted from those before it alone.
pub spec fn past_values(
  stream: Stream,
  header: Header,
  layout: Layout,
  scheme: Scheme,
  values: [i32?],
  start: Int,
) -> Stream {
  decreases values.size

  if values.size <= max(start, 0) or values.size > layout.links.size { return stream }
  slot = values.size - 1
  before = past_values(stream, header, layout, scheme, values[..slot], start)
  value = values[slot] else return before
  expected = forecast(header, scheme, layout.links[slot], values[..slot])
  past_value(
    before,
    models_after(header, layout, scheme, values[..slot]),
    header.grid,
    expected,
    value,
  )
}

pub spec fn models_after(header: Header, layout: Layout, scheme: Scheme, values: [i32?]) -> Models {
  decreases values.size

  if values.size == 0 or values.size > layout.links.size { return Models {} }
  slot = values.size - 1
  before = models_after(header, layout, scheme, values[..slot])
  value = values[slot] else return before
  before.after(header.grid, forecast(header, scheme, layout.links[slot], values[..slot]), value)
}

// What a reader has as it begins a layer, which runs from the `known` values up to `end`.
pub spec data Opening {
  stream: Stream,
  models: Models,
  known: List<i32?>,
  is_left_out: List<Bool>,
  end: Int,
}

// Whether `sent` goes on from the known values with those that the stream has next.
pub spec fn Opening.leads_to(
  self,
  sent: [i32?],
  header: Header,
  layout: Layout,
  scheme: Scheme,
) -> Bool {
  sent.size == @end
    and @known.size <= @end <= @is_left_out.size
    and sent[..@known.size] == @known
    and @models == models_after(header, layout, scheme, @known)
    and (every slot in @known.size..@end { (sent[slot] is none) == @is_left_out[slot] })
    and past_values(@stream, header, layout, scheme, sent, @known.size).fits()
}

pub proof fn earlier_values_fit(
  stream: Stream,
  header: Header,
  layout: Layout,
  scheme: Scheme,
  values: [i32?],
  start: Int,
  end: Int,
) {
  require 0 <= start <= end <= values.size <= layout.links.size
  require past_values(stream, header, layout, scheme, values, start).fits()
  decreases values.size

  claim past_values(stream, header, layout, scheme, values[..end], start).fits()

  if end < values.size {
    earlier_values_fit(stream, header, layout, scheme, values[..values.size - 1], start, end)
  }
}
