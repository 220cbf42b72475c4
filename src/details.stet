// Writes and reads the rounded details of one layer.
//
// Each slot that's in the transform has a count of steps in zigzag form, and then its count of
// crossings if a threshold splits its bin (see rounding.stet).
//
// The writer predicts from the values that the phone will have, and not from the true readings. So
// one monitor's rounding never adds to another's, and the tolerance holds however many layers there
// are.

part proofs/details

import leb128
import ./header { Header }
import ./layering { Layout }
import ./range_coder { Invalid, Model, Reader, Stream, Writer }
import ./rounding { Bin, Grid, max_thresholds }
import ./wavelet { Links, Prediction }

const spread_classes = 12

// The details of changes have models of their own, after those of values.
const classes = 2 * spread_classes

// What the writer and the reader both learn as they go. It carries over from layer to layer.
pub type Models {
  steps: [Model; classes] = [Model.new(); classes],
  crossings: [Model; 2] = [Model.new(); 2],
}

pub fn Models.new() -> Models { Models {} }

// What the layers are part of, which decides how their details are measured. The loops that
// take one are inlined where that saves a snapshot from testing it at every slot.
pub type Scheme = snapshot | full | update(Base)

// What an update starts from. A slot's value is none if it was offline, a spike or a dip. No guess
// goes below `floor`, since the header's range also reaches the dips.
pub data Base { values: List<i32?>, offline: List<Size>, floor: i32 }

// The slots that a phone takes to be offline, unless the first layer lists them.
pub fn Scheme.offline(self) -> [Size] {
  if self is :update(base) { base.offline } else { [] }
}

// A predicted value, and which model suits its detail. The detail is counted in steps from
// `origin`.
type Forecast { value: i32, origin: i32, class: Size, has_fixed_bins: Bool = false }
  where class < classes

inline fn forecast(header: Header, scheme: Scheme, links: Links, earlier: [i32?]) -> Forecast {
  require links.is_before(earlier.size)
  claim never panics
  claim terminates
  claim if header.spans(earlier) { header.grid.lowest <= result.value <= header.grid.highest }
  claim scheme is :update(_) or is_predicted(links, earlier, result.value)
  claim scheme is :snapshot or result.origin % header.grid.step() == 0

  match scheme {
    :snapshot => from_links(header, links, earlier)
    :full => from_links(header, links, earlier).in_fixed_bins(header.grid)
    :update(base) => (from_base(header.grid, base, links, earlier)
      else from_links(header, links, earlier)).in_fixed_bins(header.grid)
  }
}

inline fn from_links(header: Header, links: Links, earlier: [i32?]) -> Forecast {
  require links.is_before(earlier.size)
  claim never panics
  claim terminates
  claim if header.spans(earlier) { header.grid.lowest <= result.value <= header.grid.highest }
  claim is_predicted(links, earlier, result.value)

  proof wavelet.prediction_is_within(links, earlier, i32.min_value(), i32.max_value())

  prediction = wavelet.predict(links, earlier)
    else return Forecast { value: header.base, origin: header.base, class: 0 }

  value = i32(prediction.rounded())
  Forecast { value, origin: value, class: spread_class(header.grid, prediction.spread) }
}

// Expects a monitor to have changed as its links have. Returns none if it has no value in the base.
inline fn from_base(grid: Grid, base: Base, links: Links, earlier: [i32?]) -> Forecast? {
  require links.is_before(earlier.size)
  claim never panics
  claim terminates
  claim if result is some(found) { grid.lowest <= found.value <= grid.highest }

  before = try try base.values.get(earlier.size)
  change = wavelet.predict_change(links, earlier, base.values) else unchanged
  value = i32(max(before + change.rounded(), Int(base.floor)).clamp(grid.lowest, grid.highest))
  Forecast { value, origin: value, class: spread_classes + spread_class(grid, change.spread) }
}

const unchanged = Prediction { total: 0, weight: 1, spread: 0 }

// This is roughly the logarithm of the spread in steps, without a division.
inline fn spread_class(grid: Grid, spread: Size) -> Size {
  min((spread >> (grid.step().bit_width() - 1)).bit_width(), spread_classes - 1)
}

// A round's values are already in bins around the multiples of the step (see round.stet), so
// counting from one of those loses nothing.
inline fn Forecast.in_fixed_bins(self, grid: Grid) -> Forecast {
  Forecast { ..self, origin: grid.multiple_near(@value), has_fixed_bins: true }
}

// A reading is likelier to be on the same side of a threshold as its bin's center. A fixed bin
// wasn't placed by the prediction, so there the prediction itself says more.
inline fn crossing_class(expected: Forecast, bin: Bin, threshold: i32) -> Size {
  Int(threshold <= if expected.has_fixed_bins { Int(expected.value) } else { bin.center })
}

// Writes the slots in start..end, and replaces their readings with what the phone will have.
pub inline fn write_layer(
  edit writer: Writer,
  edit models: Models,
  header: Header,
  layout: Layout,
  scheme: Scheme,
  edit values: [i32?],
  start: Size,
  end: Size,
) {
  require start <= end <= values.size, values.size == layout.links.size
  proved require header.spans(values),
    models == models_after(header, layout, scheme, values[..start])
  proved require header.grid.thresholds.size <= max_thresholds
  claim never panics
  claim terminates
  claim header.spans(values) and models == models_after(header, layout, scheme, values[..end])
  claim values[..start] == (old values)[..start] and values[end..] == (old values)[end..]
  claim every slot in start..end {
    is_sent(header.grid, scheme, (old values)[slot], values[slot])
  }

  claim every bytes: List<u8> {
    writer.place_in(bytes)
      == past_values((old writer).place_in(bytes), header, layout, scheme, values[..end], start)
  }

  for slot in start..end {
    invariant header.spans(values)
      and models == models_after(header, layout, scheme, values[..slot])
    invariant values[..start] == (old values)[..start] and values[slot..] == (old values)[slot..]

    // The readings so far have been replaced by what the phone will have.
    invariant every i in start..slot { is_sent(header.grid, scheme, (old values)[i], values[i]) }
    invariant every bytes: List<u8> {
      writer.place_in(bytes)
        == past_values((old writer).place_in(bytes), header, layout, scheme, values[..slot], start)
    }

    spec earlier = values[..slot]
    reading = values[slot] else continue
    expected = forecast(header, scheme, layout.links[slot], values[..slot])
    prove if scheme is not :snapshot and header.grid.is_fixed(reading) {
      header.grid.round_trip(reading, expected.origin) == reading
    } by {
      rounding.multiples_round_alike(header.grid, reading, expected.origin)
    }

    values[slot] = write_reading(edit writer, edit models, header.grid, expected, reading)
    prove values[..slot + 1][..slot] == earlier
  }
}

// Fills in the values of the slots in start..end.
pub simd fn read_layer(
  take reader: Reader,
  edit models: Models,
  header: Header,
  layout: Layout,
  scheme: Scheme,
  is_left_out: [Bool],
  edit values: [i32?],
  start: Size,
  end: Size,
) {
  require start <= end <= values.size,
    values.size == is_left_out.size,
    values.size == layout.links.size
  proved require header.spans(values), every slot in start..values.size { values[slot] is none }
  claim never panics
  claim terminates
  claim header.spans(values)
  claim values[..start] == (old values)[..start] and values[end..] == (old values)[end..]
  claim if succeeds {
    every slot in start..end { (values[slot] is none) == is_left_out[slot] }
  }

  // If some values come next, they're the ones that are read.
  spec known = (old values)[..start]
  spec opening = Opening {
    stream: (old reader).place(),
    models: old models,
    known,
    is_left_out,
    end,
  }

  claim every sent: List<i32?> {
    if opening.leads_to(sent, header, layout, scheme) {
      succeeds and values[..end] == sent and models == models_after(header, layout, scheme, sent)
    }
  }

  for slot in start..end {
    invariant every sent: List<i32?> {
      if opening.leads_to(sent, header, layout, scheme) {
        values[..slot] == sent[..slot]
          and models == models_after(header, layout, scheme, sent[..slot])
          and reader.place()
            == past_values(opening.stream, header, layout, scheme, sent[..slot], start)
      }
    }

    prove every sent: List<i32?> {
      if opening.leads_to(sent, header, layout, scheme) {
        sent[..slot + 1][..slot] == sent[..slot]
          and past_values(opening.stream, header, layout, scheme, sent[..slot + 1], start).fits()
      }
    } by {
      earlier_values_fit(opening.stream, header, layout, scheme, sent, start, slot + 1)
    }

    if is_left_out[slot] { continue }
    expected = forecast(header, scheme, layout.links[slot], values[..slot])
    values[slot] = read_reading(edit reader, edit models, header.grid, expected)
  }
}

// Fills in a prediction for each slot from `start` on, whose layers haven't arrived.
pub inline fn add_guesses(
  header: Header,
  layout: Layout,
  scheme: Scheme,
  is_left_out: [Bool],
  edit values: [i32?],
  start: Size,
) {
  require start <= values.size, values.size == is_left_out.size, values.size == layout.links.size
  proved require header.spans(values), every slot in start..values.size { values[slot] is none }
  claim never panics
  claim terminates
  claim header.spans(values) and values[..start] == (old values)[..start]
  claim every slot in start..values.size {
    (values[slot] is none) == is_left_out[slot]
      and (scheme is :update(_) or is_predicted(layout.links[slot], values[..slot], values[slot]))
  }

  for slot in start..values.size {
    invariant header.spans(values)
    invariant values[..start] == (old values)[..start] and values[slot..] == (old values)[slot..]
    invariant every i in start..slot {
      (values[i] is none) == is_left_out[i]
        and (scheme is :update(_) or is_predicted(layout.links[i], values[..i], values[i]))
    }

    if is_left_out[slot] { continue }
    spec before = values
    values[slot] = forecast(header, scheme, layout.links[slot], values[..slot]).value
    prove every i in 0..slot + 1 { values[..i] == before[..i] }
  }
}

// Returns the value that `read_reading` will.
fn write_reading(
  edit writer: Writer,
  edit models: Models,
  grid: Grid,
  expected: Forecast,
  reading: i32,
) -> i32 {
  proved require grid.lowest <= reading <= grid.highest, grid.thresholds.size <= max_thresholds
  claim never panics
  claim terminates
  claim result == grid.round_trip(reading, expected.origin)
  claim models == (old models).after(grid, expected, result)
  claim every bytes: List<u8> {
    writer.place_in(bytes)
      == past_value((old writer).place_in(bytes), old models, grid, expected, result)
  }

  proof rounding.rounds_to_itself(grid, reading, expected.origin)
  steps = grid.steps_to(reading, expected.origin)
  writer.number(edit models.steps[expected.class], Int(leb128.zigzag(steps)))
  bin = grid.bin(expected.origin, steps) else panic("a reading is in the bin that it rounds to")

  var crossings = 0
  if grid.split(bin) is some(threshold) {
    crossings = grid.crossings(bin, reading)
    writer.number(edit models.crossings[crossing_class(expected, bin, threshold)], crossings)
  }

  grid.restore(bin, crossings) else panic("a reading's bin has a value in its category")
}

inline fn read_reading(
  edit reader: Reader,
  edit models: Models,
  grid: Grid,
  expected: Forecast,
) -> i32 {
  claim never panics
  claim terminates
  claim if succeeds { grid.lowest <= result <= grid.highest }
  claim every value: i32 {
    if past_value((old reader).place(), old models, grid, expected, value).fits() {
      succeeds
        and result == value
        and models == (old models).after(grid, expected, value)
        and reader.place() == past_value((old reader).place(), old models, grid, expected, value)
    }
  }

  steps = leb128.from_zigzag(u64(reader.number(edit models.steps[expected.class])))

  // The proof is several times slower without this.
  prove every value: i32 {
    if past_value((old reader).place(), old models, grid, expected, value).fits() {
      steps == grid.steps_to(value, expected.origin)
    }
  }

  bin = grid.bin(expected.origin, steps) else fail Invalid {}

  var crossings = 0
  if grid.split(bin) is some(threshold) {
    crossings = reader.number(edit models.crossings[crossing_class(expected, bin, threshold)])
  }

  grid.restore(bin, crossings) else fail Invalid {}
}
