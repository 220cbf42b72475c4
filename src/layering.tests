import random
import ../tests/scenes { street_positions }

// What the transform relies on: every monitor has one slot, and is linked only to coarser ones.
fn expect_sound(layout: Layout, count: Size) {
  expect layout.monitors.sorted() == List.filled_by(count, i => u32(i))
  expect layout.links.size == count
  expect layout.layer_ends.is_sorted() and layout.layer_ends.last() == count
  expect layout.layer_ends[0] <= first_layer_size
  for slot in 1..count {
    links = layout.links[slot]
    layer_start = layout.layer_ends.last_where(end => end <= slot) else slot
    expect links.slots.all(target => target < layer_start)
    expect links.count() > 0 and Set.of(links.slots).size == links.count()
  }
}

test "any positions get a sound layout" (positions: List<Position>) {
  expect_sound(lay_out(positions, []), positions.size)
}

test "each layer has at least a third of what's left, however the monitors are crowded" {
  (width, height) = each((1, 1), (4, 4), (10_000, 1), (10_000, 10_000))
  var rng = random.new(2)
  positions = List.filled_by(500, _ => {
    Position { east: i32(rng.below(width)), north: i32(rng.below(height)) }
  })

  layout = lay_out(positions, [])
  expect_sound(layout, 500)
  for i in 1..layout.layer_ends.size {
    expect 3 * layout.layer_ends[i - 1] <= 2 * layout.layer_ends[i]
  }
}

// If a crowd leaned on a few monitors, it would have no coarse picture of its own, and one outage
// or odd reading would spoil all of its predictions.
test "the coarser layers share the work of predicting, however the monitors are crowded" (
  seed: u32,
) {
  var rng = random.new(seed)
  spots = List.filled_by(1 << rng.below(6), _ => anywhere(edit rng))
  crowded_chance = rng.float()
  positions = List.filled_by(600, _ => {
    if rng.chance(crowded_chance) { spots[rng.below(spots.size)] } else { anywhere(edit rng) }
  })

  rounds: List<List<i32?>> =
    List.filled_by(rng.below(3), _ => List.filled_by(600, _ => some(i32(rng.below(100)))))
  layout = lay_out(positions, rounds)
  for layer in 1..layout.layer_ends.size {
    (start, end) = (layout.layer_ends[layer - 1], layout.layer_ends[layer])
    expect 8 * start >= end

    var dependents = List.filled(start, 0)
    for links in layout.links[start..end] { dependents[links.slots[0]] += 1 }
    expect dependents.all(count => count <= 4 * max_found)
  }
}

fn anywhere(edit rng: random.Rng) -> Position {
  Position { east: i32(rng.below(10_000)), north: i32(rng.below(10_000)) }
}

test "with no history, a monitor's strongest link is close by" {
  layout = lay_out(street_positions(200), [])
  for slot in layout.layer_ends[layout.layer_ends.size - 2]..200 {
    strongest = layout.monitors[layout.links[slot].slots[0]]
    expect (Int(strongest) - layout.monitors[slot]).abs() <= 2
  }
}

test "monitors that have behaved alike are linked, past nearer ones that haven't" {
  // Every other monitor is at the curb, and follows the traffic.
  var rng = random.new(3)
  rounds: List<List<i32?>> = List.filled_by(40, _ => {
    traffic = rng.below(300)
    List.filled_by(200, i => some(i32(100 + i % 2 * traffic + rng.below(5))))
  })

  layout = lay_out(street_positions(200), rounds)
  for slot in layout.layer_ends[0]..200 {
    strongest = layout.monitors[layout.links[slot].slots[0]]
    expect strongest % 2 == layout.monitors[slot] % 2
  }
}

test "32 monitors fit in one layer, and 33 don't" {
  expect lay_out(street_positions(32), []).layer_ends == [32]
  expect lay_out(street_positions(33), []).layer_ends.size == 2
}

test "past the first layer, every monitor has four links to fall back on" {
  layout = lay_out(street_positions(200), [])
  expect layout.links[layout.layer_ends[0]..].all(links => links.count() == 4)
}

test "monitors that share an address are linked to the ones there that behave alike" {
  // The first 200 are indoors, and the rest follow the traffic.
  var rng = random.new(4)
  rounds: List<List<i32?>> = List.filled_by(40, _ => {
    traffic = 100 + rng.below(150)
    List.filled_by(400, i => some(i32(50 + i / 200 * traffic + rng.below(5))))
  })

  layout = lay_out(List.filled(400, Position { east: 0, north: 0 }), rounds)
  for slot in layout.layer_ends[0]..400 {
    strongest = layout.monitors[layout.links[slot].slots[0]]
    expect strongest / 200 == layout.monitors[slot] / 200
  }
}
