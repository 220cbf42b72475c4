// Chooses the layers, and the links that predict each monitor.
//
// Each pass peels off a layer of monitors that their neighbors predict well, and links them to the
// ones that stay. Those go on to the next pass, until only one is left.

import ./likeness { History }
import ./nearest { Position, Site, Tree, max_found }
import ./wavelet { Links, max_links }

// The monitor and the links of each slot, and the slot at which each layer ends.
pub data Layout { monitors: List<u32>, links: List<Links>, layer_ends: List<Size> }
  where links.size == monitors.size,
    monitors.size <= u32.max_value(),
    monitors.all(monitor => monitor < monitors.size),
    links.all(own => own.slots.all(target => target < links.size)),
    links.size.all_below(slot => links[slot].is_before(slot)),
    layer_ends.is_sorted(),
    layer_ends.all(end => end <= monitors.size),
    layer_ends.last() == monitors.size

// A monitor that's peeled off holds back this many of its best matches, unless they've gone
// already. So each pass peels off at least a third of the monitors, and usually about half.
const kept_matches = 2

// The coarsest passes share the first layer, up to this many monitors, since a layer for each
// would be mostly framing.
const first_layer_size = 32

// A nearby monitor, and how badly it's expected to predict.
type Match { index: u32, cost: F64 }

type Matches { size: Size, items: [Match; max_found] }

// Each round of `rounds` has a reading for every position.
pub fn lay_out(positions: [Position], rounds: [List<i32?>]) -> Layout {
  count = positions.size
  var tree = Tree.new(List.filled_by(count, i => Site { position: positions[i], monitor: u32(i) }))
  history = History.new(rounds, tree.sites.map(site => site.monitor))

  // Slots are filled from the end. Links name monitors at first, as their slots aren't known yet.
  var monitors = List.filled(count, u32(0)), links = List.filled(count, Links.of([]))
  var layer_ends: List<Size> = [count]
  while tree.sites.size > 1 {
    (kept, peeled) = split(tree, history)
    is_own_layer = tree.sites.size > first_layer_size
    tree = Tree.new(kept)
    for i, site in peeled {
      monitors[tree.sites.size + i] = site.monitor
      links[tree.sites.size + i] = link(site, tree, history)
    }

    if is_own_layer { layer_ends.push(tree.sites.size) }
  }

  if tree.sites.first() is some(root) { monitors[0] = root.monitor }
  name_slots(monitors, edit links)
  Layout { monitors, links, layer_ends: layer_ends.reversed() }
}

// Returns the sites that stay and the ones that are peeled off, both in the tree's order.
fn split(tree: Tree, history: History) -> (List<Site>, List<Site>) {
  var best = List<[u32; kept_matches]>(), costs = List<F64>()
  for site in tree.sites {
    found = matches(site, tree, history)
    best.push([found.items[0].index, found.items[min(1, found.size - 1)].index])
    costs.push(found.items[0].cost)
  }

  // The monitors that are easiest to predict get the first chance to go.
  var order = List.filled_by(costs.size, i => u32(i))
  order.sort_by_int(index => Int(F32(costs[index]).bits()))

  var is_needed = List.filled(order.size, false), is_peeled = List.filled(order.size, false)
  for index in order {
    if is_needed[index] { continue }
    is_peeled[index] = true
    for other in best[index] { is_needed[other] = true }
  }

  var kept = List<Site>(), peeled = List<Site>()
  for index, site in tree.sites {
    if is_peeled[index] { peeled.push(site) } else { kept.push(site) }
  }

  (kept, peeled)
}

// Ranks the tree's sites that are near a site, best first, by distance and by past behavior.
fn matches(site: Site, tree: Tree, history: History) -> Matches {
  near = tree.nearest(site)

  // Without this, sharing a wall would outweigh any history, even for an indoor and outdoor pair.
  padding = 1.0 + F64(near.squared_distances[near.size - 1].sqrt()) / 4.0

  var items = [Match { index: 0, cost: 0.0 }; max_found]
  for k in 0..near.size {
    index = near.indexes[k]
    distance = F64(near.squared_distances[k].sqrt()) + padding
    cost = distance * history.disagreement(site.monitor, tree.sites[index].monitor)
    var at = k
    while at > 0 and items[at - 1].cost > cost {
      items[at] = items[at - 1]
      at -= 1
    }

    items[at] = Match { index, cost }
  }

  Matches { size: near.size, items }
}

// Links a site to its best matches, with weights in inverse proportion to their costs. A poor match
// still gets a weight of 1, so that it can take over when the better ones are offline.
fn link(site: Site, coarser: Tree, history: History) -> Links {
  found = matches(site, coarser, history)
  count = min(found.size, max_links)
  var pairs = [(u32(0), u8(0)); max_links]
  for k, other in found.items[..count] {
    weight = (255.0 * found.items[0].cost / other.cost).round().to_int_clamped(1, 255)
    pairs[k] = (coarser.sites[other.index].monitor, u8(weight))
  }

  Links.of(pairs[..count])
}

// Replaces the monitors that the links name with their slots.
fn name_slots(monitors: [u32], edit links: [Links]) {
  slots = slots_of(monitors)
  for slot in 1..links.size {
    for edit target in links[slot].slots { target = slots[target] }
  }
}

// Takes each slot's monitor, and returns each monitor's slot.
pub fn slots_of(monitors: [u32]) -> List<u32> {
  require monitors.size <= u32.max_value(), monitors.all(monitor => monitor < monitors.size)

  claim never panics
  claim result.size == monitors.size and every slot in result { slot < monitors.size }
  claim every monitor in monitors { monitors[result[monitor]] == monitor }

  var slots = List.filled(monitors.size, u32(0))
  for slot, monitor in monitors { slots[monitor] = u32(slot) }

  slots
}
