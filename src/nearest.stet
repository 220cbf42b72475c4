// Finds the monitors nearest to a place, with a k-d tree.
//
// Monitors in one spot are set a hair apart, in the order of their numbers, along a third axis.
// Otherwise all of them would find the same few, and a whole crowd would be predicted from those.

import sorted

// A place on a flat map. Any origin and unit will do, such as meters from the city's center.
pub data Position { east: i32, north: i32 }

pub data Site { position: Position, monitor: u32 }

pub const max_found = 12

// The nearest sites, nearest first, as indexes into the tree's sites.
pub data Found {
  size: Size = 0,
  indexes: [u32; max_found] = [0; max_found],
  squared_distances: [F32; max_found] = [F32.infinity(); max_found],
}

// The tree needs no pointers. Each range of sites is halved at its middle index, and `cuts` has the
// dividing line at that index. Sites that are close in the list are mostly close on the map.
pub type Tree { pub readonly sites: List<Site>, cuts: List<Cut> }

// The line goes through `first`, which is the first site of the upper half.
type Cut { axis: Axis, first: Site }

type Axis = east | north | number

// It's too small to change the distance between two spots, whatever the monitors' numbers.
const hair: F32 = 1e-14

const leaf_size = 12

pub fn Tree.new(take sites: List<Site>) -> Tree {
  var cuts = sites.map(site => Cut { axis: :east, first: site })
  arrange(edit sites, edit cuts)
  Tree { sites, cuts }
}

fn Site.along(self, axis: Axis) -> Int {
  match axis {
    :east => @position.east
    :north => @position.north
    :number => @monitor
  }
}

// Ties go by number, so that a search in a crowd starts on the side where its own neighbors are.
fn Site.is_before(self, other: Site, axis: Axis) -> Bool {
  (@along(axis), @monitor) < (other.along(axis), other.monitor)
}

fn Site.gap(self, other: Site, axis: Axis) -> F32 {
  steps = F32(@along(axis) - other.along(axis))
  if axis is :number { steps * hair } else { steps }
}

fn arrange(edit sites: [Site], edit cuts: [Cut]) {
  claim terminates

  if sites.size <= leaf_size { return }

  axis = widest_axis(sites)
  middle = sites.size / 2
  sorted.select_nth(edit sites, middle, (a, b) => a.is_before(b, axis))
  cuts[middle] = Cut { axis, first: sites[middle] }

  // allow(deep-input): each call halves the sites.
  arrange(edit sites[..middle], edit cuts[..middle])
  arrange(edit sites[middle..], edit cuts[middle..])
}

fn widest_axis(sites: [Site]) -> Axis {
  (width, height) = (extent(sites, :east), extent(sites, :north))
  if height > width { :north } else if width > 0 { :east } else { :number }
}

fn extent(sites: [Site], axis: Axis) -> Int {
  var low = Int.max_value(), high = Int.min_value()
  for site in sites {
    low = min(low, site.along(axis))
    high = max(high, site.along(axis))
  }

  high - low
}

// Finds the sites nearest to a site, leaving out that monitor itself.
pub fn Tree.nearest(self, to: Site) -> Found {
  var found = Found {}
  @search(0, @sites.size, to, edit found)
  found
}

fn Tree.search(self, start: Size, end: Size, to: Site, edit found: Found) {
  claim terminates
  decreases end - start

  if end - start <= leaf_size {
    for index in start..end {
      site = @sites[index]
      distance = squared_distance(site, to)
      if distance < found.reach() and site.monitor != to.monitor { found.add(u32(index), distance) }
    }

    return
  }

  middle = start + (end - start) / 2
  cut = @cuts[middle]
  (near, far) = if to.is_before(cut.first, cut.axis) {
    ((start, middle), (middle, end))
  } else {
    ((middle, end), (start, middle))
  }

  @search(near.0, near.1, to, edit found)
  if cut.squared_distance_from(to) < found.reach() { @search(far.0, far.1, to, edit found) }
}

// No site on the far side of a cut is nearer than this. Only sites in one spot are cut by number,
// so then the distance to that spot counts too, and a search from elsewhere doesn't visit them all.
fn Cut.squared_distance_from(self, site: Site) -> F32 {
  if @axis is :number { return squared_distance(site, @first) }
  gap = site.gap(@first, @axis)
  gap * gap
}

fn squared_distance(a: Site, b: Site) -> F32 {
  (east, north, number) = (a.gap(b, :east), a.gap(b, :north), a.gap(b, :number))
  east * east + north * north + number * number
}

// The squared distance that a site has to beat to be added.
fn Found.reach(self) -> F32 { @squared_distances[max_found - 1] }

fn Found.add(edit self, index: u32, distance: F32) {
  var at = min(@size, max_found - 1)
  while at > 0 and @squared_distances[at - 1] > distance {
    @squared_distances[at] = @squared_distances[at - 1]
    @indexes[at] = @indexes[at - 1]
    at -= 1
  }

  @squared_distances[at] = distance
  @indexes[at] = index
  @size = min(@size + 1, max_found)
}
