// Finds the monitors nearest to a place, with a k-d tree.

import sorted

// A place on a flat map. Any origin and unit will do, such as meters from the city's center.
pub data Position { east: i32, north: i32 }

pub data Site { position: Position, monitor: u32 }

pub const max_found = 12

// The nearest sites, nearest first, as indexes into the tree's sites.
pub data Found {
  size: Size = 0,
  indexes: [u32; max_found] = [0; max_found],
  squared_distances: [F32; max_found] = [F32.infinity(); max_found],
}

// The tree needs no pointers. Each range of sites is halved at its middle index, and `cuts` has the
// dividing line at that index. Sites that are close in the list are mostly close on the map.
pub type Tree { pub readonly sites: List<Site>, cuts: List<Cut> }

type Cut { is_by_east: Bool, at: i32 }

const leaf_size = 12

pub fn Tree.new(take sites: List<Site>) -> Tree {
  var cuts = List.filled(sites.size, Cut { is_by_east: true, at: 0 })
  arrange(edit sites, edit cuts)
  Tree { sites, cuts }
}

fn Position.along(self, is_by_east: Bool) -> i32 {
  if is_by_east { @east } else { @north }
}

fn arrange(edit sites: [Site], edit cuts: [Cut]) {
  claim terminates

  if sites.size <= leaf_size { return }

  is_by_east = extent(sites, true) >= extent(sites, false)
  middle = sites.size / 2
  sorted.select_nth(edit sites, middle, (a, b) => {
    a.position.along(is_by_east) < b.position.along(is_by_east)
  })

  cuts[middle] = Cut { is_by_east, at: sites[middle].position.along(is_by_east) }

  // allow(deep-input): each call halves the sites.
  arrange(edit sites[..middle], edit cuts[..middle])
  arrange(edit sites[middle..], edit cuts[middle..])
}

fn extent(sites: [Site], is_by_east: Bool) -> Int {
  var low = i32.max_value(), high = i32.min_value()
  for site in sites {
    low = min(low, site.position.along(is_by_east))
    high = max(high, site.position.along(is_by_east))
  }

  Int(high) - low
}

// Finds the sites nearest to a site, leaving out that monitor itself.
pub fn Tree.nearest(self, to: Site) -> Found {
  var found = Found {}
  @search(0, @sites.size, to, edit found)
  found
}

fn Tree.search(self, start: Size, end: Size, to: Site, edit found: Found) {
  claim terminates
  decreases end - start

  if end - start <= leaf_size {
    for index in start..end {
      site = @sites[index]
      distance = squared_distance(site.position, to.position)
      if distance < found.reach() and site.monitor != to.monitor { found.add(u32(index), distance) }
    }

    return
  }

  middle = start + (end - start) / 2
  cut = @cuts[middle]
  gap = F32(Int(to.position.along(cut.is_by_east)) - cut.at)
  (near, far) = if gap < 0.0 {
    ((start, middle), (middle, end))
  } else {
    ((middle, end), (start, middle))
  }

  @search(near.0, near.1, to, edit found)

  // A tie is skipped, so that many monitors in one spot don't make every search visit them all.
  if gap * gap < found.reach() { @search(far.0, far.1, to, edit found) }
}

fn squared_distance(a: Position, b: Position) -> F32 {
  east = F32(Int(a.east) - b.east)
  north = F32(Int(a.north) - b.north)
  east * east + north * north
}

// The squared distance that a site has to beat to be added.
fn Found.reach(self) -> F32 { @squared_distances[max_found - 1] }

fn Found.add(edit self, index: u32, distance: F32) {
  var at = min(@size, max_found - 1)
  while at > 0 and @squared_distances[at - 1] > distance {
    @squared_distances[at] = @squared_distances[at - 1]
    @indexes[at] = @indexes[at - 1]
    at -= 1
  }

  @squared_distances[at] = distance
  @indexes[at] = index
  @size = min(@size + 1, max_found)
}
