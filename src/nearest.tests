import random

fn plain_distance(a: Site, b: Site) -> F32 {
  if a.position == b.position {
    apart = F32(Int(a.monitor) - b.monitor) * hair
    return apart * apart
  }

  east = F32(Int(a.position.east) - b.position.east)
  north = F32(Int(a.position.north) - b.position.north)
  east * east + north * north
}

// Compares each site's search with a sort of all the other sites.
fn expect_nearest(positions: [Position]) {
  sites = List.filled_by(positions.size, i => Site { position: positions[i], monitor: u32(i) })
  tree = Tree.new(sites)
  expect tree.sites.sorted_by(site => site.monitor) == sites

  for site in sites {
    found = tree.nearest(site)
    chosen = found.indexes[..found.size].map(index => tree.sites[index])
    expect Set.of(chosen.map(other => other.monitor)).size == found.size and not chosen.has(site)

    others = sites.filter(other => other != site)
    distances = others.map(other => plain_distance(other, site))
    expected = distances.sorted_by(distance => distance)
    expect found.squared_distances[..found.size] == expected.first_items(max_found)
    expect chosen.map(other => plain_distance(other, site)) == expected.first_items(max_found)
  }
}

test "the tree finds what a full search does" (positions: List<Position>) {
  expect_nearest(positions)
}

test "a deep tree finds what a full search does, in one spot, along a road and across the map" {
  (width, height) = each((1, 1), (5, 5), (10_000, 1), (10_000, 10_000), (1 << 32, 1 << 32))
  var rng = random.new(1)
  expect_nearest(List.filled_by(200, _ => Position {
    east: i32(rng.below(width) - width / 2),
    north: i32(rng.below(height) - height / 2),
  }))
}
