// Every spot that can be walked to from the trailhead.
fn reachable(pass: Pass) -> Set<Spot> {
  var reached = Set.of([trailhead]), frontier: List<Spot> = [trailhead]
  while frontier.pop() is some(spot) {
    for direction in grid.Direction.all {
      next = spot.toward(direction) else continue
      if pass.is_rock(next) or reached.has(next) { continue }
      reached.add(next)
      frontier.push(next)
    }
  }

  reached
}

test "rocks never cut off a site or the summer grass" (seed: Seed) {
  (pass, _) = generate(seed)
  reached = reachable(pass)
  expect pass.sites.all(site => reached.has(site.spot))
  expect reached.any(spot => is_pasture(spot))
}

test "a seed always gives the same pass, and another seed gives another" {
  expect generate(7) == generate(7) and generate(7) != generate(8)
}

test "the summit has deep drifts, and the sites and the pasture are nearly bare" {
  (pass, snow) = generate(each(1, 2, 3))
  expect snow.covers.any(cover => cover.depth() > 1200)
  expect pass.sites.all(site => snow.at(site.spot).depth() < 120)
  expect snow.at(Spot { x: pasture_column, y: 9 }).depth() == 0
}
