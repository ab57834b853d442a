// The lie of the land: rocks, camp sites, and the winter's snow. A seed decides all of it.
import bytes { Bytes }
import random
import shading
import vectors { Vec2 }
import ./grid { Spot }
import ./snow { Millimeters, Snowfield }

pub type Seed = u32

pub const trailhead = Spot { x: 8, y: 9 }
pub const summit_column = 92

// The summer grass covers this column and all those east of it.
pub const pasture_column = 150

// A site reaches this many paces from its middle.
const site_radius = 2

pub type Shelter = corral | meadow | overhang

// A good place to camp.
pub data Site { name: Text, shelter: Shelter, spot: Spot }

// From west to east: each site's name, its kind, and about how far along it is.
const site_plans: List<(Text, Shelter, Int)> = [
  ("Juniper Fold", :corral, 26),
  ("Hare Meadow", :meadow, 43),
  ("Hermit's Cave", :overhang, 59),
  ("Salt Traders' Fold", :corral, 75),
  ("Raven Ledge", :overhang, 93),
  ("Windy Rib", :meadow, 110),
  ("Marmot Fold", :corral, 128),
]

pub type Pass { rocks: List<Bool>, pub readonly sites: List<Site> } where rocks.size == grid.area

pub Pass is Bytes

// Returns a pass, and the snow that lies on it on the first morning.
pub fn generate(seed: Seed) -> (Pass, Snowfield) {
  var rng = random.new(seed)
  shape = Shape.new(edit rng)
  rocks = List.filled_by(grid.area, i => shape.is_rock(grid.spot_of(i)))
  (Pass { rocks, sites: shape.sites }, Snowfield.new(spot => shape.depth(spot)))
}

pub fn Pass.is_rock(self, spot: Spot) -> Bool { @rocks[spot.index()] }

pub fn Pass.site_at(self, spot: Spot) -> Site? {
  @sites.first_where(site => site.spot.paces_to(spot) <= site_radius)
}

pub fn is_pasture(spot: Spot) -> Bool { spot.x >= pasture_column }

// A random, smooth landscape of values from 0 to 1.
type Noise { origin: Vec2<F32> }

fn Noise.new(edit rng: random.Rng) -> Noise {
  Noise { origin: Vec2 { x: rng.float32_pair().0 * 500.0, y: rng.float32_pair().0 * 500.0 } }
}

// Its bumps are about `wide` by `tall` paces.
fn Noise.at(self, x: Int, y: Int, wide: F32, tall: F32) -> F64 {
  shading.noise(@origin + Vec2 { x: F32(x) / wide, y: F32(y) / tall })
}

// What the generator draws from the seed.
type Shape { sites: List<Site>, crags: Noise, way: Noise, gullies: Noise, lumps: Noise }

fn Shape.new(edit rng: random.Rng) -> Shape {
  var sites = List<Site>()
  for (name, shelter, column) in site_plans {
    spot = Spot { x: column + rng.between(-3, 3), y: rng.between(3, grid.height - 4) }
    sites.push(Site { name, shelter, spot })
  }

  Shape {
    sites,
    crags: Noise(edit rng),
    way: Noise(edit rng),
    gullies: Noise(edit rng),
    lumps: Noise(edit rng),
  }
}

// Crags crowd in from the valley's sides. A winding way is kept clear of them from end to end, and
// so is a way to it from each site and from the trailhead.
fn Shape.is_rock(self, spot: Spot) -> Bool {
  if spot.x <= trailhead.x + 3 or spot.x >= pasture_column - 3 { return false }
  if @sites.any(site => site.spot.x == spot.x or site.spot.paces_to(spot) <= site_radius + 1) {
    return false
  }

  way_row = 3.0 + 11.0 * @way.at(spot.x, 0, 22.0, 1.0)
  if (F64(spot.y) - way_row).abs() < 1.5 { return false }

  off_center = (F64(spot.y) / F64(grid.height - 1) * 2.0 - 1.0).abs()
  @crags.at(spot.x, spot.y, 3.5, 2.5) + 0.45 * off_center.powi(4) > 0.8
}

// The snow deepens toward the summit, and lies far deeper in the gullies that cross the way.
fn Shape.depth(self, spot: Spot) -> Millimeters {
  altitude = if spot.x <= summit_column {
    F64(spot.x - trailhead.x + 2) / F64(summit_column - trailhead.x + 2)
  } else {
    F64(pasture_column - spot.x) / F64(pasture_column - summit_column)
  }

  gully = @gullies.at(spot.x + spot.y / 3, spot.y, 4.5, 6.0)
  lump = @lumps.at(spot.x, spot.y, 2.5, 2.5)
  relief = 0.7 * gully + 0.3 * lump
  depth = max(altitude, 0.0).sqrt() * (60.0 + 2200.0 * relief.powi(2))

  // The wind keeps the ground around a site nearly bare.
  paces = @sites.map(site => site.spot.paces_to(spot)).min() else panic("a pass has sites")
  exposure = (F64(paces - 1) / 5.0).clamp(0.05, 1.0)
  (depth * exposure).to_int() else panic("a depth is a small number")
}
