// The snow that lies on the pass. Only this module can change its depth.
import ./grid { Spot }

pub type Millimeters = Size
pub type Percent = Int where 0 <= it <= 100

// Trampled snow takes up this many times less room.
const packing_ratio = 4

// The snow at one spot. Feet sink through the loose layer, and stand on the packed one.
pub data Cover { loose: Millimeters, packed: Millimeters = 0 }

pub fn Cover.depth(self) -> Int { @loose + @packed }

pub type Snowfield { pub readonly covers: List<Cover> } where covers.size == grid.area

pub fn Snowfield.new(depth_at: fn(Spot) -> Millimeters) -> Snowfield {
  Snowfield { covers: List.filled_by(grid.area, i => Cover { loose: depth_at(grid.spot_of(i)) }) }
}

pub fn Snowfield.at(self, spot: Spot) -> Cover { @covers[spot.index()] }

// Presses a share of the loose snow at one spot into the packed layer.
pub fn Snowfield.trample(edit self, spot: Spot, share: Percent) {
  // Trampling changes only the snow underfoot, and never makes it deeper or harder to cross.
  claim every i in 0..grid.area { i == spot.index() or @covers[i] == old @covers[i] }
  claim @at(spot).depth() <= (old self).at(spot).depth()
  claim @at(spot).loose == (old self).at(spot).loose * (100 - share) / 100

  edit cover = @covers[spot.index()]
  left = cover.loose * (100 - share) / 100
  cover.packed += (cover.loose - left) / packing_ratio
  cover.loose = left
}
