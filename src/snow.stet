// The snow that lies on the pass. Only this module can change its depth, and it has just four
// ways to: `trample`, `add_snowfall`, `melt` and `drift`.
import bytes { Bytes }
import ./grid { Spot }

pub type Millimeters = Size
pub type Percent = Int where 0 <= it <= 100

// Trampled snow takes up this many times less room.
const packing_ratio = 4

// The snow at one spot. Feet sink through the loose layer, and stand on the packed one.
pub data Cover { loose: Millimeters, packed: Millimeters = 0 }

pub fn Cover.depth(self) -> Int { @loose + @packed }

// A wind is named for where it comes from, and carries snow by `dx` and `dy`.
pub table Wind | title: Str  | dx: Int | dy: Int {
  north        | "north"     | 0       | 1
  northwest    | "northwest" | 1       | 1
  northeast    | "northeast" | -1      | 1
  south        | "south"     | 0       | -1
  southwest    | "southwest" | 1       | -1
  southeast    | "southeast" | -1      | -1
}

// The winter's wind has left the surface smooth, however the ground dips beneath it. `hollows` has
// how far the ground lies below that surface.
pub type Snowfield { pub readonly covers: List<Cover>, hollows: List<Millimeters> }
  where covers.size == grid.area and hollows.size == grid.area
  // Nothing reshapes the ground, which would change where the wind puts snow.
  claim every pub method { @hollows == old @hollows }

pub Snowfield is Bytes

pub fn Snowfield.new(depth_at: fn(Spot) -> Millimeters) -> Snowfield {
  hollows = List.filled_by(grid.area, i => depth_at(grid.spot_of(i)))
  Snowfield { covers: hollows.map(depth => Cover { loose: depth }), hollows }
}

pub fn Snowfield.at(self, spot: Spot) -> Cover { @covers[spot.index()] }

// Whether feet alone could have made this from the earlier snow. They leave the ground as it was,
// add no loose snow, lift no packed snow, and pack only what was loose.
pub spec fn Snowfield.is_trodden_from(self, earlier: Snowfield) -> Bool {
  @hollows == earlier.hollows and every i in 0..grid.area {
    0
      <= (@covers[i].packed - earlier.covers[i].packed) * packing_ratio
      <= earlier.covers[i].loose - @covers[i].loose
  }
}

// Presses a share of the loose snow at one spot into the packed layer.
pub fn Snowfield.trample(edit self, spot: Spot, share: Percent) {
  // Trampling changes only the snow underfoot, and never makes it deeper or harder to cross.
  claim every i in 0..grid.area { i == spot.index() or @covers[i] == old @covers[i] }
  claim @at(spot).depth() <= (old self).at(spot).depth()
  claim @at(spot).loose == (old self).at(spot).loose * (100 - share) / 100
  claim @is_trodden_from(old self)

  edit cover = @covers[spot.index()]
  left = cover.loose * (100 - share) / 100
  cover.packed += (cover.loose - left) / packing_ratio
  cover.loose = left
}

pub fn Snowfield.add_snowfall(edit self, amount: Millimeters) {
  // The same amount of loose snow lands everywhere.
  claim every i in 0..grid.area {
    @covers[i].loose == old @covers[i].loose + amount and @covers[i].packed == old @covers[i].packed
  }

  for edit cover in @covers { cover.loose += amount }
}

// The loose snow goes first.
pub fn Snowfield.melt(edit self, amount: Millimeters) {
  // Every spot loses the same depth, until it's bare.
  claim every i in 0..grid.area {
    @covers[i].depth() == max(old @covers[i].depth() - amount, 0)
  }

  // A thaw never turns a packed track back into loose snow, nor packs any.
  claim every i in 0..grid.area {
    @covers[i].loose <= old @covers[i].loose and @covers[i].packed <= old @covers[i].packed
  }

  for edit cover in @covers {
    from_loose = min(amount, cover.loose)
    cover.loose -= from_loose
    cover.packed -= min(amount - from_loose, cover.packed)
  }
}

// Blows loose snow into any spot whose surface is lower than the one upwind, as a track's is.
pub fn Snowfield.drift(edit self, wind: Wind, force: Percent) {
  // The wind only moves loose snow about. It makes none and loses none.
  claim @covers.sum(cover => cover.loose) == (old @covers).sum(cover => cover.loose)
  claim every i in 0..grid.area { @covers[i].packed == old @covers[i].packed }

  // Each spot gives snow only to the next one downwind, and gets it only from the next one upwind.
  claim every spot: Spot {
    @at(spot).loose
      == (old self).at(spot).loose
        - (old self).carried(spot, wind.downwind_of(spot), force)
        + (old self).carried(wind.upwind_of(spot), spot, force)
  }

  // All is measured before any snow moves, so that the order of the loop doesn't favor any wind.
  lifted = List.filled_by(grid.area, i => @lifted_from(grid.spot_of(i), wind, force))
  prove every spot: Spot {
    blown_so_far(lifted, grid.area, spot) == @carried(spot, wind.downwind_of(spot), force)
  }

  prove every spot: Spot {
    blown_so_far(lifted, grid.area, wind.upwind_of(spot))
      == @carried(wind.upwind_of(spot), spot, force)
  }

  for from in 0..grid.area {
    invariant every spot: Spot {
      @at(spot).loose
        == (old self).at(spot).loose
          - blown_so_far(lifted, from, spot)
          + blown_so_far(lifted, from, wind.upwind_of(spot))
    }

    spot = grid.spot_of(from)
    to = (grid.spot_at(spot.x + wind.dx, spot.y + wind.dy) else continue).index()
    @covers[from].loose -= lifted[from]
    @covers[to].loose += lifted[from]
  }
}

fn Snowfield.lifted_from(self, spot: Spot, wind: Wind, force: Percent) -> Millimeters {
  claim result == @carried(spot, wind.downwind_of(spot), force)

  from = spot.index()
  to = (grid.spot_at(spot.x + wind.dx, spot.y + wind.dy) else return 0).index()
  step = (@covers[from].depth() - @hollows[from]) - (@covers[to].depth() - @hollows[to])

  // Moving half of a step would level it.
  if step <= 0 { 0 } else { min(step * force / 200, @covers[from].loose) }
}

spec fn blown_so_far(lifted: [Millimeters], done: Int, place: Spot?) -> Int {
  if place is some(spot) and spot.index() < done { lifted.get(spot.index()) else 0 } else { 0 }
}

// These two go by the compass, and not by `dx` and `dy`, so that they check those columns.
spec fn Wind.upwind_of(self, spot: Spot) -> Spot? {
  match self {
    :north => spot.toward(:north)
    :northwest => (try spot.toward(:north)).toward(:west)
    :northeast => (try spot.toward(:north)).toward(:east)
    :south => spot.toward(:south)
    :southwest => (try spot.toward(:south)).toward(:west)
    :southeast => (try spot.toward(:south)).toward(:east)
  }
}

spec fn Wind.downwind_of(self, spot: Spot) -> Spot? {
  match self {
    :north => spot.toward(:south)
    :northwest => (try spot.toward(:south)).toward(:east)
    :northeast => (try spot.toward(:south)).toward(:west)
    :south => spot.toward(:north)
    :southwest => (try spot.toward(:north)).toward(:east)
    :southeast => (try spot.toward(:north)).toward(:west)
  }
}

// How far the top of the snow stands above the winter's smooth surface.
spec fn Snowfield.surface(self, spot: Spot) -> Int { @at(spot).depth() - @hollows[spot.index()] }

// What the wind carries between two places: nothing uphill or over the edge of the map, and never
// more than lay loose.
spec fn Snowfield.carried(self, from: Spot?, to: Spot?, force: Percent) -> Int {
  (some(source), some(sink)) = (from, to) else return 0
  min(max(@surface(source) - @surface(sink), 0) * force / 200, @at(source).loose)
}
