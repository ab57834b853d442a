// Places on the map of the pass. The herd travels from west to east.

pub const width = 160
pub const height = 18
pub const area = width * height

pub type Column = Int where 0 <= it < width
pub type Row = Int where 0 <= it < height
pub type Index = Int where 0 <= it < area

// A place on the map. Neighboring spots are one pace apart.
pub data Spot { x: Column, y: Row }

pub table Direction | dx: Int | dy: Int {
  east              | 1       | 0
  north             | 0       | -1
  south             | 0       | 1
  west              | -1      | 0
}

// Returns none for a place that's off the map.
pub fn spot_at(x: Int, y: Int) -> Spot? { Spot { x: try Column.of(x), y: try Row.of(y) } }

// The spot's position in a list that has an item for every spot.
pub fn Spot.index(self) -> Index { @y * width + @x }

pub fn spot_of(index: Index) -> Spot { Spot { x: index % width, y: index / width } }

pub fn Spot.paces_to(self, other: Spot) -> Size { (@x - other.x).abs() + (@y - other.y).abs() }

pub fn Spot.toward(self, direction: Direction) -> Spot? {
  spot_at(@x + direction.dx, @y + direction.dy)
}

// Every spot within so many paces, including this one.
pub fn Spot.surroundings(self, paces: u8) -> List<Spot> {
  reach = Int(paces)
  var spots = List<Spot>()
  for dy in -reach..=reach {
    for dx in -reach..=reach {
      if dx.abs() + dy.abs() <= reach { spots.push(spot_at(@x + dx, @y + dy) else continue) }
    }
  }

  spots
}

expect Spot { x: 9, y: 9 }.surroundings(2).size == 13
expect Spot { x: 0, y: 0 }.surroundings(2).size == 6

test "there's nothing past the edge of the map" {
  corner = Spot { x: 0, y: 0 }
  expect corner.toward(:west) is none and corner.toward(:north) is none
  expect corner.toward(:east) == Spot { x: 1, y: 0 }
  expect Spot { x: width - 1, y: height - 1 }.toward(:south) is none
}

test "a spot is found again by its index" (spot: Spot) { expect spot_of(spot.index()) == spot }
