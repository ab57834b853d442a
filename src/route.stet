// Finds the least tiring route through the snow that a yak can see.
import ./grid { Direction, Spot }

// No yak sees further than this, to any side.
pub const max_sight = 5
pub type Sight = Int where 0 <= it <= max_sight

const side = 2 * max_sight + 1
pub const square_count = side * side

// A place in a yak's view. The squares are numbered row by row, and the yak is in the middle one.
pub type Square = Int where 0 <= it < square_count
pub const middle: Square = square_count / 2

pub type Effort = Int where it >= 1

// What a yak makes of a square that it could walk to.
pub data Footing {
  // What it takes to step in.
  effort: Effort,
  // The effort that the yak expects to have left, if its route ends here.
  remaining: Int,
}

// A square is none if the yak can't see it or won't go there.
pub data Outlook { squares: List<Footing?> } where squares.size == square_count

// The arguments of `judge` are a square's paces east and south of the yak.
pub fn Outlook.new(judge: fn(Int, Int) -> Footing?) -> Outlook {
  Outlook {
    squares: List.filled_by(square_count, i => judge(i % side - max_sight, i / side - max_sight)),
  }
}

// Where a square is on the map, if it's on the map at all.
pub spec fn place_of(square: Square, yak: Spot) -> Spot? {
  grid.spot_at(yak.x + square % side - max_sight, yak.y + square / side - max_sight)
}

// The square that's one step from the yak.
pub spec fn Outlook.next_to_yak(self, direction: Direction) -> Footing? {
  @squares[middle + direction.dy * side + direction.dx]
}

pub fn beside(square: Square, direction: Direction) -> Square? {
  match direction {
    :east => if square % side < side - 1 { square + 1 } else { none }
    :west => if square % side > 0 { square - 1 } else { none }
    :north => Square.of(square - side)
    :south => Square.of(square + side)
  }
}

// How tiring a route is: the effort of each step, and then what's left where it ends. It's none if
// the route leaves the squares that the yak can use.
pub spec fn toil(outlook: Outlook, from: Square, route: [Direction]) -> Int? {
  here = try outlook.squares[from]
  direction = route.first() else return here.remaining
  next = try beside(from, direction)
  there = try outlook.squares[next]
  there.effort + try toil(outlook, next, route[1..])
}

// Returns the steps to take, of which there are none if it's best to stay put.
pub fn least_tiring(outlook: Outlook) -> List<Direction> {
  require outlook.squares[middle] is not none

  // The route can be walked, and no route of any length is less tiring.
  claim toil(outlook, middle, result) is not none
  claim if result.first() is some(direction) { outlook.next_to_yak(direction) is not none }
  claim every other: List<Direction> {
    if toil(outlook, middle, result) is some(chosen)
        and toil(outlook, middle, other) is some(rival) {
      chosen <= rival
    }
  }

  plans = settle(outlook)
  prove every other: List<Direction> {
    if toil(outlook, middle, other) is some(rival) { plans[middle].toil <= rival }
  } by {
    no_route_beats(outlook, plans, middle, other)
  }

  follow(outlook, plans, middle)
}

// The best way found so far to go on from a square. With no step, it's to stop there.
data Plan { toil: Int, step: Direction? }

// A plan is sound if it's no more tiring than stopping, and can be carried out for what it says.
spec fn is_sound(outlook: Outlook, plans: [Plan], square: Square) -> Bool {
  here = outlook.squares[square] else return true
  plan = plans.get(square) else return false
  direction = plan.step else return plan.toil == here.remaining
  next = beside(square, direction) else return false
  there = outlook.squares[next] else return false
  onward = plans.get(next) else return false
  there.effort + onward.toil <= plan.toil <= here.remaining
}

// Whether a step in this direction would be no better than the square's plan.
spec fn is_no_better(
  outlook: Outlook,
  plans: [Plan],
  square: Square,
  direction: Direction,
) -> Bool {
  if outlook.squares[square] is none { return true }
  next = beside(square, direction) else return true
  there = outlook.squares[next] else return true
  plan = plans.get(square) else return false
  onward = plans.get(next) else return false
  plan.toil <= there.effort + onward.toil
}

spec fn is_settled(outlook: Outlook, plans: [Plan], square: Square) -> Bool {
  is_no_better(outlook, plans, square, :east)
    and is_no_better(outlook, plans, square, :north)
    and is_no_better(outlook, plans, square, :south)
    and is_no_better(outlook, plans, square, :west)
}

spec fn are_sound(outlook: Outlook, plans: [Plan]) -> Bool {
  plans.size == square_count
    and every square in 0..square_count { is_sound(outlook, plans, square) }
}

spec fn are_settled(outlook: Outlook, plans: [Plan]) -> Bool {
  every square in 0..square_count { is_settled(outlook, plans, square) }
}

// Improves the plans until none can be improved, as Bellman and Ford do.
fn settle(outlook: Outlook) -> List<Plan> {
  claim are_sound(outlook, result) and are_settled(outlook, result)

  // The plan for a square that can't be used is never read.
  var plans = outlook.squares.map(square => Plan { toil: square?.remaining else 0, step: none })
  loop {
    // Plans only ever get cheaper, so one that relies on a neighbor's stays sound.
    invariant are_sound(outlook, plans)

    var has_improved = false
    for square in 0..square_count {
      invariant has_improved or every done in 0..square { is_settled(outlook, plans, done) }

      plans[square] = better_plan(outlook, plans, square) else continue
      has_improved = true
    }

    if not has_improved { return plans }
  }
}

fn better_plan(outlook: Outlook, plans: [Plan], square: Square) -> Plan? {
  require plans.size == square_count

  if outlook.squares[square] is none { return none }

  var better: Plan? = none
  for direction in [Direction.east, :north, :south, :west] {
    next = beside(square, direction) else continue
    there = outlook.squares[next] else continue
    total = there.effort + plans[next].toil
    if total < (better else plans[square]).toil { better = Plan { toil: total, step: direction } }
  }

  better
}

fn follow(outlook: Outlook, plans: [Plan], from: Square) -> List<Direction> {
  proved require are_sound(outlook, plans) and outlook.squares[from] is not none
  claim toil(outlook, from, result) is some(total) and total <= plans[from].toil

  direction = plans[from].step else return []
  next = beside(from, direction) else panic("a plan never steps out of sight")
  [direction] + follow(outlook, plans, next)
}

proof fn no_route_beats(outlook: Outlook, plans: [Plan], from: Square, route: [Direction]) {
  require are_sound(outlook, plans) and are_settled(outlook, plans)
  claim if toil(outlook, from, route) is some(total) { plans[from].toil <= total }

  if route.first() is some(direction) and beside(from, direction) is some(next) {
    no_route_beats(outlook, plans, next, route[1..])
  }
}
