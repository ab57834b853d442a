// The evening count, and what a night does to each yak.
import ./grid { Spot }
import ./herd { Herd }
import ./pass { Pass }
import ./roster { Name }
import ./snow { Percent }
import ./weather { Sky }

// A yak is in camp if it's within this many paces of the tent.
const radius = 6

// The herder will go this many paces from the tent to fetch a stray.
const fetching_distance = 12

// What a night alone in the dark costs, on top of the cold.
const straying_cost = 150

// `feed` is the strength that a night there gives, and `exposure` is how much of the cold gets in.
pub table Ground | title: Str                   | feed: Int | exposure: Percent {
  open_snow      | "open snow"                  | 0         | 100
  corral         | "walls and old hay"          | 160       | 50
  meadow         | "grazing, but no shelter"    | 230       | 100
  overhang       | "shelter, but little to eat" | 70        | 0
  pasture        | "all the grass they can eat" | 400       | 50
}

pub fn ground_at(land: Pass, tent: Spot) -> Ground {
  if pass.is_pasture(tent) { return :pasture }
  site = land.site_at(tent) else return :open_snow
  match site.shelter {
    :corral => :corral
    :meadow => :meadow
    :overhang => :overhang
  }
}

// The strength that a yak gains overnight, which is negative if it loses some.
pub fn night_gain(ground: Ground, sky: Sky, has_come_in: Bool) -> Int {
  // Straying is never better than coming in, wherever the camp is.
  claim result >= -sky.chill - straying_cost
  claim (result == -sky.chill - straying_cost) == not has_come_in

  if has_come_in {
    ground.feed - sky.chill * ground.exposure / 100
  } else {
    -sky.chill - straying_cost
  }
}

pub fn is_in_camp(yak: Spot, tent: Spot) -> Bool { yak.paces_to(tent) <= radius }

// One line of the count: a yak, and how many paces east and south of the tent it is.
pub data Tally { name: Name, east: Int, south: Int, is_in_camp: Bool }

fn Tally.new(name: Name, yak: Spot, tent: Spot) -> Tally {
  Tally { name, east: yak.x - tent.x, south: yak.y - tent.y, is_in_camp: is_in_camp(yak, tent) }
}

pub fn Tally.whereabouts(self) -> Text {
  var legs = List<Text>()
  if @east != 0 {
    legs.push("{@east.abs()} {if @east > 0 { "east" } else { "west" }}")
  }

  if @south != 0 {
    legs.push("{@south.abs()} {if @south > 0 { "south" } else { "north" }}")
  }

  place = if legs.is_empty() { "at the tent" } else { legs.join(", ") }
  if @is_in_camp { "in camp, {place}" } else { "LEFT OUT, {place}" }
}

// What "in camp" means, for claims. It doesn't use `radius`, since it's there to check that too.
pub spec fn is_by_the_tent(yak: Spot, tent: Spot) -> Bool {
  (yak.x - tent.x).abs() + (yak.y - tent.y).abs() <= 6
}

pub fn count(yaks: Herd, tent: Spot) -> List<Tally> {
  // It has a line for each of the twelve, and no others.
  claim result.size == 12
  claim every name: Name { result[Int(name)].name == name }

  // Whoever paces out a line from the tent finds that yak.
  claim every tally in result {
    tent.x + tally.east == yaks.spot(tally.name).x
      and tent.y + tally.south == yaks.spot(tally.name).y
  }

  // A line says "in camp" just when that yak is within six paces of the tent.
  claim every tally in result {
    tally.is_in_camp == is_by_the_tent(yaks.spot(tally.name), tent)
  }

  Name.all.map(name => Tally.new(name, yaks.spot(name), tent))
}

// Whether it's left out within twelve paces. Like the next two, it's for claims, and shares nothing
// with the code that it judges.
pub spec fn can_be_fetched(name: Name, yaks: Herd, tent: Spot) -> Bool {
  6 < paces_between(yaks.spot(name), tent) <= 12
}

// Whether it's the stray, or is the stray's calf or mother and more than five paces from the tent.
pub spec fn comes_to_the_tent(name: Name, stray: Name?, yaks: Herd, tent: Spot) -> Bool {
  pairs = [(Name.lhamo, Name.lulu), (:pema, :puchu), (:metok, :momo)]
  stray == name
    or paces_between(yaks.spot(name), tent) > 5 and any (mother, calf) in pairs {
      name == mother and stray == calf or name == calf and stray == mother
    }
}

spec fn paces_between(a: Spot, b: Spot) -> Int { (a.x - b.x).abs() + (a.y - b.y).abs() }

// Whether this is the first of the weakest that can be fetched, or none because nobody can be.
pub spec fn is_one_to_fetch(stray: Name?, yaks: Herd, tent: Spot) -> Bool {
  name = stray else return every other in Name.all { not can_be_fetched(other, yaks, tent) }
  strength = yaks.condition(name).strength
  can_be_fetched(name, yaks, tent) and every other in Name.all {
    if can_be_fetched(other, yaks, tent) {
      yaks.condition(other).strength > strength
        or yaks.condition(other).strength == strength and Int(name) <= Int(other)
    }
  }
}

// The weakest of the yaks that are left out and can be fetched. A tie goes to the earlier in the
// list.
pub fn stray_to_fetch(yaks: Herd, tent: Spot) -> Name? {
  claim is_one_to_fetch(result, yaks, tent)

  Name.all
    .filter(name => {
      spot = yaks.spot(name)
      not is_in_camp(spot, tent) and spot.paces_to(tent) <= fetching_distance
    })
    .min_by(name => (yaks.condition(name).strength, Int(name)))
}
