// The evening count, and what a night does to each yak.
part camp_rule

import ./grid { Spot }
import ./herd { Herd }
import ./pass { Pass }
import ./roster { Name }
import ./snow { Percent }
import ./weather { Sky }

// A yak is in camp if it's within this many paces of the tent.
const radius = 6

// The herder will go this many paces from the tent to fetch a stray.
const fetching_distance = 12

// What a night alone in the dark costs, on top of the cold.
const straying_cost = 150

// `feed` is the strength that a night there gives, and `exposure` is how much of the cold gets in.
pub table Ground | title: Str                   | feed: Int | exposure: Percent {
  open_snow      | "open snow"                  | 0         | 100
  corral         | "walls and old hay"          | 160       | 50
  meadow         | "grazing, but no shelter"    | 230       | 100
  overhang       | "shelter, but little to eat" | 70        | 0
  pasture        | "all the grass they can eat" | 400       | 50
}

pub fn ground_at(land: Pass, tent: Spot) -> Ground {
  if pass.is_pasture(tent) { return :pasture }
  site = land.site_at(tent) else return :open_snow
  match site.shelter {
    :corral => :corral
    :meadow => :meadow
    :overhang => :overhang
  }
}

// The strength that a yak gains overnight, which is negative if it loses some.
pub fn night_gain(ground: Ground, sky: Sky, has_come_in: Bool) -> Int {
  // Straying is never better than coming in, wherever the camp is.
  claim result >= -sky.chill - straying_cost
  claim (result == -sky.chill - straying_cost) == not has_come_in

  if has_come_in {
    ground.feed - sky.chill * ground.exposure / 100
  } else {
    -sky.chill - straying_cost
  }
}

pub fn is_in_camp(yak: Spot, tent: Spot) -> Bool { yak.paces_to(tent) <= radius }

// One line of the count: a yak, and how many paces east and south of the tent it is.
pub data Tally { name: Name, east: Int, south: Int, is_in_camp: Bool }

fn Tally.new(name: Name, yak: Spot, tent: Spot) -> Tally {
  Tally { name, east: yak.x - tent.x, south: yak.y - tent.y, is_in_camp: is_in_camp(yak, tent) }
}

pub fn Tally.whereabouts(self) -> Text {
  var legs = List<Text>()
  if @east != 0 {
    legs.push("{@east.abs()} {if @east > 0 { "east" } else { "west" }}")
  }

  if @south != 0 {
    legs.push("{@south.abs()} {if @south > 0 { "south" } else { "north" }}")
  }

  place = if legs.is_empty() { "at the tent" } else { legs.join(", ") }
  if @is_in_camp { "in camp, {place}" } else { "LEFT OUT, {place}" }
}

pub fn count(yaks: Herd, tent: Spot) -> List<Tally> {
  // It has a line for each of the twelve, and no others.
  claim result.size == 12
  claim every name: Name { result[Int(name)].name == name }

  // Whoever paces out a line from the tent finds that yak.
  claim every tally in result {
    tent.x + tally.east == yaks.spot(tally.name).x
      and tent.y + tally.south == yaks.spot(tally.name).y
  }

  // A line says "in camp" just when that yak is within six paces of the tent.
  claim every tally in result {
    tally.is_in_camp == is_by_the_tent(yaks.spot(tally.name), tent)
  }

  Name.all.map(name => Tally.new(name, yaks.spot(name), tent))
}

// The weakest of the yaks that are left out and can be fetched. A tie goes to the earlier in the
// list.
pub fn stray_to_fetch(yaks: Herd, tent: Spot) -> Name? {
  claim is_one_to_fetch(result, yaks, tent)

  Name.all
    .filter(name => {
      spot = yaks.spot(name)
      not is_in_camp(spot, tent) and spot.paces_to(tent) <= fetching_distance
    })
    .min_by(name => (yaks.condition(name).strength, Int(name)))
}
