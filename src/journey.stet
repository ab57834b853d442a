// One crossing of the pass, and what the herder can do. This module knows nothing about the screen.
import ./daylight { Tick }
import ./grid { Direction, Spot }
import ./herd { Herd }
import ./instinct { Call }
import ./pass { Pass, Seed }
import ./snow { Snowfield }
import ./walking { Guide }
import ./weather { Weather }

// How much of the loose snow the herder packs by walking into it, and by stamping on the spot.
const boot_share = 35
const stamp_share = 50

// A pace takes one tick, and one more for each of these that the herder sinks.
const wading_depth = 300

const stamp_ticks = 1
const probe_ticks = 2
const probe_reach = 4

pub type Day = Int where it >= 1

pub type Action = walk(Direction) | stamp | probe | wait | call

pub type Journey {
  pub readonly seed: Seed,
  pub readonly pass: Pass,
  pub readonly snow: Snowfield,
  pub readonly herder: Spot,
  pub readonly herd: Herd,
  pub readonly day: Day = 1,
  pub readonly tick: Tick = 0,
  pub readonly call: Call = :follow,
  probed: Set<Spot> = Set(),
}

pub fn Journey.new(seed: Seed) -> Journey {
  (land, cover) = pass.generate(seed)
  Journey { seed, pass: land, snow: cover, herder: pass.trailhead, herd: Herd.new(pass.trailhead) }
}

pub fn Journey.is_dark(self) -> Bool { @tick == daylight.dusk }

pub fn Journey.weather(self) -> Weather { weather.on_day(@seed, @day) }

pub fn Journey.is_probed(self, spot: Spot) -> Bool { @probed.has(spot) }

// Nothing can be done in the dark.
pub fn Journey.act(edit self, action: Action) {
  if @is_dark() { return }
  match action {
    :walk(direction) => @walk(direction)
    :stamp => {
      @snow.trample(@herder, stamp_share)
      @spend(stamp_ticks)
    }
    :probe => {
      @probed.extend(@herder.surroundings(probe_reach))
      @spend(probe_ticks)
    }
    :wait => @spend(1)
    :call => @call = if @call is :follow { :stay } else { :follow }
  }
}

fn Journey.walk(edit self, direction: Direction) {
  next = @herder.toward(direction) else return
  if @pass.is_rock(next) { return }

  ticks = 1 + @snow.at(next).loose / wading_depth
  @herder = next
  @snow.trample(next, boot_share)
  @spend(ticks)
}

// Lets time go by, but not past dusk.
fn Journey.spend(edit self, ticks: Int) {
  for _ in 0..ticks {
    if @is_dark() { return }
    @tick += 1
    today = @weather()
    if @tick % weather.spell_ticks == 0 { today.work_on(edit @snow) }
    guide = Guide { herder: @herder, call: @call, sight: today.sky.sight }
    walking.advance(edit @herd, edit @snow, @pass, guide)
  }
}
