// One crossing of the pass, and what the herder can do. This module knows nothing about the screen.
import ./grid { Direction, Spot }
import ./pass { Pass, Seed }
import ./snow { Snowfield }

// How much of the loose snow the herder's boots pack.
const boot_share = 35

pub type Journey {
  pub readonly pass: Pass,
  pub readonly snow: Snowfield,
  pub readonly herder: Spot,
}

pub fn Journey.new(seed: Seed) -> Journey {
  (land, cover) = pass.generate(seed)
  Journey { pass: land, snow: cover, herder: pass.trailhead }
}

pub fn Journey.walk(edit self, direction: Direction) {
  next = @herder.toward(direction) else return
  if @pass.is_rock(next) { return }
  @herder = next
  @snow.trample(@herder, boot_share)
}
