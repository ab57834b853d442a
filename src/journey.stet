// One crossing of the pass, and what the herder can do. This module knows nothing about the screen.
import ./grid { Direction, Spot }
import ./snow { Snowfield }

// How much of the loose snow the herder's boots pack.
const boot_share = 35

pub type Journey { pub readonly snow: Snowfield, pub readonly herder: Spot }

pub fn Journey.new() -> Journey {
  Journey { snow: Snowfield.new(_ => 500), herder: Spot { x: 6, y: 9 } }
}

pub fn Journey.walk(edit self, direction: Direction) {
  @herder = @herder.toward(direction) else return
  @snow.trample(@herder, boot_share)
}
