// Small scenes for the tests of how the herd behaves.
import ./grid { Spot }
import ./herd { Herd }
import ./instinct { Call, Guide }
import ./pass { Pass }
import ./roster { Name }
import ./route { Sight }
import ./snow { Millimeters, Snowfield }
import ./walking

// The herd in its usual rows, with Dorje at (7, 9) and the last two at (2, 9) and (2, 8).
pub data Valley { pass: Pass, snow: Snowfield, yaks: Herd }

// There are no rocks in the first twelve columns.
pub fn Valley.new(depth_at: fn(Spot) -> Millimeters) -> Valley {
  Valley { pass: pass.generate(1).0, snow: Snowfield.new(depth_at), yaks: Herd.new(pass.trailhead) }
}

pub fn Valley.run(edit self, ticks: Int, herder: Spot, call: Call = :follow, sight: Sight = 5) {
  for _ in 0..ticks {
    walking.advance(edit @yaks, edit @snow, @pass, Guide { herder, footprints: [], call, sight })
  }
}

pub fn Valley.set_strength(edit self, name: Name, strength: herd.Strength) {
  @yaks.edit_condition(name, (edit it) => it.strength = strength)
}
