// The state of the interface: a journey, and whatever is being shown over it.
import ./journey { Journey }
import ./pass { Seed }

pub type Overlay =
  | nothing
  | help
  // It holds the journey as it will be if the herder agrees to camp here.
  | camp_choice(Journey)

pub data App { journey: Journey, overlay: Overlay = :nothing }

// Seeds are kept short, so that a player can pass one on.
pub fn random_seed() -> Seed { u32(Random.below(1_000_000)) }

pub fn App.consider_camp(edit self) {
  var evening = @journey
  evening.act(:make_camp)
  @overlay = :camp_choice(evening)
}

pub fn App.confirm_camp(edit self) {
  if replace(edit @overlay, :nothing) is :camp_choice(evening) { @journey = evening }
}
