// The state of the interface: a journey, and whatever is being shown over it.
import ./journey { Journey }
import ./lead { Pick }
import ./pass { Seed }

pub type Overlay =
  | nothing
  | help
  | lead_choice
  // It holds the journey as it will be if the herder agrees to camp here.
  | camp_choice(Journey)

// What has become of the save that each camp asks for.
pub type Saving = due | saved | failed(reason: Text)

pub data App { journey: Journey, overlay: Overlay = :nothing, saving: Saving = :saved }

// Seeds are kept short, so that a player can pass one on.
pub fn random_seed() -> Seed { u32(Random.below(1_000_000)) }

// The dialog stays open if that yak can't be chosen.
pub fn App.choose_lead(edit self, pick: Pick) {
  if not @journey.allows(:choose(pick)) { return }
  @journey.act(:choose(pick))
  @overlay = :nothing
}

pub fn App.consider_camp(edit self) {
  var evening = @journey
  evening.act(:make_camp)
  @overlay = :camp_choice(evening)
}

pub fn App.confirm_camp(edit self) {
  :camp_choice(evening) = replace(edit @overlay, :nothing) else return
  @journey = evening
  @saving = :due
}
