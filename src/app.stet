// The state of the interface: a journey, and whatever is being shown over it.
import ./journey { Action, Journey }
import ./lead { Pick }
import ./pass { Seed }
import ./roster { Name }

// A stray that the herder could fetch, followed by any companion, and the journey as it would be
// then.
pub data Fetch { names: List<Name>, evening: Journey }

pub type Overlay =
  | nothing
  | help
  | lead_choice
  // It holds the journey as it will be if the herder agrees to camp here, and any offer to fetch.
  | camp_choice(evening: Journey, fetch: Fetch?)

// What has become of the save that each camp asks for.
pub type Saving = due | saved | failed(reason: Text)

pub data App { journey: Journey, overlay: Overlay = :nothing, saving: Saving = :saved }

// Seeds are kept short, so that a player can pass one on.
pub fn random_seed() -> Seed { u32(Random.below(1_000_000)) }

// The dialog stays open if that yak can't be chosen.
pub fn App.choose_lead(edit self, pick: Pick) {
  if not @journey.allows(:choose(pick)) { return }
  @journey.act(:choose(pick))
  @overlay = :nothing
}

fn after(action: Action, take journey: Journey) -> Journey {
  journey.act(action)
  journey
}

pub fn App.consider_camp(edit self) {
  evening = after(:make_camp, @journey)
  fetch = evening.stray_to_fetch().map(stray => {
    var names: List<Name> = [stray]
    if evening.herd.companion(stray, evening.herder) is some(kin) { names.push(kin) }
    Fetch { names, evening: after(:make_camp_and_fetch, @journey) }
  })

  @overlay = :camp_choice(evening, fetch)
}

pub fn App.confirm_camp(edit self) {
  :camp_choice(evening, _) = @overlay else return
  @camp(evening)
}

// The dialog stays open if it offers no fetch.
pub fn App.confirm_fetch(edit self) {
  :camp_choice(_, some(fetch)) = @overlay else return
  @camp(fetch.evening)
}

fn App.camp(edit self, take evening: Journey) {
  @journey = evening
  @overlay = :nothing
  @saving = :due
}
