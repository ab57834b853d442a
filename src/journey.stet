// One crossing of the pass, and what the herder can do. This module knows nothing about the screen.
part snow_rule

import bytes { Bytes }
import ./camp { Ground, Tally }
import ./daylight { Tick }
import ./grid { Direction, Spot }
import ./herd { Herd, Strength }
import ./instinct { Call, Guide }
import ./lead { Lead, Pick }
import ./pass { Pass, Seed }
import ./roster { Name }
import ./snow { Percent, Snowfield }
import ./walking
import ./weather { Weather }

// How much of the loose snow the herder packs by walking into it, and by stamping on the spot.
const boot_share = 35
const stamp_share = 50

// A pace takes one tick, and one more for each of these that the herder sinks.
const wading_depth = 200

// Once a spot has this many of today's footprints, another is no news to the herd. That leaves
// enough to go back twice the same way, but a herder who treads to and fro can't keep a yak pacing.
const stale_footprints = 4

const stamp_ticks = 1
const probe_ticks = 2
const probe_reach = 4

// How long the herd has to come in, once the tent is up.
const gathering_ticks = 2 * daylight.ticks_per_hour

pub type Day = Int where it >= 1

pub type Action =
  | walk(Direction)
  | stamp
  | probe
  | wait
  | call
  | choose(Pick)
  | make_camp
  // It's one action, so that the herder can go out only once a night.
  | make_camp_and_fetch
  | break_camp

pub type Phase =
  | walking
  | camped
  // The whole herd is in camp on the summer grass.
  | arrived
  // A night has left a yak too weak to go on.
  | halted

pub type Journey {
  pub readonly seed: Seed,
  pub readonly pass: Pass,
  pub readonly snow: Snowfield,
  pub readonly herder: Spot,
  pub readonly herd: Herd,
  pub readonly day: Day = 1,
  pub readonly tick: Tick = 0,
  pub readonly call: Call = :follow,
  pub readonly phase: Phase = :walking,
  footprints: List<Spot> = [],
  probed: Set<Spot> = Set(),
  pub readonly lead: Lead = Lead.new(),
}
  // Whatever is done, the snow gets just the spells of weather that the clock has passed, and
  // otherwise is only trodden. So it can't be replaced, or put back as it was earlier.
  claim every pub method { @has_natural_snow(old self) }

  claim every pub method { @pass == old @pass and @seed == old @seed }

pub Journey is Bytes { is_saved = true }

// For claims in other modules, which can't see all of the fields.
pub spec fn Journey.differs_only_in_herd_and_phase(self, other: Journey) -> Bool {
  identical(self, Journey { ..other, herd: @herd, phase: @phase })
}

pub fn Journey.new(seed: Seed) -> Journey {
  (land, cover) = pass.generate(seed)
  Journey { seed, pass: land, snow: cover, herder: pass.trailhead, herd: Herd.new(pass.trailhead) }
}

pub fn Journey.is_dark(self) -> Bool { @tick == daylight.dusk }

pub fn Journey.weather(self) -> Weather { weather.on_day(@seed, @day) }

pub fn Journey.is_probed(self, spot: Spot) -> Bool { @probed.has(spot) }

pub fn Journey.ground(self) -> Ground { camp.ground_at(@pass, @herder) }

pub fn Journey.place_name(self) -> Text {
  if @ground() is :pasture { return "the summer grass" }
  @pass.site_at(@herder)?.name else "a bivouac"
}

// The tent is wherever the herder is.
pub fn Journey.count(self) -> List<Tally> { camp.count(@herd, @herder) }

pub fn Journey.stray_to_fetch(self) -> Name? { camp.stray_to_fetch(@herd, @herder) }

pub fn Journey.gain_by_morning(self, is_in_camp: Bool) -> Int {
  camp.night_gain(@ground(), @weather().sky, is_in_camp)
}

pub fn Journey.strength_by_morning(self, tally: Tally) -> Strength {
  // What the count foretells is what the night brings.
  claim if tally.is_in_camp == camp.has_in_camp(self, tally.name) {
    result == camp.strength_after_night(self, tally.name)
  }

  var condition = @herd.condition(tally.name)
  condition.gain(@gain_by_morning(tally.is_in_camp))
  condition.strength
}

pub fn Journey.too_weak(self) -> List<Name> {
  Name.all.filter(name => @herd.condition(name).strength == 0)
}

pub fn Journey.allows(self, action: Action) -> Bool {
  match action {
    :make_camp | :make_camp_and_fetch => @phase is :walking
    :break_camp => @phase is :camped
    :choose(pick) => @allows(:call) and pick.is_open(@herd, @herder)
    else => @phase is :walking and not @is_dark()
  }
}

pub fn Journey.act(edit self, action: Action) {
  // Making camp ends the crossing just when the tent is on the grass, with all twelve around it.
  claim if action is :make_camp | :make_camp_and_fetch and old @phase is :walking {
    @herder == old @herder
      and @phase == if camp.has_all_on_the_grass(self) { :arrived } else { :camped }
  }

  // The night goes by where each yak really is.
  claim if action is :break_camp and old @phase is :camped { camp.is_morning_after(self, old self) }

  // No crossing is won with a yak left behind, lost while all have strength, or ended on the trail.
  claim if @phase is :arrived and old @phase is not :arrived {
    action is :make_camp | :make_camp_and_fetch and camp.has_all_on_the_grass(self)
  }

  claim if @phase is :halted and old @phase is not :halted {
    action is :break_camp and camp.has_yak_with_no_strength(self)
  }

  claim if old @phase is :arrived | :halted { identical(self, old self) }

  // Choosing who leads takes no time and doesn't end a halt.
  claim if action is :choose(_) { @tick == old @tick and @call == old @call }

  // A yak that can be chosen by daylight leads, and asking for any other changes nothing.
  claim if action is :choose(:yak(name)) {
    if old @phase is :walking
        and old @tick < daylight.dusk
        and lead.can_be_chosen(name, old @herd, old @herder) {
      @lead.leader == name
    } else {
      identical(self, old self)
    }
  }

  // A change of leader on the trail is fresh news when the action ends, however long that took.
  claim if action is :walk(_) | :stamp | :probe | :wait and @lead.leader != (old @lead).leader {
    @lead.has_news_at(@tick)
  }

  // No work on the spot lets a yak forget where it has been.
  claim if action is :stamp | :probe | :wait { @herd.keeps_visits_and_steps_back_of(old @herd) }

  // Nor does walking into a rock, or onto a spot that has four of today's footprints.
  claim if action is :walk(_)
      and (@herder == old @herder or (old @footprints).count(print => print == @herder) >= 4) {
    @herd.keeps_visits_and_steps_back_of(old @herd)
  }

  // No pace lets it forget how often it has entered a spot, unless it takes the herder nearer.
  claim if action is :walk(_) {
    every name: Name, spot: Spot {
      yak = (old @herd).spot(name)
      yak.paces_to(@herder) < yak.paces_to(old @herder)
        or @herd.times_entered(name, spot) >= (old @herd).times_entered(name, spot)
    }
  }

  if not @allows(action) { return }
  match action {
    :walk(direction) => @walk(direction)
    :stamp => @tread(stamp_share, stamp_ticks)
    :probe => {
      @probed.extend(@herder.surroundings(probe_reach))
      @spend(probe_ticks)
    }
    :wait => @spend(1)
    :call => @call_out(if @call is :follow { :stay } else { :follow })
    :choose(pick) => {
      @lead.choose(pick, @herd, @herder)
      @herd.start_afresh()
    }
    :make_camp => @make_camp()
    :make_camp_and_fetch => {
      @make_camp()
      @fetch_stray()
    }
    :break_camp => @break_camp()
  }
}

// A new call gives every yak something new to try for.
fn Journey.call_out(edit self, call: Call) {
  @call = call
  @herd.start_afresh()
}

fn Journey.walk(edit self, direction: Direction) {
  next = @herder.toward(direction) else return
  if @pass.is_rock(next) { return }

  ticks = 1 + @snow.at(next).loose / wading_depth
  is_news = @footprints.count(print => print == next) < stale_footprints
  if is_news { @herd.heed_herder(@herder, next) }
  @herder = next
  @footprints.push(next)
  @tread(boot_share, ticks)
}

// The herder packs the snow underfoot, which takes time.
fn Journey.tread(edit self, share: Percent, ticks: Int) {
  claim @has_natural_snow(old self)
  claim @herd.keeps_visits_and_steps_back_of(old @herd)

  @press_underfoot(share)
  spec trodden = self
  @spend(ticks)
  proof natural_changes_join(old self, trodden, self)
}

fn Journey.press_underfoot(edit self, share: Percent) {
  claim every spot: Spot { spot == @herder or @snow.at(spot) == (old @snow).at(spot) }

  @snow.trample(@herder, share)
}

fn Journey.make_camp(edit self) {
  claim @has_natural_snow(old self)

  // The herd is told that the tent is up, for all of its two hours.
  claim before Journey.advance_herd(evening) { evening.call is :gather }

  @call_out(:gather)
  for _ in 0..gathering_ticks { @advance_herd() }
  @close_day()
}

fn Journey.fetch_stray(edit self) {
  claim camp.is_fetch_after(self, old self)
  claim camp.costs_no_yak_strength(self, old self)

  name = @stray_to_fetch() else return
  @herd.lead_by_rope(name, @herder)
  @close_day()
}

// Ends the crossing if the count has all twelve in camp on the grass, and else just the day.
fn Journey.close_day(edit self) {
  is_across = @ground() is :pasture and @count().all(tally => tally.is_in_camp)
  @phase = if is_across { :arrived } else { :camped }
}

// Passes the night. Every yak wakes where it was counted.
fn Journey.break_camp(edit self) {
  claim @has_natural_snow(old self)
  claim camp.is_morning_after(self, old self)

  for done, tally in @count() {
    invariant every name: Name {
      @herd.spot(name) == (old @herd).spot(name)
        and @herd.condition(name).strength
          == if Int(name) < done {
            camp.strength_after_night(old self, name)
          } else {
            (old @herd).condition(name).strength
          }
    }

    strength = @strength_by_morning(tally)
    @herd.edit_condition(tally.name, (edit it) => it = herd.Condition { strength })
  }

  if not @too_weak().is_empty() {
    @phase = :halted
    return
  }

  spells = weather.spells_per_day - @tick / weather.spell_ticks
  for done in 0..spells {
    // Each spell is joined on to those that are done.
    invariant is_weathered(old @snow, @snow, @weather(), done)

    spec earlier = @snow
    @pass_spell()
    proof weathering_joins(old @snow, earlier, @snow, @weather(), done, 1)
  }

  @footprints.clear()
  @probed.clear()
  @call_out(:follow)
  (@day, @tick, @phase) = (@day + 1, 0, :walking)
  @lead.review(@herd, @herder, @tick)
}

// Lets time go by, but not past dusk.
fn Journey.spend(edit self, ticks: Int) {
  claim @has_natural_snow(old self)
  claim @herd.keeps_visits_and_steps_back_of(old @herd)
  claim @lead.leader == (old @lead).leader or @lead.has_news_at(@tick)

  start = @tick
  for _ in 0..ticks {
    // Each tick is joined on to those that are done.
    invariant @has_natural_snow(old self)
    invariant @lead.leader == (old @lead).leader
      or @lead.handover is some(change) and change.to == @lead.leader and change.tick > start

    if @is_dark() { break }
    spec earlier = self
    @pass_tick()
    proof natural_changes_join(old self, earlier, self)
  }

  @lead.end_action(start, @tick)
}

fn Journey.pass_tick(edit self) {
  claim @has_natural_snow(old self)
  claim @herd.keeps_visits_and_steps_back_of(old @herd)
  claim if @lead.leader is some(name) { lead.can_go_on(name, @herd, @herder, false) }

  @tick += 1
  if @tick % weather.spell_ticks == 0 { @pass_spell() }
  spec weathered = self
  @advance_herd()
  @lead.review(@herd, @herder, @tick)
  proof natural_changes_join(old self, weathered, self)
}

fn Journey.pass_spell(edit self) {
  claim is_weathered(old @snow, @snow, @weather(), 1)

  @weather().work_on(edit @snow)
  prove is_weathered(old @snow, old @snow, @weather(), 0)
}

fn Journey.advance_herd(edit self) {
  // The herd goes by this journey's own snow, rocks and herder, and sees as far as today's sky
  // allows. It follows this journey's leader, until the tent is up.
  claim before walking.advance(yaks, lying, land, given) {
    yaks == old @herd
      and lying == old @snow
      and land == old @pass
      and given.herder == old @herder
      and given.call == old @call
      and given.sight == (old self).weather().sky.sight
      and given.leader == if old @call is :gather { none } else { (old @lead).leader }
  }

  claim @snow.is_trodden_from(old @snow)
  claim @herd.keeps_visits_and_steps_back_of(old @herd)

  guide = Guide {
    herder: @herder,
    footprints: @footprints,
    call: @call,
    sight: @weather().sky.sight,
    // Once the tent is up, all come in as they can.
    leader: if @call is :gather { none } else { @lead.leader },
  }

  walking.advance(edit @herd, edit @snow, @pass, guide)
}
