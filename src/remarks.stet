// What the herder notices along the way.
import ./daylight
import ./herd
import ./journey { Journey }
import ./roster { Name, kin_of }

// How long a change of leader is remarked on.
const handover_ticks = daylight.ticks_per_hour / 2

// What a remark is about. The first two are told even when there's no row left for them.
pub type Topic = lead_change | stuck(Name) | other

// `advice` follows the news, for as long as the row has nothing more to tell.
pub data Remark { news: Text, advice: Text? = none, is_urgent: Bool = false, topic: Topic = :other }

pub fn Remark.text(self) -> Text {
  if @advice is some(advice) { "{@news} {advice}" } else { @news }
}

// Who can manage this many millimeters of loose snow.
pub table going(loose: Int) -> Str {
  0..=119   => "easy for a calf"
  120..=249 => "easy for grown yaks"
  250..=449 => "heavy going"
  450..=699 => "hard even for a bull"
  else      => "a deep drift"
}

// The most pressing come first.
pub fn on(journey: Journey) -> List<Remark> {
  var remarks = List<Remark>()
  if journey.is_dark() {
    remarks.push(Remark { news: "It's too dark to go on. Press e to make camp.", is_urgent: true })
  } else if daylight.is_late(journey.tick) {
    remarks.push(Remark { news: "The light is going. Find a place to camp.", is_urgent: true })
  }

  if about_the_lead(journey) is some(news) { remarks.push(Remark { news, topic: :lead_change }) }
  if journey.ground() is not :open_snow {
    remarks.push(Remark {
      news: "You could camp at {journey.place_name()}: {journey.ground().title}.",
    })
  }

  if journey.call is :stay {
    remarks.push(Remark { news: "The herd is waiting for your call." })
  }

  remarks.extend(Name.all.filter_map(name => about(name, journey)))
  remarks.sorted_by(remark => not remark.is_urgent)
}

// As many remarks as there are rows for. The last one also names any stuck yak that's crowded out,
// and the first also tells of a change of leader that is.
pub fn in_rows(journey: Journey, rows: Size) -> List<Remark> {
  var remarks = on(journey)
  if remarks.size <= rows { return remarks }

  crowded_out = remarks.split_off(rows)
  if crowded_out.first_where(remark => remark.topic is :lead_change) is some(change) {
    remarks[0].add(change.news)
  }

  unnamed = crowded_out.filter_map(remark => if remark.topic is :stuck(name) { name } else { none })
  if not unnamed.is_empty() {
    verb = if unnamed.size == 1 { "is" } else { "are" }
    remarks[rows - 1].add("{roster.list_of(unnamed)} {verb} stuck too.")
  }

  remarks
}

// Any advice makes way for the new sentence, so that it fits on the line.
fn Remark.add(edit self, sentence: Str) {
  @news.add(" {sentence}")
  @advice = none
}

fn about_the_lead(journey: Journey) -> Text? {
  handover = try journey.lead.handover
  if journey.tick - handover.tick >= handover_ticks { return none }
  match (handover.from, handover.to) {
    (some(from), some(to)) => "{to.title} takes over from {from.title}."
    (none, some(to)) => "{to.title} takes the lead."
    (some(from), none) => "{from.title} gives up the lead."
    (none, none) => panic("a handover changes the leader")
  }
}

fn about(name: Name, journey: Journey) -> Remark? {
  condition = journey.herd.condition(name)
  paces = journey.herd.spot(name).paces_to(journey.herder)
  if condition.activity is :spent {
    return Remark { news: "{name.title} has lain down in the snow, spent.", is_urgent: true }
  }

  if journey.herd.is_stuck(name, journey.herder) {
    return Remark {
      news: "{name.title} is stuck {paces} paces away.",
      advice: "Go back and tread a way.",
      is_urgent: true,
      topic: :stuck(name),
    }
  }

  if condition.activity is :turning_back and kin_of(name) is some(calf) {
    return Remark { news: "{name.title} grunts, and turns back for {calf.title}." }
  }

  if condition.activity is :balking and name.build is :calf {
    return Remark { news: "{name.title} can't face the snow, and calls out." }
  }

  if condition.strength < herd.flagging_strength {
    return Remark { news: "{name.title} is flagging, and needs a good camp." }
  }

  if condition.activity is :wading and name.build is not :calf {
    return Remark { news: "{name.title} leans into the snow, and deepens the trail." }
  }

  none
}
