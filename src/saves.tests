import ./journey { Action }
import ./roster { Name }

fn midday() -> Journey {
  var journey = Journey.new(1)
  for _ in 0..25 { journey.act(:walk(:east)) }
  for action in [Action.probe, :choose(:turns)] { journey.act(action) }
  journey
}

test "a saved crossing goes on just as it would have" {
  var kept = midday()
  var loaded = decode(encode(kept)) else panic("it didn't read back")
  for action in [journey.Action.walk(:east), :stamp, :make_camp, :break_camp, :walk(:north)] {
    kept.act(action)
    loaded.act(action)
    expect loaded == kept
  }
}

test "a save that's cut short or has a byte changed is refused" (position: u16, flipped: u8?) {
  var saved = encode(Journey.new(1))
  index = Int(position) % saved.size
  if flipped is some(bits) { saved[index] ^= bits } else { saved.truncate(index) }
  expect (decode(saved) is none) == (flipped != 0)
}

// Opens one of the files in samples/, which the built game wrote.
pub fn opened(sample: [u8]) -> Journey { decode(sample) else panic("it was refused") }

// The built game wrote this, when its saves had the layout in saved/0001.
const first_layout: [u8] = embed "samples/first-layout.crossing"

test "a real save in the first layout is still read, and can be played on" {
  var loaded = opened(first_layout)
  expect (loaded.seed, loaded.day, loaded.tick, loaded.call) == (3, 2, 6, :stay)
  expect loaded.herder.x == 15 and loaded.herd.spot(:ama).x == 14
  expect loaded.is_probed(loaded.herder) and loaded.snow.at(loaded.herder).loose / 10 == 11

  loaded.act(:make_camp)
  expect loaded.phase == :camped and loaded.count().all(tally => tally.is_in_camp)
}

// And this, in the layout of saved/0002, just as Metok had given up.
const second_layout: [u8] = embed "samples/second-layout.crossing"

test "a real save in the second layout is still read, and a yak that had given up finds a way" {
  var loaded = opened(second_layout)
  expect (loaded.seed, loaded.day, loaded.tick, loaded.herder.x) == (45, 1, 80, 34)
  expect loaded.herd.spot(:metok).x == 20 and loaded.herd.condition(:metok).activity == :balking
  expect loaded.herd.times_tried(:metok, :west) == 2

  loaded.act(:make_camp)
  expect loaded.count().all(tally => tally.is_in_camp)
}

// And this, in the layout of saved/0003, which had no leader.
const third_layout: [u8] = embed "samples/third-layout.crossing"

test "a real save in the third layout is read with the herd and the snow as they were" {
  loaded = opened(third_layout)
  expect (loaded.seed, loaded.day, loaded.tick, loaded.herder.x, loaded.herder.y)
    == (21, 1, 23, 23, 12)
  expect loaded.pass == Journey.new(21).pass and loaded.lead == Journey.new(21).lead

  yaks = Name.all.map(name => (loaded.herd.spot(name), loaded.herd.condition(name)))
  expect crc.crc32(0, "{yaks} {loaded.snow.covers}") == 1000630564
}
