fn midday() -> Journey {
  var journey = Journey.new(1)
  for _ in 0..25 { journey.act(:walk(:east)) }
  journey.act(:probe)
  journey
}

test "a saved crossing goes on just as it would have" {
  var kept = midday()
  var loaded = decode(encode(kept)) else panic("it didn't read back")
  for action in [journey.Action.walk(:east), :stamp, :make_camp, :break_camp, :walk(:north)] {
    kept.act(action)
    loaded.act(action)
    expect loaded == kept
  }
}

test "a save that's cut short or has a byte changed is refused" (position: u16, flipped: u8?) {
  var saved = encode(Journey.new(1))
  index = Int(position) % saved.size
  if flipped is some(bits) { saved[index] ^= bits } else { saved.truncate(index) }
  expect (decode(saved) is none) == (flipped != 0)
}
