// Keeps the crossing in a file between runs.
import bytes
import crc
import io
import settings
import ./journey { Journey }

pub data Damaged {}

// While this is held, no other copy of the game can open the save.
pub type Slot { path: Path, lock: io.Lock }

// Fails with `busy` if another copy has it open.
pub fn Slot.open() -> Slot {
  folder = settings.path("XDG_STATE_HOME/yaks")
    else settings.path("LOCALAPPDATA/yaks")
    else settings.path("HOME/.local/state/yaks")
    else fail settings.invalid("HOME", "it isn't set")
  io.make_private_folders(folder)
  Slot { path: "{folder}/crossing", lock: io.lock("{folder}/", 0s) }
}

// Returns none only if nothing has been saved.
pub fn Slot.load(self) -> Journey? {
  saved = io.read(@path) catch io.Error { reason: :missing, .. } { return none }
  decode(saved) else fail Damaged {}
}

pub fn Slot.save(self, journey: Journey) { io.save(@path, encode(journey)) }

// A checksum comes first, since a flipped bit could otherwise pass for a different herd.
const checksum_size = 4

fn encode(journey: Journey) -> List<u8> {
  // Every yak, the snow and the time of day come back exactly as they were.
  claim decode(result) == journey

  body = bytes.encode(journey)
  concat([crc.crc32(0, body).be_bytes(), body])
}

fn decode(saved: [u8]) -> Journey? {
  checksum = try saved.be32(0)
  body = saved[checksum_size..]
  if crc.crc32(0, body) == checksum { bytes.try_decode<Journey>(body) } else { none }
}
