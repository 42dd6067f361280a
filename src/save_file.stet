// The bytes of a save: a signature, the format's number, the game, and a CRC-32 of all of those.
part proofs/checksum

import bytes
import crc
import ./app { Progress }
import ./soundness { is_sound }

const signature = "The Marble Works\n"

// Raise this when an older program could no longer read what's saved. The bytes around the game
// have to stay as they are, so that it can tell a later format from damage.
const format_number: u8 = 2

// This had no history of changes, and is read as a game with nothing to undo.
const first_format: u8 = 1

const checksum_size = 4

pub table Flaw | message: LogLine {
  damaged      | "it's cut short or corrupted"
  later_format | "it was saved by a later version of the game"
  breaks_rules | "it describes a works that breaks the game's rules"
}

pub Flaw is Shown {
  fn text(self) -> LogLine { @message }
}

// Fails for a game that couldn't be reopened, so that it never takes the place of one that can.
pub fn encode(progress: Progress) -> List<u8> {
  saved = wrap(format_number, bytes.encode(progress))
  _ = decode(saved)
  saved
}

pub fn decode(saved: [u8]) -> Progress {
  claim if succeeds { is_sound(result) }

  (number, contents) = unwrap(saved) else fail Flaw.damaged
  if number != format_number and number != first_format { fail Flaw.later_format }
  progress = bytes.try_decode<Progress>(contents) else fail Flaw.breaks_rules
  if not is_sound(progress) { fail Flaw.breaks_rules }
  progress
}

pub fn is_whole(saved: [u8]) -> Bool { unwrap(saved) is not none }

// Whether a save holds just the game that `encoded` does, even if it's in an earlier format.
pub fn is_same_game(saved: [u8], encoded: [u8]) -> Bool {
  saved == encoded
    or (saved.get(signature.size) == first_format and encode(decode(saved)) == encoded)
}

fn wrap(number: u8, contents: [u8]) -> List<u8> {
  body = signature.bytes + [number] + contents
  body + crc.crc32(0, body).le_bytes()
}

// Returns the format's number and the game's bytes, or none if the save isn't whole.
fn unwrap(saved: [u8]) -> (u8, [u8])? {
  body = try saved.slice(0, saved.size - checksum_size)
  if saved.le32(body.size) != crc.crc32(0, body) { return none }
  rest = try body.strip_prefix(signature)
  (try rest.first(), rest[1..])
}
