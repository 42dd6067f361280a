// Nothing calls this. It's here to be proved.
part of save_file

// Changing any one byte of a save is noticed.
pub fn shows_damage(number: u8, contents: [u8], at: Size, byte: u8) -> Bool {
  claim result

  var saved = wrap(number, contents)
  if at >= saved.size or saved[at] == byte { return true }
  spec body = saved[..saved.size - checksum_size]
  if at < saved.size - checksum_size {
    proof crc.crc32_shows_change(0, body, at, byte)
  }

  saved[at] = byte
  unwrap(saved) is none
}
