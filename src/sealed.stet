// Puts a checksum in front of some bytes, so that damage to them shows.

import crc

const checksum_size = 4

pub fn seal(contents: [u8]) -> List<u8> {
  claim unseal(result) == contents

  concat([crc.crc32(0, contents).le_bytes(), contents])
}

// Returns what was sealed, or none if it doesn't match its checksum.
pub fn unseal(sealed: [u8]) -> [u8]? {
  checksum = try sealed.le32(0)
  contents = sealed[checksum_size..]
  if crc.crc32(0, contents) == checksum { contents } else { none }
}
