// A ledger on the disk is a marker, a checksum of the rest, and then the ledger's bytes.
import bytes
import crc
import ./ledger { Ledger }

// Earlier releases saved just the bytes, which never begin this way.
const marker = "totals ledger\n"

const header_size = marker.size + 4

pub spec fn holds(saved: [u8], election: Ledger) -> Bool {
  saved.size >= header_size
    and saved.starts_with(marker)
    and saved.be32(marker.size) == crc.crc32(0, saved[header_size..])
    and bytes.spells(saved[header_size..], election)
}

pub fn encode(election: Ledger) -> List<u8> {
  claim holds(result, election)

  body = bytes.encode(election)
  var saved = copy marker.bytes
  saved.put_be32(crc.crc32(0, body))
  saved.extend(body)
  saved
}

// Returns none if the file is damaged.
pub fn decode(saved: [u8]) -> Ledger? {
  claim every election: Ledger {
    if holds(saved, election) { result == election }
  }

  if not saved.starts_with(marker) { return bytes.try_decode<Ledger>(saved) }
  checksum = try saved.be32(marker.size)
  body = saved[header_size..]
  if checksum != crc.crc32(0, body) { return none }
  bytes.try_decode<Ledger>(body)
}
