// Checksums of confirmed frames, for spotting clients that disagree.

import bytes
import xxh
import ./world { Row, World, nobody }

// A checksum of the match up to the end of a confirmed frame.
pub data Checksum { frame: Size, value: u64 }

// How a friend's checksum compares with this client's.
pub type Verdict =
  | agrees
  | disagrees
  // This client hasn't confirmed that frame yet, so ask again later.
  | too_soon

// Returns a frame's checksum. It includes the one before, so that a disagreement still shows after
// a kickoff has put both worlds back in step, and clients needn't compare every frame.
pub fn next_checksum(previous: u64, row: Row, after: World) -> u64 {
  value = xxh.xxh64(bytes.encode((row, after)), previous)

  // Until somebody is dropped, it has to be just what older builds get.
  if after.gone == nobody { return value }
  xxh.xxh64(bytes.encode((after.gone, after.latest.departures)), value)
}
