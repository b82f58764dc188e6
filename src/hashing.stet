// The secret keyed hash of a node and a key. The secret is private to this module.
//
// Careful: any change to what these functions return moves the keys of every existing fleet.
import bytes { Bytes }
import siphash

pub type Secret { bytes: [u8; 16] }

// Stands for a key. A key is hashed just once, so a long one costs no more for each node.
pub type KeyDigest = distinct u64

pub Secret is Bytes

pub fn Secret.new(bytes: [u8; 16]) -> Secret { Secret { bytes } }

pub fn Secret.random() -> Secret {
  // All 16 bytes are the system's random ones.
  claim last Random.bytes returned random and result.bytes[..] == random

  drawn = Random.bytes(16)
  var bytes: [u8; 16] = [0; 16]
  for i in 0..16 { bytes[i] = drawn[i] }
  Secret { bytes }
}

pub fn Secret.digest(self, key: [u8]) -> KeyDigest { KeyDigest(siphash.siphash(@bytes, key)) }

pub fn Secret.hash(self, node: Str, key: KeyDigest) -> u64 {
  siphash.siphash13(@bytes, u64(key), node.bytes)
}
