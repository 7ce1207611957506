// The made-up calls that the benches record. They're made a lap at a time, ahead of recording them,
// so that the sketch can be timed alone.
import random

pub const path_count = 1_000_000

// The spec's hundred million calls are this many laps, each of this many calls.
pub const full_size_laps = 1000
pub const full_size_lap_calls = 100_000

// - `even`: all paths are equally likely, which is the worst case for the processor's cache.
// - `skewed`: the nth favourite gets a share of about 1/n, and the favourites change ten times.
// - `bursty`: much like `skewed`, but half of the picks are repeated in a short burst.
pub type Load = even | skewed | bursty

// A key looks like the address of a function.
const first_key = 0x7f00_0000_0000

pub fn key_of(path: Int) -> u64 { u64(first_key + 16 * path) }

pub fn path_of(key: u64) -> Int { (Int(key) - first_key) / 16 }

// Fills `keys` with calls for one lap of a run.
pub fn Load.make_keys(self, lap: Int, lap_count: Int, edit keys: [u64], edit rng: random.Rng) {
  phase = lap * 10 / lap_count
  match self {
    :even => for edit key in keys { key = key_of(rng.below(path_count)) }
    :skewed => for edit key in keys { key = favourite(pick_smoothly(edit rng), phase) }
    :bursty => {
      var at = 0
      while at < keys.size {
        key = favourite(pick_in_steps(edit rng), phase)
        end = min(at + if rng.chance(0.5) { rng.between(2, 8) } else { 1 }, keys.size)
        keys[at..end].fill(key)
        at = end
      }
    }
  }
}

// Returns the key of the nth favourite, which is another path in each of a run's ten phases.
fn favourite(n: Int, phase: Int) -> u64 { key_of((n + phase * (path_count / 10)) % path_count) }

// Picks n with a chance that goes by 1/n.
fn pick_smoothly(edit rng: random.Rng) -> Int {
  F64(path_count).pow(rng.float()).to_int() else panic("the power is finite")
}

// Does roughly the same without floats. The numbers from each power of two to the next get the same
// share.
fn pick_in_steps(edit rng: random.Rng) -> Int {
  first = 1 << rng.below(20)
  first + rng.below(min(first, path_count + 1 - first))
}
