// Scores a flight's finished years against a perfect flight of the same length.
import ./mission { Mission }
import ./tradeoffs { most_bits_possible }

pub type Percent = Int where 0 <= it <= 100

// The share is rounded down, so only a perfect flight gets 100.
pub data Score { bits: Int, perfect_bits: Int, share: Percent }

// There's no score until a year is finished.
pub fn Score.of(mission: Mission) -> Score? {
  if mission.past.is_empty() { return none }

  (bits, perfect_bits) = (mission.bits_sent(), most_bits_possible(mission.year()))
  Score { bits, perfect_bits, share: bits * 100 / perfect_bits }
}
