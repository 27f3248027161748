// Scores a flight against a perfect one of the same length.
import ./mission { Mission }
import ./tradeoffs { most_bits_possible }

pub type Percent = Int where 0 <= it <= 100

// The share is rounded down, so only a perfect flight gets 100.
pub data Score { bits: Int, perfect_bits: Int, share: Percent }

pub fn Score.of(mission: Mission) -> Score {
  (bits, perfect_bits) = (mission.bits_sent(), most_bits_possible(mission.year()))
  Score { bits, perfect_bits, share: bits * 100 / perfect_bits }
}
