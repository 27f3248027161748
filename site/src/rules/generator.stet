// The years of the mission, and what the generator gives in each.

pub const first_year = 2071

// By this year the generator can't run even the vital devices, so no forecast has to look further.
pub const final_year = 2131

pub type Year = Int where first_year <= it <= final_year

// The plutonium decays and the thermocouples wear, so the output falls by about 1.6% a year. It's
// in milliwatts, and stands for the whole of the year.
pub fn available_power(year: Year) -> Int {
  age = year - first_year
  132_400 - 2_050 * age + 9 * age * age
}

// Returns the waste heat, in thousandths of what it was in the first year. Only the decay weakens
// it, so it fades more slowly than the power.
pub fn waste_heat(year: Year) -> Int { 1_000 - 6 * (year - first_year) }

pub proof fn weakens_every_year(earlier: Year, later: Year) {
  require earlier < later
  claim available_power(later) < available_power(earlier)
  claim waste_heat(later) < waste_heat(earlier)
}

expect available_power(2071) == 132_400
expect available_power(2081) == 112_800
