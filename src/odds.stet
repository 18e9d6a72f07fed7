// The die that's rolled after a pick, and what it puts at risk.
import ./cheeks { Cheeks }
import ./foods { Food }

pub const die_faces = 6

// What a bad roll would do to strained cheeks. The risk is its chance, from 0 to 1.
pub data Spill { risk: F64, kept: Cheeks, dropped: List<Food> }

// Counts the faces of the die on which cheeks with this strain would spill.
pub fn spilling_rolls(strain: Int) -> Int { min(strain, die_faces) }

// Returns none if these cheeks can't spill.
pub fn possible_spill(cheeks: Cheeks) -> Spill? {
  strain = cheeks.strain()
  if strain == 0 { return none }

  (kept, dropped) = cheeks.after_spill()
  Spill { risk: F64(spilling_rolls(strain)) / F64(die_faces), kept, dropped }
}
