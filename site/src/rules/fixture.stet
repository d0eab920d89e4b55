import ./fan { Ear }

// How hard a crowd is to lead.
pub table Fixture | label: Str | ear: Ear | rivals: Size {
  friendly        | "Friendly" | 250      | 0
  league          | "League"   | 220      | 2
  derby           | "Derby"    | 180      | 4
}
