import ./fan { Ear }

// How hard a crowd is to lead. Links have these names after `match=`, and best times are saved
// under them, so none can be renamed.
pub table Difficulty | label: Str | ear: Ear | rivals: Size {
  friendly           | "Friendly" | 250      | 0
  league             | "League"   | 220      | 2
  derby              | "Derby"    | 180      | 4
}
