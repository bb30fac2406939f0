// The districts that the power comes back to, one at a time.

pub table District | title: Str      | label: Str  | letter: Char {
  tanneries        | "the Tanneries" | "tanneries" | 't'
  market           | "Market Side"   | "market"    | 'm'
  chapel           | "Chapel Hill"   | "chapel"    | 'c'
  docks            | "Coal Dock"     | "dock"      | 'd'
  old_line         | "the Old Line"  | "old line"  | '.'
}

// The turns on which the first four districts light up, and then the Old Line.
pub const relighting: [Size; 4] = [10, 17, 24, 31]
pub const last_lights = 50

// How many turns a district flickers before its lights come on.
pub const warning_turns = 3

// The ways to divide up the roofs, with a row of letters for each row of roofs. In every one, the
// Old Line winds from home to the waterfront, so the lights alone can never cut Milo off.
pub const plans: List<Text> = [
  "tt... ...mm ccddd",
  "...mm .t... ttcdd",
  "....m .tt.m ccd..",
  "ttccm ....m ddd..",
]

// Returns each roof's district. A mirrored plan has north and south swapped.
pub fn laid_out(plan: Str, is_mirrored: Bool) -> List<District> {
  var rows = plan.words().list()
  if is_mirrored { rows.reverse() }
  rows.join("").char_list().map(letter => {
    District.all.first_where(district => district.letter == letter) else panic("not a district")
  })
}
