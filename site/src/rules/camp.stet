// The camps on the way up, from the lowest to the highest.
import json { Json }

// Each row also describes the stage that ends at that camp. It has a number of ledges, and then one
// last cliff, whose height in world units is the same on every mountain. Those cliffs are what make
// a craft shed its parts, so they set the pace of the game.
pub table Camp | label: Str         | miles: F64 | ledges: Int | cliff: F64 | gusts: F64 {
  base         | "Base Camp"        | 0.0        | 0           | 0.0        | 0.0
  foothills    | "Lycus Foothills"  | 0.9        | 2           | 9.0        | 0.0
  scarp        | "Under the Scarp"  | 2.1        | 2           | 14.0       | 0.5
  brink        | "The Brink"        | 3.7        | 1           | 34.0       | 0.8
  lava         | "Lava Falls"       | 5.5        | 2           | 32.0       | 1.0
  clouds       | "Cloud Deck"       | 7.2        | 2           | 19.0       | 1.6
  pits         | "Collapse Pits"    | 8.8        | 3           | 13.0       | 1.6
  frost        | "Frost Line"       | 10.2       | 3           | 10.5       | 1.0
  karzok       | "Karzok Crater"    | 11.5       | 3           | 9.5        | 0.5
  pangboche    | "Pangboche Crater" | 12.5       | 2           | 9.0        | 0.0
  summit       | "The Summit"       | 13.6       | 3           | 8.4        | 0.0
}

pub Camp is Json

pub fn Camp.next(self) -> Camp? { Camp.all.get(Int(self) + 1) }
