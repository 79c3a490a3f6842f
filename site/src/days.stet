// The five evenings of a week, and what sets each apart.
import ./yard { Spot }

// Daylight is in seconds, and Monday's has no limit.
pub table Day | title: Str  | daylight: F64? | scarecrow: Spot {
  monday      | "Monday"    | none           | Spot { x: 20, y: 640 }
  tuesday     | "Tuesday"   | 210.0          | Spot { x: 300, y: 500 }
  wednesday   | "Wednesday" | 180.0          | Spot { x: -250, y: 450 }
  thursday    | "Thursday"  | 150.0          | Spot { x: 200, y: 350 }
  friday      | "Friday"    | 120.0          | Spot { x: 0, y: 300 }
}

pub fn Day.next(self) -> Day? { Day.all.get(Int(self) + 1) }
