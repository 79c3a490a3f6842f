// The five evenings of a week, and what sets each apart.
import ./yard { Spot }

pub table Day | title: Str  | scarecrow: Spot {
  monday      | "Monday"    | Spot { x: 20, y: 640 }
  tuesday     | "Tuesday"   | Spot { x: 300, y: 500 }
  wednesday   | "Wednesday" | Spot { x: -250, y: 450 }
  thursday    | "Thursday"  | Spot { x: 200, y: 350 }
  friday      | "Friday"    | Spot { x: 0, y: 300 }
}

pub fn Day.next(self) -> Day? { Day.all.get(Int(self) + 1) }
