// The five crows, and what sets each apart.
import ./yard { Spot }

// Each of the three worries is a percentage of an ordinary crow's.
pub table Name | title: Str | open_ground: Percent | scarecrow: Percent | thrower: Percent {
  pepper       | "Pepper"   | 90                   | 110                | 82
  bramble      | "Bramble"  | 170                  | 80                 | 88
  soot         | "Soot"     | 80                   | 190                | 100
  parson       | "Parson"   | 100                  | 25                 | 114
  mote         | "Mote"     | 115                  | 115                | 128
}

pub type Percent = Int where 1 <= it <= 200

// Where each crow goes to feel safe.
pub table perch(name: Name) -> Spot {
  :pepper  => Spot { x: -130, y: 1250, z: 95 }
  :bramble => Spot { x: 600, y: 865, z: 88 }
  :soot    => Spot { x: -470, y: 1215, z: 232 }
  :parson  => Spot { x: 370, y: 1250, z: 95 }
  :mote    => Spot { x: -380, y: 1250, z: 95 }
}

// Where each crow buries what it doesn't eat.
pub table larder(name: Name) -> Spot {
  :pepper  => Spot { x: 20, y: 1160 }
  :bramble => Spot { x: 670, y: 790 }
  :soot    => Spot { x: -700, y: 1120 }
  :parson  => Spot { x: 270, y: 1160 }
  :mote    => Spot { x: -580, y: 1170 }
}

// What each crow leaves on the railing.
pub table gift(name: Name) -> Str {
  :pepper  => "a brass button"
  :bramble => "a piece of sea glass"
  :soot    => "a little iron key"
  :parson  => "a blue marble"
  :mote    => "a red bottle cap"
}
