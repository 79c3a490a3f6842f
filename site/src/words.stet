import ./flock { Name }

// Such as "Pepper, Soot and Mote".
pub fn list(names: [Name], last_joint: Str = "and") -> Text {
  titles = names.map(name => name.title)
  if titles.size < 2 { return titles.join("") }
  "{titles[..titles.size - 1].join(", ")} {last_joint} {titles[titles.size - 1]}"
}

expect list([:mote]) == "Mote"
expect list([:pepper, :soot, :mote], last_joint: "or") == "Pepper, Soot or Mote"

pub fn meters(centimeters: Int) -> Text { "{(F64(centimeters) / 100.0).to_fixed(1)} m" }

// How far a crow has to go.
pub fn gap(centimeters: Int?) -> Text {
  match centimeters {
    some(0) => "all the way"
    some(length) => "{meters(length)} to go"
    none => "won’t come"
  }
}

// Rounds up, so that it reads 0:00 only once the time has gone.
pub fn clock(seconds: F64) -> Text {
  whole = seconds.ceil().to_int_clamped()
  "{whole / 60}:{(whole % 60).zero_pad(2)}"
}

test clock {
  210.0 => "3:30"
  59.2  => "1:00"
  0.01  => "0:01"
  0.0   => "0:00"
}
