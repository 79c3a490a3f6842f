import ./flock { Name }
import ./peanuts { Tally }
import ./players
import ./porch
import ./week
import ./yard

fn play(edit kept: Kept, seconds: F64) {
  players.sit(edit kept.evening, edit kept.notebook, seconds)
}

fn fresh(seed: Int) -> Kept {
  evening = Evening(seed)
  Kept { stamp: [1], notebook: Notebook(evening), evening }
}

test "a well played evening can be resumed at any time, with its notebook" {
  set_time_limit(120s)
  var kept = fresh(3)
  while not kept.evening.is_over {
    _ = kept.evening.toss(players.careful_aim(kept.evening))
    play(edit kept, F64(kept.evening.peanuts.left() % 6) * 1.2)
    expect Kept.from_text(kept.text())?.text() == kept.text()
    play(edit kept, 9.0)
  }

  expect not kept.evening.visitors.is_empty()
  expect Kept.from_text(kept.text())?.text() == kept.text()
}

// One peanut has been eaten, one lies on the railing, and one is in the air.
fn under_way() -> Text {
  var kept = fresh(1)
  for (aim, seconds) in [
    (yard.lawn_spot(120, 1000), 15.0), (yard.railing_spot(0), 3.0), (yard.lawn_spot(0, 300), 0.2),
  ] {
    expect kept.evening.toss(aim)
    play(edit kept, seconds)
  }

  kept.text()
}

// Changes the first value that comes after `lead`.
fn with_value(text: Str, lead: Str, value: Str) -> Text {
  (before, some(after)) = text.cut_text(lead) else panic("there's no {lead}")
  end = after.bytes.find_where(byte => byte is ',' | '}' | ']') else panic("it has no end")
  "{before}{lead}{value}{after[end..]}"
}

test "nonsense isn't an evening, and nor is half of one" {
  text = under_way()
  expect Kept.from_text(text) is not none
  for nonsense in ["", "caw", "null", "[]", `{}`, text.first_bytes(text.size / 2)] {
    expect Kept.from_text(nonsense) is none
  }
}

test "an evening that breaks a rule is refused" {
  text = under_way()
  memory = `{"lesson":"own_meal","spot":{"x":0,"y":0}}`
  expect Kept.from_text(text.replace(`"memories":[`, `"memories":[` + memory + ",")) is none
  expect Kept.from_text(text.replace(`"visitors":[]`, `"visitors":["mote"]`)) is none
  for fate in [
    `"in_bag","in_bag"`,
    `"in_air"`,
    `{"carried":"mote"}`,
    `{"eaten":"mote"}`,
    `{"lying":{"x":0,"y":500}}`,
  ] {
    expect Kept.from_text(text.replace(`"in_bag"]`, "{fate}]")) is none
  }

  for (lead, value) in [
    (`"hunger":`, "101"),
    (`"name":`, `"mote"`),
    (`"lesson":`, `"own_meal"`),
    (`"position":{"x":`, "1e9"),
    (`"elapsed":`, "-1e9"),
    (`"seconds":`, "1e9"),
    (`"path":[{"x":`, "1e9"),
    (`"bounces_made":`, "1"),
    (`"bounces_made":`, "-1"),
    (`"is_over":`, "true"),
    (`"has_gone_indoors":`, "true"),
    (`"seconds_since_hunger":`, "1e9"),
    (`"quiet_seconds":`, "-1e9"),
    (`"spare_seconds":`, "1e9"),
    (`"idle_seconds":`, "-1e9"),
    (`"gap":`, "800"),
    (`"shares":[`, "1,2,3,4"),
  ] {
    expect (lead, Kept.from_text(with_value(text, lead, value)) is none) == (lead, true)
  }
}

// The game kept this before it had weeks. One peanut is eaten, and two crows are racing for
// another.
const before_weeks: [u8] = embed "samples/before_weeks.json"

test "an evening that was kept before there were weeks resumes as a Monday" {
  var kept = Kept.from_text(before_weeks.utf8_lossy()) else panic("it was refused")
  expect kept.evening.day == :monday and kept.evening.peanuts.left() == 28
  expect kept.notebook.entries.map(entry => entry.share()) == [70, 63, 61, 64, 54]
  play(edit kept, 300.0)
  expect kept.evening.peanuts.tally().eaten == 2 and kept.evening.can_toss()
}

// An earlier build kept this, with Wednesday's third peanut in the air.
const wednesday: [u8] = embed "samples/wednesday.json"

test "a kept Wednesday resumes with its daylight, counts and notes, and its peanut stops as it would" {
  var kept = Kept.from_text(wednesday.utf8_lossy()) else panic("it was refused")
  expect kept.text() == wednesday.utf8_lossy()
  expect kept.evening.day == :wednesday and kept.evening.daylight == 155.70833333333042
  expect week.outcomes(kept.evening).map(outcome => outcome.tally) == [
    Tally { in_bag: 28, eaten: 1, hidden: 1, lying: 0 },
    Tally { in_bag: 28, eaten: 2, hidden: 0, lying: 0 },
    Tally { in_bag: 27, eaten: 1, hidden: 1, lying: 0 },
  ]

  entries = kept.notebook.entries
  expect entries.map(entry => entry.logs().sum(log => log.notes.size)) == [14, 17, 14, 15, 17]
  expect entries[Int(Name.bramble)].notes.last()?.text == "Watched Parson snatch one."
  play(edit kept, 3.0)
  expect kept.evening.peanuts.fates[2] == :lying(yard.lawn_spot(-119, 557))
}

test "a week can be resumed on any day, but not if a night is skipped or a memory is made up" {
  set_time_limit(240s)
  var kept = fresh(3)
  for _ in 0..4 {
    players.play_out(edit kept.evening, edit kept.notebook)
    expect Kept.from_text(kept.text())?.text() == kept.text()
    players.sleep(edit kept.evening, edit kept.notebook)
  }

  text = kept.text()
  expect Kept.from_text(text)?.text() == text
  expect Kept.from_text(text.replace(`"friday"`, `"thursday"`)) is none
  expect Kept.from_text(text.replace(`"monday"`, `"tuesday"`)) is none
  expect Kept.from_text(text.replace(`"daylight":120,`, "")) is none
  for (lead, value) in [
    (`"day":`, `"thursday"`),
    (`"daylight":`, "121"),
    (`"daylight":`, "-1"),
    (`"in_bag":`, "1"),
    (`"lesson":`, `"own_meal"`),
    (`"z":0},"day":`, `"friday"`),
  ] {
    expect (lead, Kept.from_text(with_value(text, lead, value)) is none) == (lead, true)
  }
}

test "a week that's left with its very last peanut in the air resumes as finished" {
  set_time_limit(240s)
  var (evening, notebook) = porch.week_until(:friday)
  while evening.peanuts.left() > 0 {
    players.sit(edit evening, edit notebook, 3.0)
    expect evening.toss(players.careful_aim(evening))
  }

  // The game didn't write this field before there was any going indoors.
  text = Kept { stamp: [1], evening, notebook }.text()
  older = text.replace(`"has_gone_indoors":false,`, "")
  var kept = Kept.from_text(older) else panic("it was refused")
  expect older != text and kept.text() == text

  players.go_indoors(edit kept.evening, edit kept.notebook)
  expect week.is_finished(kept.evening) and Kept.from_text(kept.text())?.text() == kept.text()
}
