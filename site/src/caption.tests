fn ann(standing: Standing, is_counted: Bool, has_left: Bool) -> Caption {
  Caption(Colleague {
    id: "a",
    name: "Ann",
    crew_id: "n",
    crew: "North",
    has_left,
    is_counted,
    standing,
  })
}

table status_of(standing: Standing) -> Str {
  :covered(0) => "Wrote it"
  :covered(_) => "Step 2"
  :waiting    => "Yet to confirm"
  :cut_off    => "Chain broken"
  :untold     => "Not told"
}

// The first row that matches wins.
table note_for(standing: Standing, is_counted: Bool, has_left: Bool) -> Str {
  _           | _     | true => "Has left"
  :covered(0) | _     | _    => "Wrote the briefing"
  _           | false | _    => "Not counted · North"
  :covered(_) | _     | _    => "North"
  :waiting    | _     | _    => "Yet to confirm · North"
  :cut_off    | _     | _    => "Chain broken · North"
  :untold     | _     | _    => "Not told · North"
}

test "a box's note and label, and a row's mark and crew, are right for every kind of person" {
  standing = each(Standing.covered(0), :covered(2), :waiting, :cut_off, :untold)
  (is_counted, has_left) = (each(false, true), each(false, true))
  (caption, note) = (ann(standing, is_counted, has_left), note_for(standing, is_counted, has_left))
  expect caption.note() == note
  for mark in Mark.all { expect (caption.mark == mark) == note.contains(mark.label) }
  expect (caption.crew == "North") == note.contains("North")

  suffix = if note.contains("Not counted") { ", Not counted" } else { "" }
  expect caption.spoken() == "Ann: {status_of(standing)}{suffix}"
}
