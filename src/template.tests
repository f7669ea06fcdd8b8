import ./samples { exam_and_root_canal }

test "at one time and type, unnamed bookings go first, and then names in code point order" {
  draft = samples.bookings(
    exam_and_root_canal(),
    "09:00 根管治療 for Abe, 09:00 exam for 𠮷田, 09:00 exam for 﨑, 09:00 exam for ito,"
      + "09:00 exam for Sato, 09:00 exam for Ito, 09:00 exam",
  )
  expect draft.bookings.map(booking => "{booking.name()}")
    == ["", "Ito", "Sato", "ito", "﨑", "𠮷田", "Abe"]
}

test "names are ordered by their plain forms, however they're typed" {
  draft = samples.bookings(
    exam_and_root_canal(),
    "09:00 exam for 高田, 09:00 exam for \u{fa19}田, 09:00 exam for Ito, 09:00 exam for Ａbe",
  )
  expect draft.bookings.map(booking => "{booking.name()}") == ["Ａbe", "Ito", "\u{fa19}田", "高田"]
}
