import ./moves { MaxMoves }
import ./samples

fn mode_of(bookings: Str, max_moves: MaxMoves?) -> Mode {
  Mode.of(Allowance { draft: samples.bookings(samples.one_chair("5"), bookings), max_moves })
}

test "one name makes a draft named, and any --max-moves makes it limited" {
  expect mode_of("09:00 a, 10:00 a", none) == :plain
  expect mode_of("09:00 a, 10:00 a for Ito", none) == :named
  expect mode_of(each("09:00 a", "09:00 a for Ito"), each(0, 1, 99)) == :limited
}
