// Offices and templates that the tests of several modules share.
import random { Rng }
import ./clock
import ./office { Office, Staff }
import ./office_file
import ./template { Template }
import ./template_file

const short_hours = "hours 09:00-13:00, lunch 11:00-12:00, grid 10"

// An office that's only open for a few hours. `hours` has those lines of its file, separated by
// commas, and `rest` has the lines that describe everything else.
pub fn short_day(rest: Str, lunch_limit: Str = "10 90%", hours: Str = short_hours) -> Office {
  text = "{hours.replace(",", "\n")}\nlunch-limit {lunch_limit}\n{rest}"
  office_file.parse(text) catch e { panic("{e.message}") }
}

// An office with one chair, and one type of visit, "a", which takes the dentist this long.
pub fn one_chair(
  length: Str,
  lunch_limit: Str = "10 90%",
  weight: Int = 3,
  hours: Str = short_hours,
) -> Office {
  rest = "chairs 1\nhygienists 0\novertime-weight {weight}\nvisit a\nstep look {length} dentist"
  short_day(rest, lunch_limit, hours)
}

// An office with two types of visit, "exam" and "根管治療".
pub fn exam_and_root_canal() -> Office {
  short_day("""
    chairs 1
    hygienists 0
    visit exam
      step look 5 dentist
    visit 根管治療
      step treat 30 dentist
    """)
}

// No single change mends this draft's lunch overrun. There's one slot in each session, and moving
// either of the first two visits holds up the other's last step. Moving the third only helps a
// little.
pub const stuck_office = """
  hours 09:00-12:00
  lunch 11:00-11:10
  lunch-limit 5 100%
  grid 120
  chairs 3
  hygienists 1
  visit crown
    step prepare 60 dentist
    step set 71 nobody
    step polish 1 hygienist
  visit whitening
    step apply 60 hygienist
    step soak 71 nobody
    step check 1 dentist
  visit recovery
    step rest 200 nobody
  """

pub const stuck_draft = "09:00 crown\n09:00 whitening\n09:00 recovery\n"

// Reads bookings that are separated by commas.
pub fn bookings(clinic: Office, list: Str) -> Template {
  template_file.parse(clinic, list.replace(",", "\n")) catch e { panic("{e.message}") }
}

// Makes up a small office and a draft, crowded enough that patients compete for everything.
pub fn invented(seed: Int) -> (Office, Template) {
  var rng = random.new(seed)
  var text = "chairs {rng.between(1, 4)}\nhygienists {rng.between(1, 3)}\n"
  text.add("walk {rng.below(3)}\nturnover {rng.below(4)}\novertime-weight {rng.below(6)}\n")
  for kind in 0..3 {
    text.add("set s{kind} count {rng.between(1, 4)} sterilize {rng.below(4) * 7}")
    text.add(if rng.chance(0.3) { " restock {rng.between(1, 45)}\n" } else { "\n" })
  }

  for visit in 0..3 { text.add("visit v{visit}\n" + invented_visit(edit rng)) }

  clinic = short_day(text, lunch_limit: "{rng.below(4) * 5} {rng.between(2, 4) * 25}%")
  slots = clinic.hours.slots()
  list = List.filled_by(rng.between(1, 16), _ => {
    "{clock.format(slots[rng.below(slots.size)])} v{rng.below(3)}"
  })

  (clinic, bookings(clinic, list.join(",")))
}

fn invented_visit(edit rng: Rng) -> Text {
  var text = "missed {rng.below(3) * 10}%\nlate {rng.below(3) * 30}% 1-5-25\n"
  for step in 0..rng.between(1, 4) {
    usual = rng.between(1, 10)
    text.add("step p{step} 1-{usual}-{usual + rng.below(8)} {Staff.all[rng.below(4)].name}")
    for kind in 0..3 {
      if rng.chance(0.25) { text.add(" s{kind}") }
    }

    text.add("\n")
  }

  text
}

// The same office and draft, but most bookings have a name, and many of those can't go just
// anywhere.
pub fn invented_with_names(seed: Int) -> (Office, Template) {
  (clinic, draft) = invented(seed)
  var rng = random.stream(seed, 1), text = ""
  for at, line in template_file.format(clinic, draft).lines() {
    start = draft.bookings[at].start
    name = "p{rng.below(10)}-{at}"
    text.add(match rng.below(5) {
      0 => "{line}\n"
      1 => "{line} for {name}\n"
      2 => "{line} for {name} fixed\n"
      else => {
        elsewhere = rng.between(500, 800)
        ranges = "{range_around(edit rng, elsewhere)} {range_around(edit rng, start)}"
        "{line} for {name} window {ranges}\n"
      }
    })
  }

  (clinic, bookings(clinic, text))
}

fn range_around(edit rng: Rng, time: Int) -> Text {
  "{clock.format(time - rng.below(4) * 15)}-{clock.format(time + rng.below(4) * 15)}"
}
