// The files that the tests of several subjects run the program on.

// Nothing here is left to chance, so every figure can be worked out by hand.
pub const fixed_office = """
  hours 09:00-13:00
  lunch 11:00-12:00
  lunch-limit 5 100%
  grid 10
  chairs 2
  hygienists 1
  walk 1
  set kit count 1 sterilize 15
  visit cleaning
    step scale 20 hygienist kit
    step check 4 both
  visit exam
    late 100% 2
    step look 9 dentist
    step rinse 3 nobody
  visit absent
    missed 100%
    step look 9 dentist
  """

pub const crowded_draft = "09:00 cleaning\n09:10 exam\n09:10 cleaning\n10:00 absent\n12:50 exam\n"

// Two patients at a time, who both stay late, tell the last to leave apart from a total of them.
pub const two_chair_office = """
  hours 09:00-13:00
  lunch 11:00-12:00
  lunch-limit 5 100%
  grid 10
  chairs 2
  hygienists 2
  visit cleaning
    step scale 21 hygienist
  """

// The file of an office that books on the half hour, and may never run into lunch. `rest` has its
// visits, and any other lines.
pub fn half_hour_office(rest: Str, chairs: Int = 2, hygienists: Int = 1) -> Text {
  """
    hours 09:00-15:00
    lunch 12:00-13:00
    lunch-limit 0 100%
    grid 30
    chairs {chairs}
    hygienists {hygienists}
    {rest}

    """
}

pub const exams_and_crowns = half_hour_office("""
  overtime-weight 1
  visit exam
    step look 30 dentist
  visit crown
    step fit 60 dentist
  """)

// Each exam keeps the only chair for most of two slots.
pub const long_exams =
  half_hour_office("visit exam\nstep look 50 dentist", chairs: 1, hygienists: 0)

// The same, but open until midnight. Lunch is short, so the later slots are 21:10, 21:40 and so on.
pub const evening_exams =
  long_exams.replace("09:00-15:00", "20:00-24:00").replace("12:00-13:00", "21:00-21:10")
