// The office as the manager describes it: its hours, what it has, and its types of visit.
import ./clock { Minutes, TimeOfDay }
import ./lines { Percent }

pub const max_count = 1000

// How many chairs, hygienists or sets of one kind there are.
pub type Count = Int where 0 <= it <= max_count

pub const max_overtime_weight = 1000

// It has at least one of everything that its visits need.
pub data Office {
  hours: Hours,
  lunch_limit: LunchLimit,
  chairs: Count,
  hygienists: Count,
  walk: Minutes,         // how long the dentist takes to reach another chair
  turnover: Minutes,     // how long a chair is out of use between patients
  overtime_weight: Int,  // a minute of finishing late is as bad as this many minutes of waiting
  set_kinds: List<SetKind>,
  visit_types: List<VisitType>,
}
  where chairs > 0 and (every kind in set_kinds { kind.count > 0 }) and every visit in visit_types {
    visit.has_sound_tray() and (hygienists > 0 or not visit.needs_hygienist())
  }

// On this share of days, the morning's last patient has to leave within `minutes` of lunch
// starting.
pub data LunchLimit { minutes: Minutes, share: Percent }

// A kind of instrument set. With no `restock`, a set is back as soon as it's sterile.
pub data SetKind { name: Text, count: Count, sterilizing: Minutes, restock: RoundInterval? = none }

// The minutes from one of the assistant's rounds to the next.
pub type RoundInterval = Int where 1 <= it <= clock.minutes_per_day

pub data VisitType {
  name: Text,
  steps: List<Step> = [],
  tray: List<TraySet> = [],
  missed: Percent = 0,
  late: Percent = 0,  // of the patients who come
  lateness: Spread = Spread { shortest: 0, usual: 0, longest: 0 },
}

pub fn VisitType.needs_hygienist(self) -> Bool { @steps.any(step => step.staff.needs_hygienist) }

// Whether there's one set of each kind at most, and each is given back after one of the steps.
pub fn VisitType.has_sound_tray(self) -> Bool {
  every at, set in @tray {
    set.last_step < @steps.size and every earlier in 0..at { @tray[earlier].kind != set.kind }
  }
}

// A set that's laid out when the patient is seated, and goes to be sterilized after `last_step`.
pub data TraySet { kind: Size, last_step: Size }

pub data Step { name: Text, length: Spread, staff: Staff }

pub table Staff | needs_dentist: Bool | needs_hygienist: Bool {
  dentist       | true                | false
  hygienist     | false               | true
  both          | true                | true
  nobody        | false               | false
}

// A length of time that varies from day to day.
pub data Spread { shortest: Minutes, usual: Minutes, longest: Minutes }
  where shortest <= usual <= longest

pub type Grid = Int where 1 <= it <= clock.minutes_per_day

pub data Hours {
  opens: TimeOfDay,
  lunch_starts: TimeOfDay,
  lunch_ends: TimeOfDay,
  closes: TimeOfDay,
  grid: Grid,
} where opens < lunch_starts < lunch_ends < closes

// Whether a visit may be booked at this time. The grid starts afresh after lunch.
pub fn Hours.is_slot(self, time: Int) -> Bool {
  // Nobody is booked while the office is closed, or at lunch.
  claim if result {
    @opens <= time < @closes and not (@lunch_starts <= time < @lunch_ends)
  }

  // Every slot is a whole number of grid steps into its session.
  claim if result and time < @lunch_starts { (time - @opens) % @grid == 0 }
  claim if result and time >= @lunch_ends { (time - @lunch_ends) % @grid == 0 }

  // And every such time is a slot.
  claim if @opens <= time < @lunch_starts and (time - @opens) % @grid == 0 { result }
  claim if @lunch_ends <= time < @closes and (time - @lunch_ends) % @grid == 0 { result }

  if time < @lunch_starts {
    time >= @opens and (time - @opens) % @grid == 0
  } else {
    @lunch_ends <= time < @closes and (time - @lunch_ends) % @grid == 0
  }
}

// Returns the times that a visit may be booked at, in order.
pub fn Hours.slots(self) -> List<TimeOfDay> {
  claim every time: TimeOfDay { result.has(time) == @is_slot(time) }

  var slots = List<TimeOfDay>()
  for time in @opens..@closes {
    if @is_slot(time) { slots.push(time) }
  }

  slots
}

test "the grid starts at opening and again after lunch, and stops short of lunch and closing" {
  hours = Hours { opens: 540, lunch_starts: 600, lunch_ends: 650, closes: 700, grid: 20 }
  expect hours.slots().map(clock.format) == ["09:00", "09:20", "09:40", "10:50", "11:10", "11:30"]
  expect not hours.is_slot(each(520, 550, 600, 620, 660, 710))
}
