// Things that serve one visit at a time: the dentist, the hygienists, the chairs, or the sets of
// one kind. A pool is the only record of who has what, so the day's replay can't double-book
// anything.
import ./clock { TimeOfDay }
import ./office { RoundInterval }

// The assistant's rounds, which are counted from opening and never stop.
pub data Rounds { opens: TimeOfDay, interval: RoundInterval }

pub spec fn Rounds.has(self, time: Int) -> Bool { (time - @opens) % @interval == 0 }

// Whether a unit is back by `time`: it's clean, and if there are rounds, one has come after its use
// and found it clean.
pub spec fn is_back(cleaning: Int, rounds: Rounds?, used_until: Int, time: Int) -> Bool {
  schedule = rounds else return used_until + cleaning <= time
  any round: Int {
    schedule.has(round) and used_until < round and used_until + cleaning <= round <= time
  }
}

// A unit's finished service to a visit, from one minute up to another.
pub data Loan { unit: Size, visit: Size, from: Int, until: Int }

// With a holder, the unit has served that visit `since` then. With none, it's ready from `since`,
// which is in the future while it's being cleaned or is waiting for a round.
pub data Unit { holder: Size?, since: Int }

pub spec fn is_available(unit: Unit, now: Int) -> Bool { unit.holder is none and unit.since <= now }

// One visit's part of a pool: its finished loans, and the units that it still has.
pub spec data Borrowing { loans: [Loan], held: [Unit] }

pub type Pool {
  pub readonly cleaning: Size,   // the minutes of sterilizing or wiping that follow each loan
  pub readonly rounds: Rounds?,  // if there are any, only they bring a used unit back
  pub readonly units: List<Unit>,
  pub readonly loans: List<Loan>,
}
  claim every loan in @loans { loan.unit < @units.size and loan.from <= loan.until }
  // No unit serves two visits at once, and its cleaning is over before it serves the next.
  claim every later in 0..@loans.size {
    every earlier in 0..later {
      if @loans[earlier].unit == @loans[later].unit {
        @loans[earlier].until + @cleaning <= @loans[later].from
      }
    }
  }
  // The same goes for a loan that's still running, or is yet to start.
  claim every loan in @loans { loan.until + @cleaning <= @units[loan.unit].since }
  // Nor is a unit lent again until any round that it needs has brought it back.
  claim every later in 0..@loans.size {
    every earlier in 0..later {
      if @loans[earlier].unit == @loans[later].unit {
        is_back(@cleaning, @rounds, @loans[earlier].until, @loans[later].from)
      }
    }
  }
  claim every loan in @loans {
    is_back(@cleaning, @rounds, loan.until, @units[loan.unit].since)
  }
  // If there are rounds, a used unit comes back only on one of them.
  claim every loan in @loans {
    if @rounds is some(rounds) and @units[loan.unit].holder is none {
      rounds.has(@units[loan.unit].since)
    }
  }

pub spec fn Pool.borrowing(self, visit: Size) -> Borrowing {
  Borrowing {
    loans: @loans.filter(loan => loan.visit == visit),
    held: @units.filter(unit => unit.holder == visit),
  }
}

pub spec fn Pool.has_terms(self, count: Int, cleaning: Int, rounds: Rounds?) -> Bool {
  @units.size == count and @cleaning == cleaning and @rounds == rounds
}

// Whether there are no rounds to wait for, and no cleaning starts later than this time.
pub spec fn Pool.is_up_to(self, now: Int) -> Bool {
  @rounds is none and every unit in @units { unit.since <= now + @cleaning }
}

// Whether the pool has kept its size, cleaning time and rounds, and changed for no other visit.
pub spec fn Pool.changed_only_for(self, visit: Size, before: Pool) -> Bool {
  @has_terms(before.units.size, before.cleaning, before.rounds) and every other: Size {
    other == visit or @borrowing(other) == before.borrowing(other)
  }
}

// Whether the visit, which had no unit before, was lent one at this time.
pub spec fn Pool.lent(self, visit: Size, now: Int, before: Pool) -> Bool {
  had = before.borrowing(visit)
  @changed_only_for(visit, before)
    and (if before.is_up_to(now) { @is_up_to(now) })
    and if had.held.is_empty() {
      @borrowing(visit)
        == Borrowing { loans: had.loans, held: [Unit { holder: visit, since: now }] }
    }
}

// Whether the visit's one unit was taken back at this time, and the whole loan recorded.
pub spec fn Pool.took_back(self, visit: Size, now: Int, before: Pool) -> Bool {
  had = before.borrowing(visit)
  has = @borrowing(visit)
  @changed_only_for(visit, before)
    and (if before.is_up_to(now) { @is_up_to(now) })
    and if had.held.size == 1 {
      has.held.is_empty()
        and has.loans.last() is some(loan)
        and has.loans == had.loans + [loan]
        and loan.from == had.held[0].since
        and loan.until == now
    }
}

pub fn Pool.new(count: Size, cleaning: Size, rounds: Rounds? = none) -> Pool {
  claim result.has_terms(count, cleaning, rounds) and result.loans.is_empty()
  claim every visit: Size { result.borrowing(visit) == Borrowing { loans: [], held: [] } }

  Pool { cleaning, rounds, units: List.filled(count, Unit { holder: none, since: 0 }), loans: [] }
}

fn Pool.first_ready(self, now: Int) -> Size? {
  @units.find_where(unit => unit.holder is none and unit.since <= now)
}

pub fn Pool.has_ready(self, now: Int) -> Bool {
  claim result == any unit in @units { is_available(unit, now) }

  @first_ready(now) is not none
}

// Gives the visit the first unit that's ready, and returns its number, or none if none is ready.
pub fn Pool.lend(edit self, visit: Size, now: Int) -> Size? {
  claim @loans == old @loans and @cleaning == old @cleaning and @rounds == old @rounds
  claim if result is some(unit) {
    // Nothing is taken from another visit, or out of the sterilizer.
    unit < @units.size
      and is_available((old @units)[unit], now)
      and @units == (old @units).with_item_at(unit, Unit { holder: visit, since: now })
  } else {
    @units == old @units and not any unit in @units { is_available(unit, now) }
  }

  claim if result is not none { @lent(visit, now, old self) }

  unit = try @first_ready(now)
  @units[unit] = Unit { holder: visit, since: now }
  unit
}

pub fn Pool.unit_of(self, visit: Size) -> Size? { @units.find_where(unit => unit.holder == visit) }

// Takes back the unit that the visit has, and starts cleaning it.
pub fn Pool.take_back(edit self, visit: Size, now: Int) {
  // The whole loan is recorded.
  claim @cleaning == old @cleaning and @rounds == old @rounds
  claim (old self).unit_of(visit) is some(unit)
    and @loans == old @loans + [Loan { unit, visit, from: (old @units)[unit].since, until: now }]

  // The unit is ready from the very minute that it's back, and no sooner or later.
  claim (old self).unit_of(visit) is some(unit) and every time: Int {
    is_available(@units[unit], time) == is_back(@cleaning, @rounds, now, time)
  }

  claim @took_back(visit, now, old self)

  unit = @unit_of(visit) else panic("a visit only gives back what it has")
  from = @units[unit].since
  if now < from { panic("time only moves forward") }

  back = @back_at(now)
  @loans.push(Loan { unit, visit, from, until: now })
  @units[unit] = Unit { holder: none, since: back }
}

// Returns when a unit that's used until this time can be lent again. It misses a round in that very
// minute, and any that comes before it's clean.
fn Pool.back_at(self, used_until: Int) -> Int {
  claim if @rounds is some(rounds) { rounds.has(result) } else { result == used_until + @cleaning }
  claim result >= used_until + @cleaning
  claim every time: Int {
    (result <= time) == is_back(@cleaning, @rounds, used_until, time)
  }

  clean = used_until + @cleaning
  rounds = @rounds else return clean
  rounds.opens + (max(clean, used_until + 1) - rounds.opens).round_up(rounds.interval)
}

// Returns when the first of the units that nobody has is ready, or none if all are in use.
pub fn Pool.ready_at(self) -> Int? {
  claim if result is some(time) {
    any unit in @units { unit.holder is none and unit.since == time }
  }

  claim every unit in @units {
    if unit.holder is none { result is some(time) and time <= unit.since }
  }

  var earliest: Int? = none
  for unit in @units {
    if unit.holder is none { earliest = min(unit.since, earliest else unit.since) }
  }

  earliest
}

test "a set can't be lent while it's in use or being sterilized" {
  var sets = Pool.new(2, 30)
  expect sets.lend(7, 540) == 0
  expect sets.lend(8, 545) == 1
  expect sets.lend(9, 545) is none and sets.ready_at() is none

  sets.take_back(8, 550)
  sets.take_back(7, 560)
  expect sets.ready_at() == 580
  expect not sets.has_ready(579) and sets.lend(9, 579) is none
  expect sets.has_ready(580) and sets.lend(9, 580) == 1
  expect sets.unit_of(9) == 1 and sets.unit_of(8) is none
  expect sets.loans == [
    Loan { unit: 1, visit: 8, from: 545, until: 550 },
    Loan { unit: 0, visit: 7, from: 540, until: 560 },
  ]
}

test "a set is back on the first round that's after its use and finds it sterile" {
  (sterilizing, used_until, back) = each(
    (10, 560, 595),
    (10, 585, 595),
    (10, 586, 640),
    (0, 594, 595),
    (0, 595, 640),
    (100, 560, 685),
    (10, 1440, 1450),
  )
  var sets = Pool.new(1, sterilizing, Rounds { opens: 550, interval: 45 })
  expect sets.lend(7, 550) == 0
  sets.take_back(7, used_until)
  expect not sets.has_ready(back - 1) and sets.has_ready(back)
}
