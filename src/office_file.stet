// Reads the file that describes an office. README.md gives the format.
import ./clock { Minutes, TimeOfDay }
import ./lines { Line, Mistake }
import ./office { Count, Grid, Hours, LunchLimit, Office, SetKind, Spread, Staff, Step }
import ./office { TraySet, VisitType }

const default_overtime_weight = 3

// What the lines so far have said.
type Reader {
  hours: (TimeOfDay, TimeOfDay)? = none,
  lunch: (TimeOfDay, TimeOfDay)? = none,
  lunch_limit: LunchLimit? = none,
  grid: Grid? = none,
  chairs: Count? = none,
  hygienists: Count? = none,
  walk: Minutes = 0,
  turnover: Minutes = 0,
  overtime_weight: Int = default_overtime_weight,
  set_kinds: List<SetKind> = [],
  visit_types: List<VisitType> = [],
  given: Set<Text> = Set(),  // everything that may be given only once, such as "set basic"
}

// Fails with a Mistake unless every visit that the file describes can be carried out.
pub fn parse(text: Str) -> Office {
  var reader = Reader {}
  var all_lines = lines.split(text)
  for edit line in all_lines {
    reader.read_line(edit line)
    line.finish()
  }

  reader.finish()
}

fn Reader.read_line(edit self, edit line: Line) {
  keyword = line.word("a setting")
  match keyword {
    "set" => @read_set(edit line)
    "visit" => {
      name = line.word("a name for the visit")
      @give_once("visit {name}", line)
      @visit_types.push(VisitType { name })
    }
    "step" | "late" | "missed" => @read_visit_detail(keyword, edit line)
    else => @read_setting(keyword, edit line)
  }
}

fn Reader.give_once(edit self, what: Str, line: Line) {
  if @given.has(what) { fail line.mistake("\"{what}\" is given twice") }
  @given.add(what)
}

fn Reader.read_setting(edit self, keyword: Str, edit line: Line) {
  match keyword {
    "hours" => @hours = line.value("two times in order, such as 09:00-18:30", parse_period)
    "lunch" => @lunch = line.value("two times in order, such as 13:00-14:30", parse_period)
    "lunch-limit" => @lunch_limit = LunchLimit { minutes: line.minutes(), share: line.percent() }
    "grid" => @grid = line.whole_number(1, clock.minutes_per_day)
    "chairs" => @chairs = line.whole_number(1, office.max_count)
    "hygienists" => @hygienists = line.whole_number(0, office.max_count)
    "walk" => @walk = line.minutes()
    "turnover" => @turnover = line.minutes()
    "overtime-weight" => @overtime_weight = line.whole_number(0, office.max_overtime_weight)
    else => fail line.mistake("there's no setting called \"{keyword}\"")
  }

  @give_once(keyword, line)
}

fn Reader.read_set(edit self, edit line: Line) {
  name = line.word("a name for the set")
  @give_once("set {name}", line)
  line.keyword("count")
  count = line.whole_number(1, office.max_count)
  line.keyword("sterilize")
  var kind = SetKind { name, count, sterilizing: line.minutes() }
  if line.optional_keyword("restock") { kind.restock = line.whole_number(1, clock.minutes_per_day) }
  @set_kinds.push(kind)
}

// Reads a line that adds to the latest type of visit.
fn Reader.read_visit_detail(edit self, keyword: Str, edit line: Line) {
  if @visit_types.is_empty() {
    fail line.mistake("\"{keyword}\" needs a \"visit\" line above it")
  }

  latest = @visit_types.size - 1
  if keyword != "step" {
    @give_once("{keyword} for {@visit_types[latest].name}", line)
  }

  edit visit = @visit_types[latest]
  match keyword {
    "missed" => visit.missed = line.percent()
    "late" => {
      visit.late = line.percent()
      visit.lateness = read_spread(edit line)
    }
    else => read_step(edit line, edit visit, @set_kinds)
  }
}

fn read_step(edit line: Line, edit visit: VisitType, set_kinds: [SetKind]) {
  name = line.word("a name for the step")
  length = read_spread(edit line)
  staff = line.value("dentist, hygienist, both or nobody", word => Staff.from_name(word))

  step = visit.steps.size
  visit.steps.push(Step { name, length, staff })
  while line.has_more() {
    set_name = line.word("a set")
    kind = set_kinds.find_where(known => known.name == set_name)
      else fail line.mistake("no \"set\" line above describes \"{set_name}\"")
    if visit.tray.has(TraySet { kind, last_step: step }) {
      fail line.mistake("the step names \"{set_name}\" twice")
    }

    // An earlier step's set is kept on the tray for this one.
    visit.tray.retain(set => set.kind != kind)
    visit.tray.push(TraySet { kind, last_step: step })
  }
}

fn read_spread(edit line: Line) -> Spread {
  line.value(
    "minutes from 1 to {clock.minutes_per_day}, such as 10, or shortest-usual-longest, such as 5-10-20",
    parse_spread,
  )
}

fn parse_spread(word: Str) -> Spread? {
  var lengths = List<Minutes>()
  for part in word.split('-') { lengths.push(try Minutes.of(try part.to_int())) }

  match lengths {
    [fixed] if fixed >= 1 => Spread { shortest: fixed, usual: fixed, longest: fixed }
    [shortest, usual, longest] if 1 <= shortest <= usual <= longest => Spread {
      shortest,
      usual,
      longest,
    }
    else => none
  }
}

fn parse_period(word: Str) -> (TimeOfDay, TimeOfDay)? {
  (first, some(second)) = word.cut('-') else return none
  from = try clock.parse(first)
  until = try clock.parse(second)
  if from < until { (from, until) } else { none }
}

fn Reader.finish(self) -> Office {
  (opens, closes) = @hours else fail missing("hours")
  (lunch_starts, lunch_ends) = @lunch else fail missing("lunch")
  lunch_limit = @lunch_limit else fail missing("lunch-limit")
  grid = @grid else fail missing("grid")
  chairs = @chairs else fail missing("chairs")
  hygienists = @hygienists else fail missing("hygienists")
  if lunch_starts <= opens or closes <= lunch_ends {
    fail file_mistake("lunch has to start after opening, and end before closing")
  }

  for visit in @visit_types {
    if visit.steps.is_empty() { fail file_mistake("\"{visit.name}\" has no steps") }
    if hygienists == 0 and visit.needs_hygienist() {
      fail file_mistake("\"{visit.name}\" needs a hygienist, but there are none")
    }
  }

  Office {
    hours: Hours { opens, lunch_starts, lunch_ends, closes, grid },
    lunch_limit,
    chairs,
    hygienists,
    walk: @walk,
    turnover: @turnover,
    overtime_weight: @overtime_weight,
    set_kinds: @set_kinds,
    visit_types: @visit_types,
  }
}

fn missing(keyword: Str) -> Mistake { file_mistake("there's no \"{keyword}\" line") }

fn file_mistake(message: Str) -> Mistake { Mistake { line: none, message } }
