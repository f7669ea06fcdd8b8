// The command line: reads the manager's two files, and prints what the other modules make of them.
import cli
import io
import system
import ./day
import ./lines { Mistake }
import ./luck
import ./moves { MaxMoves }
import ./office { Office }
import ./office_file
import ./report
import ./search
import ./template { Template }
import ./template_file
import ./timeline

const default_days = 1000
const max_days = 100_000

type Days = Int where 1 <= it <= max_days

// Rehearses a dental office's day, and adjusts its bookings to cut waiting and late finishes.
type Command =
  // improve the draft, and report on both
  | revise(office: cli.File, draft: cli.File, ReviseOptions)
  | replay(office: cli.File, draft: cli.File, ReplayOptions)  // report on the draft as it stands
  | timeline(office: cli.File, draft: cli.File, TimelineOptions)  // show one rehearsed day in full

data ReviseOptions {
  days: Days = default_days,  // how many days to rehearse
  seed: Int = 1,              // another seed gives other days
  max_moves: MaxMoves?,       // move at most this many bookings
  template_only: Bool,        // print just the revised template, in the form of a draft
}

data ReplayOptions {
  days: Days = default_days,  // how many days to rehearse
  seed: Int = 1,              // another seed gives other days
}

data TimelineOptions {
  day: Days = 1,  // which of the rehearsed days to show
  seed: Int = 1,  // another seed gives other days
}

Command is cli.Cli
ReviseOptions is cli.Cli
ReplayOptions is cli.Cli
TimelineOptions is cli.Cli

type Failure = lunch_limit_not_met | bad_input(Text) | write_failed(Text)

// Reads a file and parses it. Any complaint begins with the file's name.
fn load<T: Owned>(file: cli.File, parse: fn(Str) -> T fails Mistake) -> T {
  text = io.read_text(file.path()) catch e { fail Failure.bad_input(e.unquoted()) }
  parse(text) catch mistake {
    place = if mistake.line is some(line) { "{file.text()}:{line}" } else { "{file.text()}" }
    fail Failure.bad_input("{place}: {mistake.message}")
  }
}

fn load_both(office_path: cli.File, draft_path: cli.File) -> (Office, Template) {
  clinic = load(office_path, office_file.parse)
  draft = load(draft_path, text => template_file.parse(clinic, text))
  (clinic, draft)
}

fn print(text: Str) {
  io.with_stdout(add => add(text)) catch e {
    fail Failure.write_failed("the output is incomplete: {e.text()}")
  }
}

fn revise(clinic: Office, draft: Template, options: ReviseOptions) {
  days = luck.draw_days(clinic, draft, options.seed, options.days)
  revised = search.revise(clinic, draft, days, options.max_moves)
  if options.template_only {
    print(template_file.format(clinic, revised.plan))
  } else {
    unseen_days = luck.draw_days(clinic, draft, options.seed, options.days, first: options.days + 1)
    print(report.revision(clinic, draft, revised, days, unseen_days))
  }

  if not revised.keeps_lunch { fail Failure.lunch_limit_not_met }
}

fn run(command: Command) {
  match command {
    :revise(office_path, draft_path, options) => {
      (clinic, draft) = load_both(office_path, draft_path)
      revise(clinic, draft, options)
    }
    :replay(office_path, draft_path, options) => {
      (clinic, draft) = load_both(office_path, draft_path)
      print(report.replay(clinic, draft, luck.draw_days(clinic, draft, options.seed, options.days)))
    }
    :timeline(office_path, draft_path, options) => {
      (clinic, draft) = load_both(office_path, draft_path)
      record = day.replay(clinic, draft, luck.draw(clinic, draft, options.seed, options.day))
      print(timeline.text(clinic, draft, record))
    }
  }
}

// Prints the message on standard error, with any control characters escaped, and returns the code.
fn report_error(exit_code: u8, message: Str) -> u8 {
  io.report(exit_code, "chairside: {system.unquoted_line(message)}")
}

fn main() -> u8 {
  command = cli.read<Command>("chairside") catch e { return cli.report(e) }
  run(command) catch failure {
    return match failure {
      :lunch_limit_not_met => report_error(
        1,
        "no changes were found that meet the lunch limit, so the draft is unchanged",
      )
      :bad_input(message) => report_error(2, message)
      :write_failed(message) => report_error(3, message)
    }
  }

  0
}
