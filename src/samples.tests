// Offices and templates that the tests of several modules share.
import ./office { Office }
import ./office_file
import ./template { Template }

// An office that's open from 09:00 to 13:00, with lunch from 11:00 to 12:00, and a 10-minute grid.
// `rest` has the lines that describe everything else.
pub fn short_day(rest: Str, lunch_limit: Str = "10 90%") -> Office {
  hours = "hours 09:00-13:00\nlunch 11:00-12:00\ngrid 10\nlunch-limit {lunch_limit}\n"
  office_file.parse(hours + rest) catch e { panic("{e.message}") }
}

// Reads bookings that are separated by commas.
pub fn bookings(clinic: Office, list: Str) -> Template {
  template.parse(clinic, list.replace(",", "\n")) catch e { panic("{e.message}") }
}
