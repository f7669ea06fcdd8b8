// The search's three modes: what each one tries, and in what order.
import ./candidates { Reach }
import ./moves { Allowance }

// Where moves are scarce:
// - a change is ranked by what it saves for each move that it spends
// - a stage ends as soon as it has spent one, since the other changes have to be ranked afresh
// - the result is always compared with the draft's best single shift, and not just if it breaks
//   the lunch limit
pub table Mode | are_moves_scarce: Bool {
  plain        | false  // no names, and no `--max-moves`
  named        | false  // at least one name, and no `--max-moves`
  limited      | true   // `--max-moves`, with or without names
}

pub fn Mode.of(allowance: Allowance) -> Mode {
  if allowance.max_moves is not none { return :limited }
  if allowance.draft.has_names() { :named } else { :plain }
}

// A pass of the search goes through these in order, and ends with the first that keeps a change.
//
// Doubling steps are quicker than every slot. But they could jump over the only times that a
// patient can come, so a named draft only begins with them. They could also jump over the best use
// of a scarce move, so a limited search never takes them.
pub fn Mode.stages(self) -> List<Stage> {
  match self {
    :plain => [:screened(:doubling_steps), :in_turn(:doubling_steps)]
    :named => [
      :screened(:doubling_steps),
      :screened(:every_slot),
      :in_turn(:every_slot),
      :put_backs,
    ]
    :limited => [:shortlisted(:every_slot), :exchanges, :best_first(:every_slot), :put_backs]
  }
}

// Some changes, and the order to try them in. The first three go by a sample of the days, which is
// quick but can miss a rare delay. So every mode goes on to `in_turn` or `best_first`.
pub type Stage =
  | screened(Reach)     // those that help on a sample, with the best there first
  | shortlisted(Reach)  // the best of those, with the very best ranked again on all of the days
  | exchanges           // taking back a move to spend it elsewhere, shortlisted in the same way
  | in_turn(Reach)      // every change, as it's listed
  | best_first(Reach)   // every change that helps, ranked on all of the days
  | put_backs           // each moved patient back to their draft time, if that costs nothing
