// This folder is a slow, plain version of the whole program, with all its features and none of its
// tuning or claims. It defines which of the equally small plans is printed, and the tests compare
// the real program with it. So it shares no code with that. To change what's printed, change both.
import ./loading
import ./planning
import ./report
import ./syntax

// Returns the plan that's printed for a file, or the mistake that's reported. The effort is high
// enough for the search to finish, since one that's cut short may end on another plan.
pub fn output(file: [u8]) -> Text {
  kitchen = loading.load(file) catch e {
    return match e {
      syntax.Mistake(mistake) => "line {mistake.line}: {mistake.message}"
      loading.NoDiners(_) => "no diners"
    }
  }

  report.write(kitchen, planning.plan(kitchen, 100 * planning.usual_work))
}
