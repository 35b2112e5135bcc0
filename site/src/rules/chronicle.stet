// A puzzle with a story round it, which can't exist without a solution.
import ./history { Crisis, Puzzle }
import ./people { Court, Dowry }
import ./plan { Plan }
import ./solver { solve }

pub type Chronicle {
  pub readonly title: Text,
  pub readonly preface: Text,
  pub readonly ending: Text,
  pub readonly puzzle: Puzzle,
  solution: Plan,
}
  // Every chronicle can be fulfilled with the suitors provided.
  claim @puzzle.is_fulfilled_by(@solution)

// The chronicles are constants, so this runs in the build, and a hopeless one stops the build.
pub fn Chronicle.new(
  title: Str,
  preface: Str,
  ending: Str,
  lords: [Dowry; 6],
  ladies: [Dowry; 6],
  take crises: List<Crisis>,
) -> Chronicle {
  var dowries = [Dowry.neither; 12]
  for i in 0..6 {
    dowries[i] = lords[i]
    dowries[i + 6] = ladies[i]
  }

  puzzle = Puzzle { court: Court { dowries }, crises }
  solution = solve(puzzle, Plan()) else panic("a chronicle can't be fulfilled")
  Chronicle { title, preface, ending, puzzle, solution }
}
