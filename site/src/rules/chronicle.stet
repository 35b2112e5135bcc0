// A puzzle with a story round it.
import ./history { Crisis, Puzzle }
import ./people { Court, Dowry }

pub data Chronicle { title: Text, preface: Text, ending: Text, puzzle: Puzzle }

pub fn Chronicle.new(
  title: Str,
  preface: Str,
  ending: Str,
  lords: [Dowry; 6],
  ladies: [Dowry; 6],
  take crises: List<Crisis>,
) -> Chronicle {
  var dowries = [Dowry.neither; 12]
  for i in 0..6 {
    dowries[i] = lords[i]
    dowries[i + 6] = ladies[i]
  }

  Chronicle { title, preface, ending, puzzle: Puzzle { court: Court { dowries }, crises } }
}
