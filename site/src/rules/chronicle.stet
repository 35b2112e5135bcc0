// A puzzle with a story round it.
import ./history { Crisis, Puzzle }
import ./people { Court, Dowry }

pub data Chronicle { title: Text, preface: Text, ending: Text, puzzle: Puzzle }

// With five lords and five ladies, a cousin makes up each six.
pub fn Chronicle.new(
  title: Str,
  preface: Str,
  ending: Str,
  lords: [Dowry],
  ladies: [Dowry],
  take crises: List<Crisis>,
) -> Chronicle {
  require lords.size == ladies.size and lords.size is 5 | 6

  var dowries = [Dowry.neither; 12]
  for i in 0..lords.size {
    dowries[i] = lords[i]
    dowries[i + 6] = ladies[i]
  }

  court = Court { dowries, has_cousins: lords.size == 5 }
  Chronicle { title, preface, ending, puzzle: Puzzle { court, crises } }
}
