// The chronicles, from the gentlest to the hardest, and then likewise for those with cousins.
import ../rules/chronicle { Chronicle }
import ../rules/plan { Plan }
import ../rules/solver { solve }
import ./coronation
import ./exile
import ./hand_me_downs
import ./lean_years
import ./pink_season
import ./revolution
import ./round_trip
import ./whole_truth

pub type Book =
  | coronation
  | lean_years
  | pink_season
  | revolution
  | whole_truth
  | exile
  | hand_me_downs
  | round_trip

pub fn Book.chronicle(self) -> read Chronicle {
  match self {
    :coronation => coronation.tale
    :lean_years => lean_years.tale
    :pink_season => pink_season.tale
    :revolution => revolution.tale
    :whole_truth => whole_truth.tale
    :exile => exile.tale
    :hand_me_downs => hand_me_downs.tale
    :round_trip => round_trip.tale
  }
}

pub fn Book.next(self) -> Book? { Book.all.get(Int(self) + 1) }

// Every chronicle can be fulfilled with the suitors provided. The build runs the search, and
// `solve` is proved to return only a plan that wins.
const solved = Book.all.filter(book => solve(book.chronicle().puzzle, Plan()) is not none)

claim every book: Book { solved.has(book) }
