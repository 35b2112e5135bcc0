// Plays random moves, and compares the sheet with a plain model of README.md's rules for ink,
// pulls, hints and honors. The model calls none of Sheet's or Shelf's code.
import random
import test_tabs { BrowserTab, css }
import ./chronicles/coronation
import ./playing { open_arranged, saved_shelf }
import ./rules/plan { Plan }
import ./rules/sample_plans { coronation_winner }
import ./rules/shelf { Honor }

with test_tabs

// A text for each generation that can be printed, which names all that its print depends on.
fn impressions(plan: Plan) -> List<Text> {
  var found: List<Text> = ["founder"], ancestry = "founder"
  for i, arranged in plan.matches {
    ancestry.add(" {(arranged.spouse else break).name}")
    found.push(if i == 10 { "{ancestry} {arranged.successor.name}" } else { ancestry })
    ancestry.add(" {arranged.successor.name}")
  }

  found
}

type Model {
  plan: Plan,
  ink: List<Text> = ["founder"],
  earlier: List<(Plan, List<Text>)> = [],
  pulls: Int = 0,
  hints: Int = 0,
  best: Honor = :unearned,
}

fn Model.is_won(self) -> Bool {
  @ink.size == 12 and coronation.tale.puzzle.is_fulfilled_by(@plan)
}

fn Model.change(edit self, plan: Plan) {
  if plan == @plan { return }
  @earlier.push((@plan, @ink))
  @plan = plan
  @ink.retain(it => impressions(plan).has(it))
}

fn Model.undo(edit self) {
  (plan, ink) = @earlier.pop() else return
  @ink = impressions(plan).filter(it => ink.has(it) or @ink.has(it))
  @plan = plan
}

// Nothing but a counted pull earns an honor.
fn Model.pull(edit self) {
  if @ink == impressions(@plan) { return }
  @ink = impressions(@plan)
  @pulls += 1
  if @is_won() and @best == :unearned {
    @best = if @pulls == 1 and @hints == 0 { :flawless } else { :fulfilled }
  }
}

// There are few, so that a plan often comes round again.
type Move =
  | pull
  | undo
  | hint
  | switch_second
  | switch_eleventh
  | switch_twelfth
  | send_away
  | close_up(Int)
  | make_room(Int)

const plain_moves: List<Move> = [
  :pull, :undo, :hint, :switch_second, :switch_eleventh, :switch_twelfth, :send_away,
]

fn switch_heir(tab: BrowserTab, generation: Int) {
  tab.click(css("#generation-{generation} .spare"))
}

fn play(tab: BrowserTab, move: Move) {
  dismiss = css("#generation-10 .dismiss")
  match move {
    :pull => playing.print_at_once(tab)
    :undo => tab.press("ctrl+z")
    :hint => tab.click("Hint")
    :switch_second => switch_heir(tab, 2)
    :switch_eleventh => switch_heir(tab, 11)
    :switch_twelfth => switch_heir(tab, 12)
    :send_away => if tab.count(dismiss) == 1 { tab.click(dismiss) }
    :close_up(marriage) => tab.click("Close up generation {marriage}")
    :make_room(marriage) => tab.click("Make room in generation {marriage}")
  }
}

fn compare_with_model(moves: [Move]) {
  var model = Model { plan: coronation_winner() }
  tab = open_arranged(:coronation, model.plan)
  for move in moves {
    play(tab, move)
    folio = saved_shelf(tab).folio("coronation")
    if move == :hint and not model.is_won() { model.hints += 1 }
    match move {
      :pull => model.pull()
      :undo => model.undo()
      else => model.change(folio.sheet.plan)
    }

    expect folio.sheet.plan == model.plan and tab.count(css(".stop.inked")) == model.ink.size
    expect (folio.sheet.pulls, folio.sheet.hints) == (model.pulls, model.hints)
    expect folio.best == model.best
  }
}

test "ink, counts and honors follow the rules through random moves, and back" {
  set_time_limit(120s)

  // A game takes seconds, so there are only a dozen.
  var rng = random.new(each(0..12))
  moves = List.filled_by(15, _ => plain_moves[rng.below(plain_moves.size)])
  compare_with_model(moves + List.filled(5, Move.undo))
}

test "closing up and making room keep those rules too, among other moves" {
  set_time_limit(120s)
  var rng = random.new(each(0..4)), moves: List<Move> = [:pull]
  for _ in 0..6 {
    marriage = 1 + rng.below(11)
    moves.push(if rng.below(2) == 0 { :close_up(marriage) } else { :make_room(marriage) })
    moves.push(plain_moves[rng.below(plain_moves.size)])
  }

  compare_with_model(moves + List.filled(7, Move.undo))
}

test "Undo keeps later ink that's still true, and reaches back past hints and pulls" {
  set_time_limit(120s)
  compare_with_model([
    :switch_eleventh, :pull, :undo, :pull, :switch_twelfth, :hint, :hint, :switch_second, :pull,
    :undo, :undo, :undo, :hint,
  ])
}
