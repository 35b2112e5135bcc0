// The changes that a player makes to the plan.
import ../rules/people { Suitor }
import ../rules/plan { Generation, Marriage, Plan }
import ../rules/plates { Birth }
import ../rules/solver { advise }
import ../speech/remarks
import ./game
import ./press
import ./scrolling
import ./topic

var picked: Marriage? = none

// Where the next suitor who's chosen will go.
pub live current: Marriage? = if @picked is none { game.arranged.next_vacancy(1) } else { @picked }

pub fn pick(marriage: Marriage) {
  topic.clear()
  @picked = marriage
}

// Marries a suitor in the highlighted place, and goes on to the next.
pub fn choose(suitor: Suitor) {
  marriage = @current else {
    topic.remark(remarks.no_place_for(suitor))
    return
  }

  seat(marriage, suitor)
  if @current is some(next) { scrolling.show_generation(next) }
}

pub fn marry(marriage: Marriage, suitor: Suitor) {
  scrolling.keep_in_place(marriage)
  seat(marriage, suitor)
}

fn seat(marriage: Marriage, suitor: Suitor) {
  if game.arranged.too_early(marriage, suitor) is some(cousin) {
    refuse(cousin)
    return
  }

  change(plan => plan.marry(marriage, suitor))
  @picked = game.arranged.next_vacancy(marriage)
}

fn refuse(cousin: Suitor) {
  press.halt()
  topic.remark(remarks.too_early(cousin))
}

pub fn dismiss(marriage: Marriage) {
  scrolling.keep_in_place(marriage)
  change(plan => plan.dismiss(marriage))
  @picked = marriage
  Window.focus("seat-{marriage}")
}

pub fn choose_successor(marriage: Marriage, birth: Birth) {
  scrolling.keep_in_place(marriage + 1)
  change(plan => plan.choose_successor(marriage, birth))
}

pub fn choose_forebear(marriage: Marriage, forebear: Generation) {
  scrolling.keep_in_place(marriage)
  change(plan => plan.choose_forebear(marriage, forebear))
}

pub fn close_up(marriage: Marriage) {
  scrolling.keep_in_place(marriage)
  if game.arranged.lifted_too_high(marriage) is some(cousin) {
    refuse(cousin)
    return
  }

  before = copy game.arranged
  var after = copy before
  with_new_forebears = after.close_up(marriage)
  put_everything_down()
  adopt(after)
  topic.remark(remarks.closing_up(marriage, before, after, with_new_forebears))
}

pub fn make_room(marriage: Marriage) {
  scrolling.keep_in_place(marriage)
  before = copy game.arranged
  put_everything_down()
  change(plan => plan.make_room(marriage))
  @picked = marriage
  topic.remark(remarks.making_room(marriage, before, game.arranged))
}

pub fn take_hint() {
  put_everything_down()
  advice = advise(game.chronicle.puzzle, game.arranged) else {
    game.confirm_plan()
    topic.remark(remarks.no_hint_needed)
    return
  }

  explanation = remarks.hint(advice, game.arranged)
  game.take_hint(advice)
  topic.remark(explanation)
  scrolling.show_generation(advice.marriage)
}

pub fn undo() {
  if not game.can_undo { return }
  before = copy game.arranged
  put_everything_down()
  game.take_back()
  if before.first_difference(game.arranged) is some(marriage) {
    scrolling.show_generation(marriage)
  }
}

pub fn start_over() {
  put_everything_down()
  game.start_over()
  scrolling.show_generation(1)
}

task follow_other_tabs {
  run while game.is_changed_elsewhere

  put_everything_down()
  if not game.is_save_lost and not game.is_sheet_lost { topic.remark(remarks.changed_elsewhere) }

  game.catch_up()
}

pub fn put_everything_down() {
  press.halt()
  topic.clear()
  @picked = none
}

fn change(make_change: fn(edit Plan)) {
  var plan = copy game.arranged
  make_change(edit plan)
  adopt(plan)
}

fn adopt(plan: Plan) {
  if plan == game.arranged { return }
  press.halt()
  topic.clear()
  game.revise(plan)
}
