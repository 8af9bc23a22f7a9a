// Chooses the order of the visits, by a beam search that adds one visit at a time.
//
// Trying every order would take too long, so each pass keeps a limited number of drafts. Passes get
// wider until nothing that was set aside could beat the best plan, or the effort is spent. If a
// better plan still hasn't been ruled out, polish.stet then improves this one a visit at a time.

import ./board { Board, SeriesId, Slot }
import ./draft { Draft }
import ./outlook { Outlook }
import ./polish

// An amount of work. It's counted and not timed, so the same input always gives the same plan.
pub const default_effort = 500_000_000

// The first pass is this wide if the effort allows, since a narrower one finishes the course later.
const first_width = 32
const effort_for_each_draft = 1_000_000
const widening = 4

// Making a draft takes some work however few series there are. That's counted as this many more.
const overhead_in_series = 8

// No plan scores more than `ceiling`, so this one is known to be the best if it scores that.
pub data Found { slots: List<Slot>, score: Int, ceiling: Int }

// No plan places more sessions than this.
pub fn Found.most_sessions(self, board: Board) -> Int { @ceiling / board.session_worth }

data Candidate {
  draft: Draft,
  score: Int,
  // The sessions of each series that may still be added.
  left: List<Size>,
  // The first day for the next visit in each series, or 0 if it has none left.
  ready: List<Int>,
  // The most that it could score once it's finished.
  ceiling: Int,
  // It can't place all that's left before this day.
  finish: Int,
}

pub type Attempt = found(Draft) | impossible | cut_short

type Search {
  outlooks: List<Outlook>,
  // Whether the first plan will do.
  takes_any: Bool,
  // It's empty until a plan is found.
  best: Draft,
  best_score: Int = 0,
  work: Int = 0,
}

// Returns none if it finds no plan that keeps the fixed visits.
pub fn best_order(board: Board, effort: Int) -> Found? {
  var start = what_stands(board)
  if not start.is_a_plan(board) {
    :found(draft) = any_order(board, effort) else return none
    start = draft
  }

  var search = Search.new(board, start, takes_any: false)
  ceiling = search.widen(board, effort)
  var slots = search.best.slots()
  if search.best_score < ceiling { polish.improve(board, edit slots) }
  Found { score: board.score(slots), slots, ceiling }
}

// Looks for any plan at all, which takes far less work than finding the best or ruling one out.
pub fn any_order(board: Board, effort: Int) -> Attempt {
  bare = board.bare()
  var search = Search.new(bare, Draft.new(bare), takes_any: true)
  ceiling = search.widen(bare, effort)
  if search.best.is_a_plan(bare) { return :found(search.best) }

  // An empty draft wasn't a plan, so any plan has a visit, and would score more than 0.
  if ceiling == 0 { :impossible } else { :cut_short }
}

// The booked slots that still keep the rules. The search starts from them, so that however little
// effort there is, a sound plan is only ever changed for a better one.
fn what_stands(board: Board) -> Draft {
  var draft = Draft.new(board)
  for slot in board.booked_slots() {
    Slot { day, series_id } = slot
    longer = draft.followed_by(board, series_id, day) else continue
    needed = longer.count_of(series_id) + longer.owed(board, series_id)
    if needed <= board.series[series_id].left { draft = longer }
  }

  draft
}

fn Search.new(board: Board, take start: Draft, takes_any: Bool) -> Search {
  outlooks = List.filled_by(board.series.size, series_id => Outlook.new(board, series_id))
  best_score = board.score(start.slots())
  Search { outlooks, takes_any, best: start, best_score }
}

// Makes wider and wider passes, and returns the most that any plan could score. That's 0 once it's
// certain that there's no plan.
fn Search.widen(edit self, board: Board, effort: Int) -> Int {
  root = @assess(board, Draft.new(board), 0, board.series.map(series => series.left)) else return 0
  var ceiling = root.ceiling, width = (effort / effort_for_each_draft).clamp(1, first_width)
  while @best_score < ceiling {
    set_aside = @pass(board, root, width)
    ceiling = min(ceiling, max(set_aside, @best_score))
    if @work > effort / widening or (@takes_any and @best_score > 0) { break }
    width *= widening
  }

  ceiling
}

// Returns the most that the drafts which it didn't follow up could score.
fn Search.pass(edit self, board: Board, root: Candidate, width: Int) -> Int {
  to_beat = @best_score
  var layer: List<Candidate> = [root], set_aside = 0
  while not layer.is_empty() {
    var next = List<Candidate>()
    for parent in layer {
      for (series_id, pinned_to) in next_choices(board, parent) {
        child = @extend(board, parent, series_id, pinned_to) else continue
        if child.draft.is_a_plan(board) {
          @consider(child)

          // Stopping here leaves other drafts untried, so nothing has been ruled out.
          if @takes_any { return root.ceiling }
        }

        if child.ceiling > max(child.score, to_beat) { next.push(child) }
      }
    }

    is_chosen = choose(next, width)
    layer.clear()
    for at, candidate in take next {
      if is_chosen[at] {
        layer.push(candidate)
      } else {
        set_aside = max(set_aside, candidate.ceiling)
      }
    }
  }

  set_aside
}

// Each series may go on with one of its booked days, or with whichever day suits.
fn next_choices(board: Board, parent: Candidate) -> List<(SeriesId, Int?)> {
  var choices = List<(SeriesId, Int?)>()
  for series_id, left in parent.left {
    if left == 0 { continue }
    for day in board.series[series_id].booked {
      if day >= parent.ready[series_id] { choices.push((series_id, day)) }
    }

    choices.push((series_id, none))
  }

  choices
}

fn Search.extend(
  edit self,
  board: Board,
  parent: Candidate,
  series_id: SeriesId,
  pinned_to: Int?,
) -> Candidate? {
  // A rough measure of time, so that an effort lasts about as long whatever the package. The
  // draft's steps are copied, and assessing it looks at every pair of series.
  @work += parent.draft.steps.size + (board.series.size + overhead_in_series).pow(2)

  // A visit that's too early to lead up to a fixed one would be pulled later in the end. If that
  // were left until then, its draft would look better than it is, and crowd out those that work.
  var not_before = 0
  if not parent.draft.is_a_plan(board) {
    not_before =
      try @outlooks[series_id].first_in_time(parent.left[series_id], parent.ready[series_id])
  }

  draft = try parent.draft.followed_by(board, series_id, pinned_to, not_before)
  var left = parent.left
  left[series_id] -= 1
  @assess(board, draft, parent.score + board.session_worth + Int(pinned_to is not none), left)
}

// Among equal scores, an early finish wins, since it leaves room to make up a missed visit.
fn Search.consider(edit self, candidate: Candidate) {
  is_tie = candidate.score == @best_score
  if candidate.score > @best_score or (is_tie and lateness(candidate.draft) < lateness(@best)) {
    @best = candidate.draft
    @best_score = candidate.score
  }
}

fn lateness(draft: Draft) -> (Int, Int) {
  (draft.steps.last()?.day else 0, draft.steps.sum(step => step.day))
}

// Returns none if the draft can never become a plan.
fn Search.assess(
  self,
  board: Board,
  take draft: Draft,
  score: Int,
  take left: List<Size>,
) -> Candidate? {
  var ready = List.filled(left.size, 0), ceiling = score, finish = 0
  is_a_plan = draft.is_a_plan(board)
  for series_id in 0..left.size {
    var best = 0

    // Only its own maximum can end a series for good. One from another kind can be started afresh.
    if left[series_id] > 0
        and draft.earliest(board, series_id) is some(first)
        and draft.latest_after(board, series_id, series_id, first) is some(last) {
      ready[series_id] = first
      best = @outlooks[series_id].best(left[series_id], first, last)
      own_rule = board.series[series_id].after[series_id]
      finish = max(finish, first + (left[series_id] - 1) * own_rule.min)
    } else {
      left[series_id] = 0
    }

    if not is_a_plan and best < draft.owed(board, series_id) * board.session_worth { return none }
    ceiling += best
  }

  Candidate { draft, score, left, ready, ceiling, finish }
}

// Marks the candidates that go on. Those with the same sessions left are rivals, and each group of
// rivals gets a place before any gets a second. Otherwise the drafts that had put off their most
// awkward sessions would look best, and crowd out the rest.
fn choose(candidates: [Candidate], width: Int) -> List<Bool> {
  if candidates.size <= width { return List.filled(candidates.size, true) }

  var order = List.filled_by(candidates.size, at => at)
  order.sort_by(at => (-candidates[at].ceiling, candidates[at].finish, candidates[at].ready.sum()))

  var rivals = Map<List<Size>, List<Int>>(), turns = List.filled(candidates.size, candidates.size)
  for at in order {
    edit group = rivals.get_or_insert(candidates[at].left, [])
    if group.any(other => outdoes(candidates[other], candidates[at])) { continue }
    turns[at] = group.size
    group.push(at)
  }

  order.sort_by_int(at => turns[at])
  var is_chosen = List.filled(candidates.size, false)
  for at in order[..width] { is_chosen[at] = true }
  is_chosen
}

// This is only a guide, since the other's visits may have more room to be pushed later.
fn outdoes(one: Candidate, other: Candidate) -> Bool {
  one.ceiling >= other.ceiling and every at, day in one.ready { day <= other.ready[at] }
}
