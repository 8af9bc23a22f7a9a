// Chooses the order of the visits, by a beam search that adds one visit at a time.
//
// Trying every order would take too long, so each pass keeps a limited number of drafts. Passes get
// wider until nothing that was set aside could beat the best plan, or the effort is spent.

import ./board { Board }
import ./draft { Draft }
import ./outlook { Outlook }

// An amount of work. It's counted and not timed, so the same input always gives the same plan.
pub const default_effort = 500_000_000

// The first pass is this wide if the effort allows, since a narrower one finishes the course later.
const first_width = 32
const effort_for_each_draft = 1_000_000
const widening = 4

// No plan scores more than `ceiling`, so the draft is known to be the best if it scores that.
pub data Found { draft: Draft, score: Int, ceiling: Int }

// No plan places more sessions than this.
pub fn Found.most_sessions(self, board: Board) -> Int { @ceiling / board.session_worth }

data Candidate {
  draft: Draft,
  score: Int,
  // The sessions of each series that may still be added.
  left: List<Size>,
  // The first day for the next visit in each series, or 0 if it has none left.
  ready: List<Int>,
  // The most that it could score once it's finished.
  ceiling: Int,
  // It can't place all that's left before this day.
  finish: Int,
}

type Search { outlooks: List<Outlook>, best: Draft, best_score: Int = 0, work: Int = 0 }

pub fn best_order(board: Board, effort: Int) -> Found {
  outlooks = List.filled_by(board.series.size, series => Outlook.new(board, series))
  var search = Search { outlooks, best: Draft.new(board) }
  search.keep_what_stands(board)
  root = search.assess(board, Draft.new(board), 0, board.series.map(series => series.left))
  var ceiling = root.ceiling, width = (effort / effort_for_each_draft).clamp(1, first_width)
  while search.best_score < ceiling {
    set_aside = search.pass(board, root, width)
    ceiling = min(ceiling, max(set_aside, search.best_score))
    if search.work > effort / widening { break }
    width *= widening
  }

  Found { draft: search.best, score: search.best_score, ceiling }
}

// Starts from the old visits that still keep the rules, so that however little effort there is, a
// sound plan is only ever changed for a better one.
fn Search.keep_what_stands(edit self, board: Board) {
  var old_visits = List<(Int, Size)>()
  for index, series in board.series { old_visits.extend(series.booked.map(day => (day, index))) }
  for (day, series) in old_visits.sorted() {
    @best = @best.followed_by(board, series, day) else continue
    @best_score += board.session_worth + 1
  }
}

// Returns the highest ceiling among the drafts that it had no room for.
fn Search.pass(edit self, board: Board, root: Candidate, width: Int) -> Int {
  to_beat = @best_score
  var layer: List<Candidate> = [root], set_aside = 0
  while not layer.is_empty() {
    var next = List<Candidate>()
    for parent in layer {
      for (series, pinned_to) in next_visits(board, parent) {
        child = @extend(board, parent, series, pinned_to) else continue
        @consider(child)
        if child.ceiling > max(child.score, to_beat) { next.push(child) }
      }
    }

    is_chosen = choose(next, width)
    layer.clear()
    for at, candidate in take next {
      if is_chosen[at] {
        layer.push(candidate)
      } else {
        set_aside = max(set_aside, candidate.ceiling)
      }
    }
  }

  set_aside
}

// Each series may go on with one of the old plan's days, or with whichever day suits.
fn next_visits(board: Board, parent: Candidate) -> List<(Size, Int?)> {
  var visits = List<(Size, Int?)>()
  for series, left in parent.left {
    if left == 0 { continue }
    for day in board.series[series].booked {
      if day >= parent.ready[series] { visits.push((series, day)) }
    }

    visits.push((series, none))
  }

  visits
}

fn Search.extend(
  edit self,
  board: Board,
  parent: Candidate,
  series: Size,
  pinned_to: Int?,
) -> Candidate? {
  @work += parent.draft.steps.size + (board.series.size + 8).pow(2)
  draft = try parent.draft.followed_by(board, series, pinned_to)
  var left = parent.left
  left[series] -= 1
  @assess(board, draft, parent.score + board.session_worth + Int(pinned_to is not none), left)
}

// Among equal scores, an early finish wins, since it leaves room to make up a missed visit.
fn Search.consider(edit self, candidate: Candidate) {
  is_tie = candidate.score == @best_score
  if candidate.score > @best_score or (is_tie and lateness(candidate.draft) < lateness(@best)) {
    @best = candidate.draft
    @best_score = candidate.score
  }
}

fn lateness(draft: Draft) -> (Int, Int) {
  (draft.steps.last()?.day else 0, draft.steps.sum(step => step.day))
}

fn Search.assess(
  self,
  board: Board,
  take draft: Draft,
  score: Int,
  take left: List<Size>,
) -> Candidate {
  var ready = List.filled(left.size, 0), ceiling = score, finish = 0
  for series in 0..left.size {
    if left[series] == 0 { continue }

    // Only its own maximum can end a series for good. One from another kind can be started afresh.
    if draft.earliest(board, series) is some(first)
        and draft.latest_after(board, series, series, first) is some(last) {
      ready[series] = first
      ceiling += @outlooks[series].best(left[series], first, last)
      finish = max(finish, first + (left[series] - 1) * board.series[series].after[series].min)
    } else {
      left[series] = 0
    }
  }

  Candidate { draft, score, left, ready, ceiling, finish }
}

// Marks the candidates that go on. Those with the same sessions left are rivals, and each group of
// rivals gets a place before any gets a second. Otherwise the drafts that had put off their most
// awkward sessions would look best, and crowd out the rest.
fn choose(candidates: [Candidate], width: Int) -> List<Bool> {
  if candidates.size <= width { return List.filled(candidates.size, true) }

  var order = List.filled_by(candidates.size, at => at)
  order.sort_by(at => (-candidates[at].ceiling, candidates[at].finish, candidates[at].ready.sum()))

  var rivals = Map<List<Size>, List<Int>>(), turns = List.filled(candidates.size, candidates.size)
  for at in order {
    edit group = rivals.get_or_insert(candidates[at].left, [])
    if group.any(other => outdoes(candidates[other], candidates[at])) { continue }
    turns[at] = group.size
    group.push(at)
  }

  order.sort_by_int(at => turns[at])
  var is_chosen = List.filled(candidates.size, false)
  for at in order[..width] { is_chosen[at] = true }
  is_chosen
}

// This is only a guide, since the other's visits may have more room to be pushed later.
fn outdoes(one: Candidate, other: Candidate) -> Bool {
  one.ceiling >= other.ceiling and every at, day in one.ready { day <= other.ready[at] }
}
