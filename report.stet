// A proposal as text for the front desk.

pub module

import unicode
import ./breaches { Breach }
import ./calendar { weekday_of }
import ./course { Course, Exchange, Recording, Visit, count_of }
import ./shortfall { Reason, Shortfall }
import ./spacing { Proposal }

// The exchanges and recordings are those that were made just before this proposal.
pub fn text(proposal: Proposal, exchanges: [Exchange] = [], recordings: [Recording] = []) -> Text {
  sections = [schedule(proposal), totals(proposal.course), notices(proposal, exchanges, recordings)]
  sections.filter(section => not section.is_empty()).join("\n")
}

fn schedule(proposal: Proposal) -> Text {
  course = proposal.course
  visits = course.used.sorted_by(visit => visit.date) + course.planned
  var rows = List<List<Text>>()
  for at, visit in visits {
    rows.push([
      "{visit.date} {weekday_of(visit.date).name[..3]}",
      visit.kind,
      "{count_of(visits[..=at], visit.kind)} of {course.bought(visit.kind)}",
      if at < course.used.size { "used" } else { status(visit, proposal) },
    ])
  }

  unicode.format_table(rows, [])
}

fn status(visit: Visit, proposal: Proposal) -> Text {
  is_fixed = proposal.course.fixed.has(visit)
  for change in proposal.changes {
    match change {
      :added(added) => if added == visit and not is_fixed { return "new" }
      :moved(from, to) => if to == visit {
        return if is_fixed { "fixed, moved from {from}" } else { "moved from {from}" }
      }
      :dropped(_) => {}
    }
  }

  if is_fixed { "fixed" } else { "planned" }
}

fn totals(course: Course) -> Text {
  var rows: List<List<Text>> = [["", "bought", "used", "planned", "unplaced"]]
  for kind, _ in course.sessions {
    tally = course.tally(kind) catch _ { panic("a proposal's sessions add up") }
    rows.push([kind, "{tally.bought}", "{tally.used}", "{tally.planned}", "{tally.unplaced}"])
  }

  unicode.format_table(rows, [:left, :right, :right, :right, :right])
}

fn notices(proposal: Proposal, exchanges: [Exchange], recordings: [Recording]) -> Text {
  var lines = recordings.filter_map(recorded) + exchanges.map(exchanged)
  for change in proposal.changes {
    if change is :dropped(visit) { lines.push("Dropped: the {visit.kind} on {visit.date}.") }
  }

  for kind, unplaced in proposal.unplaced {
    sessions = last_sessions(unplaced.count, proposal.course.bought(kind))
    lines.push("Unplaced: {kind} {sessions}. {explain(unplaced.reason, proposal.course)}")
  }

  if proposal.gained_by_restart > 0 {
    lines.push(gain("A restart", proposal.gained_by_restart))
  } else if proposal.restart_gains_nothing
      and proposal.unplaced.any((_, unplaced) => unplaced.reason.names_a_restart()) {
    lines.push("A restart would make room for no more sessions.")
  }

  if proposal.gained_by_any_day > 0 {
    lines.push(gain("Coming on any weekday, without notice,", proposal.gained_by_any_day))
  }

  if proposal.gained_by_releasing > 0 {
    lines.push(gain("Releasing her fixed visits", proposal.gained_by_releasing))
  }

  for breach in proposal.past_maximum {
    lines.push("Past the maximum: {distance(breach)}, where the maximum is {breach.limit}.")
  }

  for breach in proposal.too_close {
    lines.push("Warning: {distance(breach)}, where the minimum is {breach.limit}.")
  }

  for visit in proposal.clashes {
    lines.push("Warning: recovery from the {visit.kind} on {visit.date} reaches a protected day.")
  }

  if not proposal.is_best {
    lines.push("This is the best plan that was found, but not every order of visits was tried.")
  }

  // A table of one column makes the kinds' names safe to print.
  unicode.format_table(lines.map(line => List.filled(1, line)), [])
}

fn recorded(recording: Recording) -> Text? {
  visit = recording.visit
  replaced = try recording.in_place_of
  "Recorded: the {visit.kind} on {visit.date}, in place of the one on {replaced.date}."
}

fn exchanged(exchange: Exchange) -> Text {
  if exchange.given_up is some(visit) {
    "Exchanged: the {exchange.from} on {visit.date} for 1 {exchange.to}."
  } else {
    "Exchanged: 1 {exchange.from} for 1 {exchange.to}."
  }
}

fn gain(change: Str, sessions: Size) -> Text {
  "{change} would make room for {sessions.with_noun("more session", "more sessions")}."
}

fn distance(breach: Breach) -> Text {
  Breach { earlier, later, .. } = breach
  days = if breach.days == 1 { "1 day" } else { "{breach.days} days" }
  "the {later.kind} on {later.date} is {days} after the {earlier.kind} on {earlier.date}"
}

fn last_sessions(count: Size, bought: Size) -> Text {
  if count == 1 { "{bought} of {bought}" } else { "{bought - count + 1} to {bought} of {bought}" }
}

fn explain(reason: Reason, course: Course) -> Text {
  match reason {
    :overdue(visit) => "The maximum gap after the {visit.kind} on {visit.date} can't be kept, and only a restart would lift it."
    :no_time => if course.big_day is none {
      "Its gaps and the free days leave no room before the package expires."
    } else {
      "Its gaps and the free days leave no room before the big day or expiry."
    }
    :crowded => "It could only take the place of another session."
    :held_back(visit) => "It's held back by the maximum gap after the {visit.kind} on {visit.date}, which a restart would lift."
    :not_found => "No place was found among the other treatments."
  }
}
