// spacing STUDIO COURSE [--attended DATE[=KIND]]... [--missed DATE]... [--restart]
//   [--restart-kind KIND]... [--release DATE]... [--fix DATE=KIND]... [--exchange FROM=TO]...
//
// Records what has happened, plans the rest of the course, saves it and prints it.
import cli
import io
import json
import spacing { Proposal }
import system
import time { Date }
import zone
import spacing/course { Course, CourseError, Exchange, Recording, Visit }
import spacing/report
import spacing/studio { Studio }

// Plans a course of treatments or repairs its plan, and saves the plan in the course's file.
data Options {
  studio: cli.File,            // the studio's treatments, gaps and closing days, as JSON
  course: cli.File,            // the client's package, trips and important dates, as JSON
  attended: List<Attendance>,  // she came to the visit on this date, or had this kind that day
  missed: List<Date>,          // she missed the visit on this date, or can't come to it
  restart: Bool,               // stop counting maximum gaps from the visits that she's had
  restart_kind: List<Text>,    // the same, for just her visits of this kind
  release: List<Date>,         // let the visit that's fixed on this date be moved again
  fix: List<Fixing>,           // give a session of this kind this date, and plan the rest around it
  exchange: List<Trade>,       // trade one unused session for one of another kind
  today: Date?,                // plan from this date, in place of the clock's
  dry_run: Bool,               // print the plan without saving it
}

Options is cli.Cli {
  studio as "STUDIO",
  course as "COURSE",
  attended as "--attended DATE[=KIND]",
  missed as "--missed DATE",
  restart_kind as "--restart-kind KIND",
  release as "--release DATE",
  fix as "--fix DATE=KIND",
  exchange as "--exchange FROM=TO",
  today as "--today DATE"
}

data Attendance { date: Date, kind: Text? }

Attendance is Shown, FromText {
  misfit = "must be a date, or a date and a kind, as in 2027-01-04=laser"

  fn text(self) -> Text {
    if @kind is some(kind) { "{@date}={kind}" } else { "{@date}" }
  }

  fn read(text: Str) -> Attendance? {
    (date, kind) = text.cut('=')
    if kind == "" { none } else { Attendance { date: try Date.read(date), kind } }
  }
}

data Fixing { visit: Visit }

Fixing is Shown, FromText {
  misfit = "must be a date and a kind, as in 2027-04-28=facial"

  fn text(self) -> Text { "{@visit.date}={@visit.kind}" }

  fn read(text: Str) -> Fixing? {
    (date, kind) = text.cut('=')
    Fixing { visit: Visit { date: try Date.read(date), kind: try kind } }
  }
}

data Trade { from: Text, to: Text }

Trade is Shown, FromText {
  misfit = "must be two kinds, as in laser=facial"

  fn text(self) -> Text { "{@from}={@to}" }

  fn read(text: Str) -> Trade? {
    (from, rest) = text.cut('=')
    to = try rest
    if from.is_empty() or to.is_empty() { none } else { Trade { from, to } }
  }
}

data Outcome { proposal: Proposal, exchanges: List<Exchange>, recordings: List<Recording> }

type BadFile { name: Text, problem: json.Error }

BadFile is Shown {
  fn text(self) -> Text { "{@name}: {@problem}" }
}

type NothingToAttend { date: Date }

NothingToAttend is Shown {
  fn text(self) -> Text {
    "{CourseError.no_visit(@date)}. If she had one, use --attended DATE=KIND"
  }
}

fn run(options: Options) -> Outcome {
  claim if options.dry_run { io.update never called }
  claim never uses files except [files.read, io.update]  // So a dry run has no other way to save.

  today = options.today else zone.local(system.time_zone()).to_local(Clock.now()).date
  studio = json.decode_strict<Studio>(io.read(options.studio.path())) catch json.Error(problem) {
    fail BadFile { name: "{options.studio}", problem }
  }

  path = options.course.path()
  if options.dry_run { return propose(options, studio, io.read(path), today) }

  var saved: Outcome? = none
  io.update(path, contents => {
    outcome = propose(options, studio, contents else fail io.error(path, :missing), today)
    saved = outcome
    concat([json.pretty(json.encode(outcome.proposal.course)), "\n"])
  })

  saved else panic("an update that succeeds has made a proposal")
}

fn propose(options: Options, studio: Studio, course_json: [u8], today: Date) -> Outcome {
  // A restart only lifts the gaps after visits that are on record, so attendance comes first.
  claim before Course.attend(_, _, _) {
    Course.restart never called and Course.restart_kind never called
  }

  claim before Course.record(_, _, _) {
    Course.restart never called and Course.restart_kind never called
  }

  // Missing or releasing a date never undoes a fixing that the same run asks for.
  claim before Course.miss(_, _) { Course.fix never called and Course.release never called }
  claim before Course.release(_, _) { Course.fix never called }

  // Which visit she gives up depends on which are used, missed and released.
  claim before Course.attend(_, _, _) { Course.exchange never called }
  claim before Course.record(_, _, _) { Course.exchange never called }
  claim before Course.miss(_, _) { Course.exchange never called }
  claim before Course.release(_, _) { Course.exchange never called }

  var course = json.decode_strict<Course>(course_json) catch problem {
    fail BadFile { name: "{options.course}", problem }
  }

  var unplanned = List<Visit>(), recordings = List<Recording>()
  for attendance in options.attended {
    date = attendance.date
    if attendance.kind is some(kind) {
      visit = Visit { date, kind }
      if course.planned.has(visit) {
        _ = course.record(visit, today)
      } else {
        unplanned.push(visit)
      }
    } else {
      course.attend(date, today) catch :no_visit(_) { fail NothingToAttend { date } }
    }
  }

  for date in options.missed { course.miss(date) }
  for visit in unplanned { recordings.push(course.record(visit, today)) }
  if options.restart { course.restart(today) }
  for kind in options.restart_kind { course.restart_kind(kind, today) }
  for date in options.release { course.release(date) }
  for fixing in options.fix { course.fix(fixing.visit) }

  var exchanges = List<Exchange>()
  for trade in options.exchange {
    exchanges.push(course.exchange(studio, trade.from, trade.to, today))
  }

  Outcome { proposal: spacing.plan(studio, course, today), exchanges, recordings }
}

fn report_error(exit_code: u8, message: Str) -> u8 {
  io.report(exit_code, "spacing: {system.unquoted_line(message)}")
}

fn main() -> u8 {
  options = cli.read<Options>("spacing") catch e { return cli.report(e) }
  Outcome { proposal, exchanges, recordings } = run(options) catch e {
    return report_error(2, "{e}")
  }

  io.write_stdout(report.text(proposal, exchanges, recordings)) catch e {
    return report_error(3, "output was lost: {e}")
  }

  if proposal.unplaced.is_empty() { 0 } else { 1 }
}
