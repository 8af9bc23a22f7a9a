// spacing STUDIO COURSE [--attended DATE[=KIND]]... [--missed DATE]... [--restart]
//   [--restart-kind KIND]... [--release DATE]... [--fix DATE=KIND]... [--exchange FROM=TO]...
//
// Records what has happened, plans the rest of the course, saves it and prints it.
import cli
import io
import json { Json }
import spacing { Proposal }
import system
import time { Date }
import zone
import spacing/course { Course, CourseError, Exchange, Recording, Visit }
import spacing/report
import spacing/studio { Studio }

// Plans a course of treatments or repairs its plan, and saves the plan in the course's file.
data Options {
  studio: cli.File,            // the studio's treatments, gaps and closing days, as JSON
  course: cli.File,            // the client's package, trips and important dates, as JSON
  attended: List<Attendance>,  // she came to the visit on this date, or had this kind that day
  missed: List<Date>,          // she missed the visit on this date, or can't come to it
  restart: Bool,               // stop counting maximum gaps from the visits that she's had
  restart_kind: List<Text>,    // the same, for just her visits of this kind
  release: List<Date>,         // let the visit that's fixed on this date be moved again
  fix: List<NamedVisit>,       // give a session of this kind this date, and plan the rest around it
  exchange: List<Trade>,       // trade one unused session for one of another kind
  today: Date?,                // plan from this date, in place of the clock's
  dry_run: Bool,               // print the plan without saving it
}

Options is cli.Cli {
  studio as "STUDIO",
  course as "COURSE",
  attended as "--attended DATE[=KIND]",
  missed as "--missed DATE",
  restart_kind as "--restart-kind KIND",
  release as "--release DATE",
  fix as "--fix DATE=KIND",
  exchange as "--exchange FROM=TO",
  today as "--today DATE"
}

// A visit as an option names it, by DATE=KIND.
data NamedVisit { visit: Visit }

NamedVisit is Shown, FromText {
  misfit = "must be a date and a kind, as in 2027-04-28=facial"

  fn text(self) -> Text { "{@visit.date}={@visit.kind}" }

  fn read(text: Str) -> NamedVisit? {
    (date, kind) = text.cut('=')
    NamedVisit { visit: Visit { date: try Date.read(date), kind: try kind } }
  }
}

// She came to whatever was planned on a date, or had a treatment that may not have been planned.
type Attendance = came_on(Date) | had(NamedVisit)

Attendance is Shown, FromText {
  misfit = "must be a date, or a date and a kind, as in 2027-01-04=laser"

  fn text(self) -> Text {
    match self {
      :came_on(date) => "{date}"
      :had(named) => "{named}"
    }
  }

  fn read(text: Str) -> Attendance? {
    if Date.read(text) is some(date) { return :came_on(date) }
    named = try NamedVisit.read(text)
    if named.visit.kind.is_empty() { none } else { :had(named) }
  }
}

data Trade { from: Text, to: Text }

Trade is Shown, FromText {
  misfit = "must be two kinds, as in laser=facial"

  fn text(self) -> Text { "{@from}={@to}" }

  fn read(text: Str) -> Trade? {
    (from, rest) = text.cut('=')
    to = try rest
    if from.is_empty() or to.is_empty() { none } else { Trade { from, to } }
  }
}

data Outcome { proposal: Proposal, exchanges: List<Exchange>, recordings: List<Recording> }

type BadFile { name: Text, problem: json.Error }

BadFile is Shown {
  fn text(self) -> Text { "{@name}: {@problem}" }
}

type NothingToAttend { date: Date }

NothingToAttend is Shown {
  fn text(self) -> Text {
    "{CourseError.no_visit(@date)}. If she had one, use --attended DATE=KIND"
  }
}

fn run(options: Options) -> Outcome {
  claim if options.dry_run { io.update never called }
  claim never uses files except [files.read, io.update]  // So a dry run has no other way to save.

  today = options.today else zone.local(system.time_zone()).to_local(Clock.now()).date
  studio = decode<Studio>(options.studio, io.read(options.studio.path()))
  path = options.course.path()
  if options.dry_run {
    return propose(options, studio, decode<Course>(options.course, io.read(path)), today)
  }

  var saved: Outcome? = none
  io.update(path, contents => {
    course = decode<Course>(options.course, contents else fail io.error(path, :missing))
    outcome = propose(options, studio, course, today)
    saved = outcome
    concat([json.pretty(json.encode(outcome.proposal.course)), "\n"])
  })

  saved else panic("an update that succeeds has made a proposal")
}

fn decode<T: Json + Owned>(file: cli.File, contents: [u8]) -> T {
  json.decode_strict<T>(contents) catch problem { fail BadFile { name: "{file}", problem } }
}

// Carries out the options, always in this order, and then plans.
fn propose(options: Options, studio: Studio, take course: Course, today: Date) -> Outcome {
  // A restart only lifts the gaps after visits that are on record, so attendance comes first.
  claim before Course.attend(_, _, _) {
    Course.restart never called and Course.restart_kind never called
  }

  claim before Course.record(_, _, _) {
    Course.restart never called and Course.restart_kind never called
  }

  // Missing or releasing a date never undoes a fixing that the same run asks for.
  claim before Course.miss(_, _) { Course.fix never called and Course.release never called }
  claim before Course.release(_, _) { Course.fix never called }

  // Which visit she gives up depends on which are used, missed and released.
  claim before Course.attend(_, _, _) { Course.exchange never called }
  claim before Course.record(_, _, _) { Course.exchange never called }
  claim before Course.miss(_, _) { Course.exchange never called }
  claim before Course.release(_, _) { Course.exchange never called }

  unplanned = attend_planned(edit course, options.attended, today)
  for date in options.missed { course.miss(date) }
  recordings = unplanned.map(visit => course.record(visit, today))
  if options.restart { course.restart(today) }
  for kind in options.restart_kind { course.restart_kind(kind, today) }
  for date in options.release { course.release(date) }
  for named in options.fix { course.fix(named.visit) }
  exchanges = options.exchange.map(trade => course.exchange(studio, trade.from, trade.to, today))
  Outcome { proposal: spacing.plan(studio, course, today), exchanges, recordings }
}

// Records the visits that were planned, and returns the others. Those have to wait for the run's
// misses, since they may use a missed visit's session.
fn attend_planned(edit course: Course, attended: [Attendance], today: Date) -> List<Visit> {
  var unplanned = List<Visit>()
  for attendance in attended {
    match attendance {
      :came_on(date) => course.attend(date, today) catch :no_visit(_) {
        fail NothingToAttend { date }
      }
      :had(named) if course.planned.has(named.visit) => _ = course.record(named.visit, today)
      :had(named) => unplanned.push(named.visit)
    }
  }

  unplanned
}

fn report_error(exit_code: u8, message: Str) -> u8 {
  io.report(exit_code, "spacing: {system.unquoted_line(message)}")
}

fn main() -> u8 {
  options = cli.read<Options>("spacing") catch e { return cli.report(e) }
  Outcome { proposal, exchanges, recordings } = run(options) catch e {
    return report_error(2, "{e}")
  }

  io.write_stdout(report.text(proposal, exchanges, recordings)) catch e {
    return report_error(3, "output was lost: {e}")
  }

  if proposal.unplaced.is_empty() { 0 } else { 1 }
}
