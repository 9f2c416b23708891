// The command line. This is the only module that touches files.
import cli
import file_details
import io
import system { Disk }
import time
import ./classes { ClassCount }
import ./clocks { LocalDays }
import ./goals { Goal, Plan }
import ./grid { WeekStart }
import ./heat_map { HeatMap }
import ./input
import ./rows { BadInput }
import ./summary
import ./svg
import ./weekdays { WeekdaysOff }

// Draws timestamped amounts as a calendar heat map, in SVG.
data Options {
  events: cli.File?,  // CSV with the columns time and amount, or else standard input
  clocks: cli.File?,  // CSV of clock changes, with the columns from and offset
  day_start: time.Hour = 0,  // the hour at which your day begins
  goal: Goal?,  // the least total that counts toward a streak
  off: List<WeekdaysOff>,  // the weekdays that don't break a streak, such as sat,sun
  holidays: List<cli.File>,  // CSV of more days off, with the columns from and to
  since: time.Year?,  // leave out the years before this one
  classes: ClassCount = 5,  // how many colors to use
  week_start: WeekStart = :monday,  // the weekday in the top row
  title: Text = "A Year of Days",  // the picture's heading
  summary: Bool,  // print the streaks and each month's total, in place of the picture
  out: cli.File?,  // where to save the picture, in place of printing it
}

Options is cli.Cli {
  events as "EVENTS",
  day_start as "--day-start HOUR",
  goal as "--goal AMOUNT",
  off as "--off LIST",
  since as "--since YEAR",
  week_start as "--week-start",
  out as "-o --out"
}

// Where the picture goes. A summary is always printed, and takes the picture's place unless that's
// saved.
type Destination = nowhere | printed | saved(Path)

fn Options.destination(self) -> Destination {
  if @out is some(file) { :saved(file.path()) } else if @summary { :nowhere } else { :printed }
}

table Exit   | code: u8 {
  bad_input  | 1
  refused    | 2  // cli.report gives a wrong option this code too
  unreadable | 2
  unwritable | 3
}

type Failure { exit: Exit, message: Text }

fn bad_input(file: cli.File?, problem: BadInput) -> Failure {
  name = file?.text() else "standard input"
  line = if problem.line is some(number) { ", line {number}" } else { "" }
  Failure { exit: :bad_input, message: "{name}{line}: {problem.message}" }
}

fn refusal(message: Str) -> Failure { Failure { exit: :refused, message } }

fn unwritable(what: Str, reason: io.Error) -> Failure {
  Failure { exit: :unwritable, message: "couldn't write the {what}: {reason}" }
}

// The first guard on output: wherever the picture or the summary goes, that was found not to be one
// of the inputs.
claim never uses Stdout except [io.save_or_print, print_summary, cli.read, cli.report]
claim before io.save_or_print(out, _) { is_cleared(out else standard_output) }
claim before print_summary(_) { is_cleared(standard_output) }

spec fn is_cleared(out: Path) -> Bool {
  any read_map(options) returned _ { is_input(out, options) returned false }
}

const standard_output: Path = "/dev/stdout"

fn check_inputs_are_kept(options: Options) {
  prints_into_input = refusal("standard output is an input file")
  destination = options.destination()
  prints = destination is :printed or options.summary
  if prints and is_input(standard_output, options) { fail prints_into_input }

  if destination is :saved(out) and is_input(out, options) {
    // `-o /dev/stdout >> a.csv` is printing too. Its mistake is the redirection, and not --out.
    if is_stream(out) and io.is_same_file(out, standard_output) { fail prints_into_input }
    fail refusal("--out names an input file")
  }
}

// Whether this is a regular file that the run reads, perhaps as its standard input. A terminal can
// safely be both input and output.
fn is_input(out: Path, options: Options) -> Bool {
  // An output that can't be looked up, such as a loop of links, can't be written either. If that
  // failure were passed on, main would take it for an input that can't be read.
  existing = io.stat(out) catch e { fail unwritable("picture", e) }
  if existing?.kind != some(:file) { return false }

  events: Path = options.events?.path() else "/dev/stdin"
  io.is_same_file(out, events)
    or (options.clocks is some(clocks) and io.is_same_file(out, clocks.path()))
    or options.holidays.any(holidays => io.is_same_file(out, holidays.path()))
}

// A save doesn't follow a link such as /dev/stdout to its file. It adds to the stream instead.
fn is_stream(out: Path) -> Bool {
  is_link = file_details.metadata(out, follow: false)?.kind == some(:link)
  is_link and Disk.save_target(out) is :same
}

// The second guard: there's one way to write a file, and once the inputs have been read, that file
// was found to be new, empty or a picture.
claim never uses files except [files.read, io.save_or_print]

claim before io.save_or_print(out, _) {
  if out is some(path) {
    last would_replace_data(path) returned false
      and after read_map returned _ { would_replace_data(path) returned false }
  }
}

fn check_replaceable(out: Path) {
  is_data = would_replace_data(out) catch e { fail unwritable("picture", e) }
  if is_data { fail refusal("--out names a file that isn't a picture") }
}

// Whether saving here would replace a file that's neither empty nor a picture.
fn would_replace_data(out: Path) -> Bool {
  existing = io.stat(out) else return false
  if existing.kind != :file or existing.size == 0 or is_stream(out) { return false }

  opening = io.open(out).read_exact(0, 4) else return true
  opening != "<svg".bytes
}

fn read_map(options: Options, weekdays_off: WeekdaysOff) -> HeatMap {
  var days = LocalDays { start: options.day_start }
  if options.clocks is some(file) {
    days.clocks = input.read_clock_table(io.read(file.path())) catch BadInput(problem) {
      fail bad_input(file, problem)
    }
  }

  var plan = Plan { goal: options.goal, weekdays_off }
  for file in options.holidays {
    plan.holidays += input.read_holidays(io.read(file.path())) catch BadInput(problem) {
      fail bad_input(file, problem)
    }
  }

  events = io.reader_or_stdin(options.events?.path()).read_all()
  series = input.read_events(events, days) catch problem { fail bad_input(options.events, problem) }
  since = options.since else series.first_year
  if since > series.last_year {
    fail bad_input(options.events, BadInput { message: "there are no events in {since} or later" })
  }

  HeatMap(series, options.week_start, options.classes, plan, since)
}

// Saves it, or prints it if there's no path.
fn write_picture(picture: Str, out: Path?) {
  // The file may have been filled meanwhile, as by `export | tee a.csv | days -o a.csv`.
  if out is some(path) { check_replaceable(path) }
  io.save_or_print(out, add => add(picture)) catch e { fail unwritable("picture", e) }
}

fn print_summary(map: HeatMap) {
  io.with_stdout(add => add(summary.write(map))) catch e { fail unwritable("summary", e) }
}

fn run(options: Options) {
  claim before print_summary(_) { options.out is none or io.save_or_print returned _ }

  weekdays_off = weekdays.union(options.off)
    else fail refusal("the --off lists name all seven weekdays between them")

  destination = options.destination()
  check_inputs_are_kept(options)
  if destination is :saved(out) { check_replaceable(out) }

  map = read_map(options, weekdays_off)
  match destination {
    :nowhere => {}
    :printed => write_picture(svg.draw(map, options.title), none)
    :saved(out) => write_picture(svg.draw(map, options.title), out)
  }

  if options.summary { print_summary(map) }
}

fn main() -> u8 {
  options = cli.read<Options>("days") catch e { return cli.report(e) }
  run(options) catch e {
    return match e {
      Failure(failure) =>
        io.report(failure.exit.code, "days: {system.unquoted_line(failure.message)}")
      io.Error(reason) => io.report(Exit.unreadable.code, "days: {reason}")
    }
  }

  0
}
