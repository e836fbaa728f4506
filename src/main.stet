// reefpack DESIGN SCHEDULE [--minutes] [--acclimate PERCENT --weeks COUNT [--floor PERCENT]]
//
// Packs a design into a schedule for the lamp's controller, and compares it with the older
// packer's. It can also write a dimmer schedule for each of a new coral's first weeks.
import cli
import file_details
import io
import system
import ./design
import ./image
import ./packer
import ./ramp
import ./report
import ./schedule
import ./search

// Whether this is the design in the file that the DESIGN argument names.
spec fn is_keepers_design(wanted: design.Design) -> Bool {
  any cli.read<Options>(_, _, _, _, _) returned options {
    any io.read_text(source, _) returned text {
      source == options.design.path() and any design.parse(parsed_text) returned parsed {
        parsed_text == text and parsed == wanted
      }
    }
  }
}

// All that's ever saved is an image that passed its playback against the keeper's design.
claim before io.save(_, bytes) {
  any packer.checked(wanted, _) returned playback {
    is_keepers_design(wanted) and playback.image == bytes
  }
}

// Whether this is the playback of the points that were chosen from the design alone, so that no
// option can change it.
spec fn is_full(wanted: design.Design, full: packer.Playback) -> Bool {
  any search.choose_points(searched) returned chosen {
    searched == wanted and any packer.checked(packed, points) returned playback {
      packed == wanted and points == chosen and identical(playback, full)
    }
  }
}

// Whether these are the weeks that the options ask for, made from the points that were chosen.
spec fn is_ramp(options: Options, wanted: design.Design, weeks: [ramp.Week]) -> Bool {
  any search.choose_points(_) returned chosen {
    any ramp.checked_weeks(packed, points, shares, floor) returned made {
      packed == wanted
        and points == chosen
        and shares == options.shares()
        and floor == (options.floor else 0.1)
        and identical(made[..], weeks)
    }
  }
}

// SCHEDULE gets the full schedule and each week's file gets that week's, in a way that survives a
// power cut. Every schedule has passed its playback by then, and they only get brighter.
claim before io.save(path, bytes, durable) {
  durable and any cli.read<Options>(_, _, _, _, _) returned options {
    any packer.checked(wanted, _) returned full {
      any ramp.checked_weeks(_, _, _, _) returned weeks {
        is_keepers_design(wanted)
          and is_full(wanted, full)
          and is_ramp(options, wanted, weeks)
          and ramp.only_brightens(weeks)
          and (every week in weeks {
            schedule.is_never_brighter(week.playback.played, full.played)
          })
          and ((path == options.schedule.path() and bytes == full.image)
            or any index, week in weeks {
              path == options.week_path(index + 1) and bytes == week.playback.image
            })
      }
    }
  }
}

// There's one save for SCHEDULE, and one for each week.
claim before io.save(_, _) {
  any cli.read<Options>(_, _, _, _, _) returned options {
    io.save.calls.size <= (options.weeks else 0)
  }
}

spec fn has_passed_checks(path: Path) -> Bool {
  any check_file(_, checked, _) returned _ { checked == path }
}

// If any file is refused, none is written.
claim before io.save(_, _) {
  check_files returned _ and any cli.read<Options>(_, _, _, _, _) returned options {
    has_passed_checks(options.schedule.path()) and every number in 1..=(options.weeks else 0) {
      has_passed_checks(options.week_path(number))
    }
  }
}

// Nothing is saved over the design.
claim before io.save(path, _) {
  any io.read_text(source, _) returned _ { io.is_same_file(source, path) returned false }
}

// An ordinary file is only replaced if, when it was read, it was empty or began with "RL".
claim before io.save(path, _) { may_replace(path) returned true }

// A ramp is only saved once no later week's file has been found to be a schedule.
claim before io.save(_, _) {
  any cli.read<Options>(_, _, _, _, _) returned options {
    if options.weeks is some(count) {
      every index in count..52 { is_schedule(options.week_path(index + 1)) returned false }
    }
  }
}

claim never uses files except [
  io.read_text,
  io.is_same_file,
  may_replace,
  is_schedule,
  is_same_place,
  io.save,
]

spec fn was_saved(path: Path, playback: packer.Playback) -> Bool {
  any io.save(saved_path, bytes) returned _ { saved_path == path and bytes == playback.image }
}

// Whether these are the two packers' playbacks of the keeper's design and the weeks', and all but
// the older one were saved.
spec fn are_compared(
  wanted: design.Design,
  older: packer.Playback,
  newer: packer.Playback,
  weeks: [ramp.Week],
) -> Bool {
  is_keepers_design(wanted)
    and any packer.older(packed) returned playback {
      packed == wanted and identical(playback, older)
    }
    and is_full(wanted, newer)
    and any cli.read<Options>(_, _, _, _, _) returned options {
      is_ramp(options, wanted, weeks)
        and was_saved(options.schedule.path(), newer)
        and every index, week in weeks { was_saved(options.week_path(index + 1), week.playback) }
    }
}

// All that's ever printed, apart from the help, is a report on those playbacks.
claim before io.write_stdout(printed) {
  any report.summary(wanted, _, older, newer, weeks) returned text {
    printed == text.bytes and are_compared(wanted, older, newer, weeks)
  }
    or any report.minutes(wanted, older, newer, weeks) returned text {
      printed == text.bytes and are_compared(wanted, older, newer, weeks)
    }
}

claim never uses Console except [io.write_stdout, cli.read, cli.report]

// Fits a day of light into the few time points that the lamp's controller can store.
data Options {
  design: cli.File,  // the colors' curves, the number of points and the limit
  schedule: cli.File,  // where to write the schedule for the controller
  minutes: Bool,  // print every minute of both playbacks as CSV, in place of the summary
  acclimate: ramp.FirstShare?,  // start new corals at this share of the light
  weeks: ramp.WeekCount?,  // raise it over this many weeks, in SCHEDULE.week1 and so on
  floor: ramp.Floor?,  // in those weeks, don't dim a lit level below this much of full power
}
  where floor is none or (acclimate is not none and weeks is not none),
    "--floor needs --acclimate and --weeks",
    (acclimate is none) == (weeks is none), "--acclimate and --weeks have to be given together"

Options is cli.Cli {
  design as "DESIGN",
  schedule as "SCHEDULE",
  acclimate as "--acclimate PERCENT",
  weeks as "--weeks COUNT",
  floor as "--floor PERCENT"
}

fn Options.shares(self) -> List<ramp.Share> {
  first = @acclimate else return []
  ramp.weekly_shares(first, @weeks else panic("the two options go together"))
}

// The first week is number 1. Its file may be a link, as SCHEDULE may.
fn Options.week_path(self, number: Int) -> Path {
  path: Path = "{@schedule.path()}.week{number}"
  path.any_links()
}

table Status   | exit_code: u8 {
  bad_design   | 1
  bad_usage    | 2
  write_failed | 3
  failed_check | 4
}

type Failure { status: Status, message: Text }

fn read_design(options: Options) -> design.Design {
  path = options.design.path()
  text = io.read_text(path) catch e { fail Failure { status: :bad_usage, message: "{e}" } }

  design.parse(text) catch mistake {
    place = if mistake.line is some(line) { "line {line}: " } else { "" }
    fail Failure { status: :bad_design, message: "{place}{mistake.problem.message}" }
  }
}

// What's at a path, going by its first two bytes.
type Contents = no_ordinary_file | empty | schedule | other

// `found` is the path's stat. Only an ordinary file is read, since a pipe or a device could wait
// forever.
fn contents_of(path: Path, found: system.Stat?) -> Contents {
  stat = found else return :no_ordinary_file
  if stat.kind is not :file { return :no_ordinary_file }

  var start: [u8; 2] = [0, 0]
  count = io.open(path).read_at(0, edit start)
  if count == 0 { :empty } else if start[..count] == image.signature { :schedule } else { :other }
}

// Only an ordinary file has anything to lose. Unlike `is_schedule`, this fails for a loop of links
// or a name that's too long.
fn may_replace(path: Path) -> Bool {
  claim never uses files except [io.stat, io.open, io.File.read_at]

  // An ordinary file only passes if, when it was read, it was empty or began with "RL".
  claim if succeeds and result {
    any io.stat(examined) returned found {
      examined == path
        and if found is some(stat) and stat.kind is :file {
          every contents: List<u8> {
            if io.holds(path.display(), contents) {
              contents.size == 0
                or (contents.size >= 2 and contents[0] == 'R' and contents[1] == 'L')
            }
          }
        }
    }
  }

  contents_of(path, io.stat(path)) is :no_ordinary_file | :empty | :schedule
}

// Whether this is an ordinary file, or a link to one, that begins as a schedule does.
fn is_schedule(path: Path) -> Bool {
  claim never uses files except [io.stat, io.open, io.File.read_at]
  claim io.stat(path) called and io.stat.calls.size <= 1
  claim every contents: List<u8> {
    every io.stat(_) returned found {
      if succeeds
          and found is some(stat)
          and stat.kind is :file
          and io.holds(path.display(), contents) {
        result == (contents.size >= 2 and contents[0] == 'R' and contents[1] == 'L')
      }
    }
  }

  // A loop of links, or a name that's too long, leads to no file.
  found = io.stat(path) catch io.Error { reason: :invalid, .. } { none }
  contents_of(path, found) is :schedule
}

// Whether saving to either would replace the other, even if there's no such file yet.
fn is_same_place(first: Path, second: Path) -> Bool {
  claim never uses files except [files.read]

  (one, other) = (file_details.resolve_link(first), file_details.resolve_link(second))
  io.is_within(one, other) and io.is_within(other, one)
}

// Everything that can refuse a run's files, in the order in which refusals are reported.
fn check_files(options: Options, week_count: Size) {
  check_each_file(options, week_count)
  check_files_differ(options, week_count)
  if options.weeks is some(count) { check_later_weeks(options, count) }
}

fn check_each_file(options: Options, week_count: Size) {
  check_file(
    options,
    options.schedule.path(),
    "the SCHEDULE file isn't a schedule, so it wasn't replaced",
  )
  for index in 0..week_count {
    invariant every done in 0..index {
      path = options.week_path(done + 1)
      has_passed_checks(path)
        and io.is_same_file(options.design.path(), path) returned false
        and may_replace(path) returned true
    }

    number = index + 1
    refusal = "the file for week {number} isn't a schedule, so nothing was written"
    check_file(options, options.week_path(number), refusal)
  }
}

fn check_file(options: Options, path: Path, refusal: Str) {
  if io.is_same_file(options.design.path(), path) {
    fail Failure { status: :bad_usage, message: "the schedule would overwrite the design" }
  }

  if not may_replace(path) { fail Failure { status: :bad_usage, message: refusal } }
}

// If a link made two of a run's files one, the brighter schedule would replace the dimmer one.
fn check_files_differ(options: Options, week_count: Size) {
  var others: List<Path> = [options.schedule.path()]
  for number in 1..=week_count {
    path = options.week_path(number)
    if others.any(other => is_same_place(path, other)) {
      message =
        "the file for week {number} is also another of this run's files, so nothing was written"
      fail Failure { status: :bad_usage, message }
    }

    others.push(path)
  }
}

// A keeper who loads each week's file in turn would go on to those of an earlier, longer ramp.
fn check_later_weeks(options: Options, week_count: ramp.WeekCount) {
  for index in week_count..ramp.max_weeks {
    invariant every done in week_count..index {
      is_schedule(options.week_path(done + 1)) returned false
    }

    number = index + 1
    if is_schedule(options.week_path(number)) {
      message = "the file for week {number} is left from an earlier run, so nothing was written"
      fail Failure { status: :bad_usage, message }
    }
  }
}

fn save_schedules(options: Options, full: [u8], weeks: [ramp.Week]) {
  {
    check_files(options, weeks.size)
    for index, week in weeks {
      invariant io.save.calls.size == index
      invariant every done in 0..index {
        was_saved(options.week_path(done + 1), weeks[done].playback)
      }

      io.save(options.week_path(index + 1), week.playback.image)
    }

    io.save(options.schedule.path(), full)
  } catch io.Error(e) {
    fail Failure { status: :write_failed, message: "{e}" }
  }
}

fn run(options: Options) {
  wanted = read_design(options)
  points = search.choose_points(wanted)
  (older, newer, weeks) = (
    packer.older(wanted),
    packer.checked(wanted, points),
    ramp.checked_weeks(wanted, points, options.shares(), options.floor else ramp.lowest_floor),
  ) catch e {
    message = "the schedule failed its playback, so it wasn't written: {e.reason}"
    fail Failure { status: :failed_check, message }
  }

  save_schedules(options, newer.image, weeks)
  prove is_full(wanted, newer) and is_ramp(options, wanted, weeks)
  prove every index, week in weeks { was_saved(options.week_path(index + 1), week.playback) }

  text = if options.minutes {
    report.minutes(wanted, older, newer, weeks)
  } else {
    report.summary(wanted, points, older, newer, weeks)
  }

  io.write_stdout(text) catch e {
    message = "the schedule was written, but the report is incomplete: {e}"
    fail Failure { status: :write_failed, message }
  }
}

fn main() -> u8 {
  // A run has one command line, one design and one search, so the rules above mean the same ones.
  claim cli.read.calls.size <= 1
    and io.read_text.calls.size <= 1
    and search.choose_points.calls.size <= 1

  // A run that was given a design only reports success if it saved and printed.
  claim if result == 0 {
    not cli.read returned _ or (io.save returned _ and io.write_stdout returned _)
  }

  options = cli.read<Options>("reefpack") catch e { return cli.report(e) }
  run(options) catch failure {
    return io.report(failure.status.exit_code, "reefpack: {system.unquoted_line(failure.message)}")
  }

  0
}
