// tanker-check VEHICLE FARM
//
// Reads the two files, searches for a path, and reports what was found.
import cli
import io
import system
import ./course { Course }
import ./farm
import ./places { Pinch }
import ./report
import ./search { Effort, Findings, Settings }
import ./sketch
import ./statements { Mistake }
import ./svg
import ./vehicle
import ./widening

// The search stops looking for more room once it has this many metres, unless the margin is larger.
const ample_clearance = 1.0

type Margin = F32 where 0.0 <= it <= 10.0, "must be from 0 to 10"

// Drives a milk tanker through a farm entrance, and shows where the track needs widening.
data Options {
  vehicle: cli.File,
  farm: cli.File,
  svg: cli.File?,         // also draw the path to scale in this file
  margin: Margin = 0.25,  // the metres to spare that a place needs
  effort: Effort = 1,     // make N searches, each closer and slower than the last
  plan: Bool,             // list the best path's steering
  cross_check: Bool,      // check every lane against the plain version, which is slow
}

Options is cli.Cli { vehicle as "VEHICLE", farm as "FARM" }

// Each case holds the message for the user.
type Failure = bad_input(Text) | write_failed(Text)

fn mistake_in(file: cli.File, mistake: Mistake) -> Failure {
  line = if mistake.line_number is some(number) { ":{number}" } else { "" }
  :bad_input("{file.text()}{line}: {mistake.message}")
}

fn read_text(file: cli.File) -> Text {
  io.read_text(file.path()) catch e { fail Failure.bad_input("{e}") }
}

fn read_course(options: Options) -> Course {
  (vehicle_text, farm_text) = (read_text(options.vehicle), read_text(options.farm))
  tanker = vehicle.parse(vehicle_text) catch e { fail mistake_in(options.vehicle, e) }
  Course.new(tanker, farm.parse(farm_text), ample_clearance) catch e {
    fail mistake_in(options.farm, e)
  }
}

fn check_is_no_input(picture: cli.File, options: Options) {
  for input in [options.vehicle, options.farm] {
    is_input = io.is_same_file(picture.path(), input.path()) catch e {
      fail Failure.bad_input("{e}")
    }

    if is_input {
      fail Failure.bad_input("--svg would overwrite {input.text()}")
    }
  }
}

// Returns whether a passing path was found.
fn run(options: Options) -> Bool {
  course = read_course(options)
  if options.svg is some(file) { check_is_no_input(file, options) }
  settings = Settings { attempts: options.effort, is_cross_checked: options.cross_check }
  Findings { best, tally, has_way_in } = search.for_margin(course, settings, options.margin)

  // Widening wouldn't help a path that doesn't get there.
  var findings = report.summary(course, best, has_way_in), pinches = List<Pinch>()
  if best.verdict is not :falls_short {
    pinches = widening.pinches(course, best, options.margin)
    findings += "\n" + report.where_to_widen(course, pinches, options.margin)
  }

  var sections: List<Text> = [
    sketch.draw(course, best, pinches),
    findings,
    report.most_struck(course.farm.names, tally),
  ]
  if options.plan { sections.push(report.steering_plan(best)) }

  {
    io.write_stdout(sections.join("\n"))
    if options.svg is some(file) {
      io.save(file.path(), svg.draw(course, best, pinches, findings))
    }
  } catch e {
    fail Failure.write_failed("the output is incomplete: {e}")
  }

  best.verdict is :passes
}

// Prints the message on standard error, with any control characters escaped, and returns the code.
fn report_error(exit_code: u8, message: Str) -> u8 {
  io.report(exit_code, "tanker-check: {system.unquoted_line(message)}")
}

fn main() -> u8 {
  options = cli.read<Options>("tanker-check") catch e { return cli.report(e) }
  has_passed = run(options) catch failure {
    return match failure {
      :bad_input(message) => report_error(2, message)
      :write_failed(message) => report_error(3, message)
    }
  }

  if has_passed { 0 } else { 1 }
}
