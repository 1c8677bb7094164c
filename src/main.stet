// slowload PAGE
//
// Reads a page and a mix of connections, searches for better ways to fetch it, and prints a report.
import cli
import io
import system
import ./audience
import ./audit
import ./destination { Destination }
import ./lanes
import ./limits
import ./page_csv
import ./report
import ./search { Advice, Study }
import ./units { PositiveAmount, max_amount }

type VisitorCount = Int where 1 <= it <= audience.max_visitors

// Loads a page over simulated connections, and finds the early fetches and priorities that help its
// slowest visitors.
data Options {
  page: cli.File,                 // a CSV file that lists the page's files
  connections: cli.File?,         // a CSV file to use in place of the built-in mix of connections
  visitors: VisitorCount = 5000,  // how many visitors to simulate
  seed: Int = 1,                  // draw different visitors
  // the least that a change has to take off the slowest tenth's average
  min_gain: PositiveAmount = 10,
  max_early: limits.Count?,  // the most early fetches to go up to, counting today's
  // how much of the slowest tenth's average gain to give up, in all, for a shorter list to ship
  trim: limits.Count?,
  save: cli.File?,  // also write the page with the changes to ship
  check: Bool,      // also repeat the search and its visits with no shortcuts, which is slow
}

Options is cli.Cli {
  page as "PAGE", min_gain as "--min-gain MS", trim as "--trim MS"
}

type Failure = mismatch(Text) | bad_input(Text) | lost_output(Text)

// Also returns the file's text.
fn parse_file<T: Owned, E: Shown>(file: cli.File, parse: fn(Str) -> T fails E) -> (T, Text) {
  text = io.read_text(file.path()) catch e { fail Failure.bad_input("{e.unquoted()}") }
  parsed = parse(text) catch e { fail Failure.bad_input("{file}: {e}") }
  (parsed, text)
}

fn check(study: Study, advice: Advice) {
  claim if succeeds {
    audit.mismatches(study, advice.today) == 0
      and (every step in advice.steps { audit.mismatches(study, step.trial) == 0 })
      and audit.mismatches(study, advice.to_ship()) == 0
      and study.shortcuts_lose_nothing(advice.today.plan)
  }

  count = audit.mismatches(study, advice.today)
    + advice.steps.sum(step => audit.mismatches(study, step.trial))
    + (advice.shorter.map(trial => audit.mismatches(study, trial)) else 0)
  if count > 0 {
    fail Failure.mismatch("the plain version disagrees on {count} of the visits")
  }

  if not study.shortcuts_lose_nothing(advice.today.plan) {
    fail Failure.mismatch("trying every change on every visitor leads to other steps")
  }
}

fn run(options: Options) {
  // With --check, a report is only made of advice that has passed it.
  claim before report.of(its_study, its_advice) {
    if options.check { check(its_study, its_advice) returned _ }
  }

  // Nothing is saved until there's a report, and then it's the plan that the report calls changed.
  claim before Destination.save(_, its_page, its_plan, _) {
    any report.of(its_study, its_advice) returned _ {
      its_page == its_study.page and its_plan == its_advice.to_ship().plan
    }
  }

  claim never uses files except [files.read, Destination.save]

  destination = options.save.map(
    file => Destination(file, options.page, options.connections)
  ) catch e {
    fail Failure.bad_input("--save: {e.reason}")
  }

  ((page, plan), as_read) = parse_file(options.page, page_csv.parse)
  connections = match options.connections {
    some(file) => parse_file(file, audience.parse_connections).0
    none => audience.default_connections()
  }

  visitors = audience.draw(connections, options.visitors, options.seed)
  if not visitors.all(visitor => lanes.can_load(page, visitor)) {
    fail Failure.bad_input(
      "a visit could take over {max_amount.with_commas()} ms, which is too long to simulate"
    )
  }

  study = Study {
    page,
    visitors,
    min_gain: options.min_gain,
    max_early: options.max_early,
    trim: options.trim,
  }

  advice = study.advise(plan)
  if advice.has_slipped {
    Log.line("slowload: warning: a bug in the search's shortcuts may have cost it a better step")
  }

  // This goes first, since the report would panic at some of the differences that it looks for.
  if options.check { check(study, advice) }
  var output = report.of(study, advice)
  if options.check {
    output.add(
      "\nEvery visit matches the plain version tick for tick, today and after each step.\n"
    )
  }

  // The page is saved first, since a closed pipe ends the program.
  if destination is some(to) {
    to.save(study.page, advice.to_ship().plan, as_read) catch not_saved {
      problem = "the page wasn't saved: {not_saved.reason}"

      // Unlike `with_stdout`, this leaves us to report the problem even if the pipe is closed.
      io.write_stdout(output) catch e {
        fail Failure.lost_output("{problem}, and the output is incomplete: {e.text()}")
      }

      fail Failure.lost_output(problem)
    }
  }

  io.with_stdout(print => print(output)) catch e {
    fail Failure.lost_output("the output is incomplete: {e.text()}")
  }
}

fn report_error(exit_code: u8, message: Str) -> u8 {
  io.report(exit_code, "slowload: {system.unquoted_line(message)}")
}

fn main() -> u8 {
  options = cli.read<Options>("slowload") catch e { return cli.report(e) }
  run(options) catch failure {
    return match failure {
      :mismatch(message) => report_error(1, message)
      :bad_input(message) => report_error(2, message)
      :lost_output(message) => report_error(3, message)
    }
  }

  0
}
