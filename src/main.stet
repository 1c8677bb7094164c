// slowload PAGE
//
// Reads a page and a mix of connections, searches for better ways to fetch it, and prints a report.
import cli
import io
import system
import ./audience { Visitor }
import ./audit
import ./destination { Destination, NotSaved }
import ./lanes
import ./limits
import ./page { Page, Plan }
import ./page_csv
import ./report
import ./search { Advice, Study }
import ./units { PositiveAmount, max_amount }

type VisitorCount = Int where 1 <= it <= audience.max_visitors

// Loads a page over simulated connections, and finds the early fetches and priorities that help its
// slowest visitors.
data Options {
  page: cli.File,                 // a CSV file that lists the page's files
  connections: cli.File?,         // a CSV file to use in place of the built-in mix of connections
  visitors: VisitorCount = 5000,  // how many visitors to simulate
  seed: Int = 1,                  // draw different visitors
  // the least that a change has to take off the slowest tenth's average
  min_gain: PositiveAmount = 10,
  max_early: limits.FetchCount?,  // the most early fetches to go up to, counting today's
  // how much of the slowest tenth's average gain to give up, in all, for a shorter list to ship
  trim: search.Allowance?,
  save: cli.File?,  // also write the page with the changes to ship
  check: Bool,      // also repeat the search and its visits with no shortcuts, which is slow
}

Options is cli.Cli {
  page as "PAGE", min_gain as "--min-gain MS", trim as "--trim MS"
}

type Failure = mismatch(Text) | bad_input(Text) | lost_output(Text)

fn run(options: Options) {
  // With --check, a report is only made of advice that has passed it.
  claim before report.of(its_study, its_advice, is_checked) {
    if options.check or is_checked { check(its_study, its_advice) returned _ }
  }

  // Nothing is saved until there's a report, and then it's the plan that the report calls changed.
  claim before Destination.save(_, its_page, its_plan, _) {
    any report.of(its_study, its_advice, _) returned _ {
      its_page == its_study.page and its_plan == its_advice.to_ship().plan
    }
  }

  claim never uses files except [files.read, Destination.save]

  destination = options.destination()
  page_text = read_text(options.page)
  (page, plan) = parse_text(options.page, page_text, page_csv.parse)
  study = options.study(page, draw_visitors(options, page))
  advice = advise(study, plan)

  // This goes first, since the report would panic at some of the differences that it looks for.
  if options.check { check(study, advice) }
  output = report.of(study, advice, is_checked: options.check)

  // The page is saved even if the report is lost, and the report is printed even if the save fails.
  var not_saved: NotSaved? = none
  if destination is some(to) {
    to.save(study.page, advice.to_ship().plan, page_text) catch e { not_saved = e }
  }

  print(output, not_saved)
}

fn Options.destination(self) -> Destination? {
  name = try @save
  Destination(name, @page, @connections) catch e { fail Failure.bad_input("--save: {e.reason}") }
}

fn read_text(file: cli.File) -> Text {
  io.read_text(file.path()) catch e { fail Failure.bad_input("{e.unquoted()}") }
}

// Names the file that the text is from, if there's a mistake in it.
fn parse_text<T: Owned, E: Shown>(file: cli.File, text: Str, parse: fn(Str) -> T fails E) -> T {
  parse(text) catch e { fail Failure.bad_input("{file}: {e}") }
}

fn draw_visitors(options: Options, page: Page) -> List<Visitor> {
  connections = match options.connections {
    some(file) => parse_text(file, read_text(file), audience.parse_connections)
    none => audience.default_connections()
  }

  visitors = audience.draw(connections, options.visitors, options.seed)
  if not visitors.all(visitor => lanes.can_load(page, visitor)) {
    fail Failure.bad_input(
      "a visit could take over {max_amount.with_commas()} ms, which is too long to simulate"
    )
  }

  visitors
}

fn Options.study(self, take page: Page, take visitors: List<Visitor>) -> Study {
  Study { page, visitors, min_gain: @min_gain, max_early: @max_early, trim: @trim }
}

fn advise(study: Study, plan: Plan) -> Advice {
  advice = study.advise(plan)
  if advice.has_slipped {
    Log.line("slowload: warning: a bug in the search's shortcuts may have cost it a better step")
  }

  advice
}

fn check(study: Study, advice: Advice) {
  claim if succeeds {
    audit.mismatches(study, advice.today) == 0
      and (every step in advice.steps { audit.mismatches(study, step.trial) == 0 })
      and audit.mismatches(study, advice.to_ship()) == 0
      and study.shortcuts_lose_nothing(advice.today.plan)
  }

  count = audit.mismatches(study, advice.today)
    + advice.steps.sum(step => audit.mismatches(study, step.trial))
    + (advice.shorter.map(trial => audit.mismatches(study, trial)) else 0)
  if count > 0 {
    fail Failure.mismatch("the plain version disagrees on {count} of the visits")
  }

  if not study.shortcuts_lose_nothing(advice.today.plan) {
    fail Failure.mismatch("trying every change on every visitor leads to other steps")
  }
}

// Prints the report, and then fails if it was lost or the page wasn't saved.
fn print(output: Str, not_saved: NotSaved?) {
  var problems = List<Text>()
  if not_saved is some(e) { problems.push("the page wasn't saved: {e.reason}") }

  // At a closed pipe `with_stdout` ends the program quietly, which mustn't hide a failed save.
  {
    if not_saved is none { io.with_stdout(add => add(output)) } else { io.write_stdout(output) }
  } catch e {
    problems.push("the output is incomplete: {e.text()}")
  }

  if not problems.is_empty() { fail Failure.lost_output(problems.join(", and ")) }
}

fn report_error(exit_code: u8, message: Str) -> u8 {
  io.report(exit_code, "slowload: {system.unquoted_line(message)}")
}

fn main() -> u8 {
  options = cli.read<Options>("slowload") catch e { return cli.report(e) }
  run(options) catch failure {
    return match failure {
      :mismatch(message) => report_error(1, message)
      :bad_input(message) => report_error(2, message)
      :lost_output(message) => report_error(3, message)
    }
  }

  0
}
