import random
import ./audience { Visitor }
import ./change
import ./limits { FetchCount }
import ./page { Plan }
import ./plain
import ./reference_trim
import ./samples { page_of, steady }
import ./search { Allowance, Study, Trial }
import ./units { Amount, PositiveAmount }

// Each page gets several steps, and the allowance ranges from none of their gain to all of it.
fn study_to_trim(seed: Int) -> (Study, Plan) {
  var rng = random.new(seed)
  (study, today) = samples.any_study(
    edit rng,
    files: (4, 9),
    visitors: (1, 32),
    early_share: 0.4,
    may_restrict: true,
  )
  max_early = samples.any_max_early(edit rng, today)
  (Study { ..study, max_early, trim: samples.any_magnitude(edit rng, 64) - 1 }, today)
}

test "trimming leaves out the same files as the plain version, and keeps the steps" (seed: Int) {
  (study, today) = study_to_trim(seed)
  (advice, untrimmed) = (study.advise(today), Study { ..study, trim: none }.advise(today))
  expect advice.steps == untrimmed.steps and untrimmed.shorter is none

  plan = reference_trim.to_ship(study, today, advice.outcome().plan)
  expect advice.to_ship()
    == Trial { plan, times: plain.usable_times(study.page, plan, study.visitors) }
  expect (advice.shorter is none) == (plan == advice.outcome().plan)
}

test "by the plain version, a shorter list hurts no slow visitor and keeps the limits" (seed: Int) {
  (study, today) = study_to_trim(seed)
  advice = study.advise(today)
  plan = advice.to_ship().plan
  expect reference_trim.may_ship(study, today, plan)
  for id, fetch in plan {
    expect fetch == today[id] or fetch == advice.outcome().plan[id]
  }
}

test "a file is left out at a loss of just the allowance, whatever the least gain" {
  (page, plan) = page_of(["index,document,1000,5,,yes,,", "a,script,500,7,index,yes,,"])
  trim = each(0, 14, 15, Int.max_value())
  advice = Study { page, visitors: [steady], min_gain: each(1, 15), trim }.advise(plan)
  expect advice.to_ship() == if trim >= 15 { advice.today } else { advice.steps[0].trial }
}

fn phone(kbps: PositiveAmount, round_trip: Amount, slowdown: audience.Slowdown) -> Visitor {
  Visitor { kbps, round_trip, slowdown }
}

// Returns the files that remain on the list. Of the 20 visitors, the slowest tenth is two phones,
// and the 90th percentile is the third.
fn trimmed_list(
  rows: [Str],
  phones: [Visitor; 3],
  trim: Allowance,
  max_early: FetchCount? = none,
) -> Text {
  (page, today) = page_of(rows)
  visitors = List.filled(17, Visitor { kbps: 20_000, round_trip: 1, slowdown: 1 }) + phones[..]
  plan = Study { page, visitors, min_gain: 1, max_early, trim }.advise(today).to_ship().plan
  change.between(today, plan).map(change => page.files[change.files[0]].name).join(" ")
}

test "a file stays on the list if a slow visitor would otherwise be slower than today" {
  // Without c's change, the last phone takes 126 ms, and not today's 118. No percentile rises.
  rows = [
    "index,document,1000,10,,yes,high,",
    "a,script,2000,40,index,no,,yes",
    "b,script,6000,10,index,no,low,yes",
    "c,script,5000,10,index,yes,,",
  ]
  phones = [phone(4000, 10, 4), phone(4000, 20, 1), phone(800, 10, 1)]
  expect trimmed_list(rows, phones, trim: 50, max_early: 1) == "a b c"
}

test "a file stays on the list if the 90th percentile would otherwise be above today's" {
  // With just c's change, the first phone takes 79 ms, and not today's 78.
  rows = [
    "index,document,2000,20,,yes,high,",
    "a,image,2000,10,index,yes,high,",
    "b,image,4000,20,index,no,,yes",
    "c,image,7000,10,index,no,high,yes",
  ]
  phones = [phone(4000, 20, 1), phone(800, 100, 1), phone(400, 10, 2)]
  expect trimmed_list(rows, phones, trim: 100, max_early: 2) == "a c"
}

test "half of a swap isn't left out if that breaks --max-early, but both halves may be" {
  // Stopping a gains the slowest tenth nothing, and only makes room for b.
  rows = [
    "index,document,1000,20,,yes,high,", "a,image,5000,20,index,no,low,yes",
    "b,script,2000,10,index,yes,high,",
  ]
  phones = [phone(400, 20, 4), phone(800, 10, 4), phone(400, 10, 1)]
  expect trimmed_list(rows, phones, trim: each(0, 44), max_early: 1) == "a b"
  expect trimmed_list(rows, phones, trim: 45, max_early: 1) == ""
}
