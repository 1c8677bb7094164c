// A slow model of --trim, for shorter_list.tests. It takes its times from the plain version.
import ./page { Plan, early_count }
import ./plain
import ./search { Study }
import ./slowest
import ./units { LoadTime }

// `last` is the last step's plan.
pub fn to_ship(study: Study, today: Plan, last: Plan) -> Plan {
  plan = one_pass(study, today, last, _ => true)
  if may_ship(study, today, plan) { return plan }
  one_pass(study, today, last, other => may_ship(study, today, other))
}

fn one_pass(study: Study, today: Plan, last: Plan, is_allowed: fn(Plan) -> Bool) -> Plan {
  allowance = study.trim else return last
  most_total = slow_total(study, last) + allowance * study.visitors.size.ceil_div(10)
  var left_out = List<Size>(), plan = copy last
  for file in 0..last.size {
    if last[file] == today[file] { continue }
    without = List.filled_by(last.size, id => {
      if id == file or left_out.has(id) { today[id] } else { last[id] }
    })

    if slow_total(study, without) <= most_total and is_allowed(without) {
      left_out.push(file)
      plan = without
    }
  }

  plan
}

fn slow_total(study: Study, plan: Plan) -> Int {
  plain_times(study, plan)
    .sorted()
    .last_items(study.visitors.size.ceil_div(10))
    .sum(time => Int(time))
}

pub fn may_ship(study: Study, today: Plan, plan: Plan) -> Bool {
  (before, after) = (plain_times(study, today), plain_times(study, plan))
  (was, now) = (before.sorted(), after.sorted())
  first_slow = was.size - was.size.ceil_div(10)
  for visit, time in after {
    is_slow = time >= now[first_slow] or before[visit] >= was[first_slow]
    if is_slow and time > before[visit] { return false }
  }

  for percent in 90..=100 {
    if slowest.percentile(after, percent) > slowest.percentile(before, percent) { return false }
  }

  most = study.max_early else return true
  for id, fetch in plan {
    if fetch.is_early and not today[id].is_early and early_count(plan) > most { return false }
  }

  true
}

fn plain_times(study: Study, plan: Plan) -> List<LoadTime> {
  plain.usable_times(study.page, plan, study.visitors)
}
