// Repeats the lanes' work with the plain version, for --check.
import parallel
import ./lanes
import ./model
import ./plain
import ./search { Study, Trial }
import ./timeline { usable_at }

const visits_per_job = 64

// Counts the visits in which any file's timing, or the trial's time, isn't the plain version's.
pub fn mismatches(study: Study, trial: Trial) -> Int {
  claim result >= 0
  claim if result == 0 {
    every visit in 0..study.visitors.size { has_plain_time(study, trial, visit) }
  }

  jobs = study.visitors.size.ceil_div(visits_per_job)
  counts = parallel.filled_by(jobs, job => mismatches_from(study, trial, job * visits_per_job))
  prove every visit in 0..study.visitors.size {
    if counts[visit / visits_per_job] == 0 { has_plain_time(study, trial, visit) }
  }

  counts.sum()
}

spec fn has_plain_time(study: Study, trial: Trial, visit: Int) -> Bool {
  require 0 <= visit < study.visitors.size

  if plain.load(study.page, trial.plan, study.visitors[visit]) returns expected {
    trial.times.get(visit) is some(time) and model.is_usable_at(study.page, expected, time)
  }
}

// Does one job's share of the visits.
fn mismatches_from(study: Study, trial: Trial, first: Size) -> Size {
  spec end = min(first + visits_per_job, study.visitors.size)
  claim if result == 0 {
    every visit in first..end { has_plain_time(study, trial, visit) }
  }

  visitors = study.visitors[first..].first_items(visits_per_job)
  timelines = lanes.timelines(study.page, trial.plan, visitors)
  var count = 0
  for k, visitor in visitors {
    expected = plain.load(study.page, trial.plan, visitor)
    if timelines[k] != expected or trial.times[first + k] != usable_at(study.page, expected) {
      count += 1
    }
  }

  count
}
