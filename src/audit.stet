// Repeats the lanes' work with the plain version, for --check.
import parallel
import ./lanes
import ./plain
import ./search { Study, Trial }
import ./timeline { usable_at }

const visits_per_job = 64

// Counts the visits in which any file's timing, or the trial's time, isn't the plain version's.
pub fn mismatches(study: Study, trial: Trial) -> Int {
  counts = parallel.filled_by(study.visitors.size.ceil_div(visits_per_job), job => {
    first = job * visits_per_job
    visitors = study.visitors[first..].first_items(visits_per_job)
    var count = 0
    for k, timeline in lanes.timelines(study.page, trial.plan, visitors) {
      expected = plain.load(study.page, trial.plan, visitors[k])
      if timeline != expected or trial.times[first + k] != usable_at(study.page, expected) {
        count += 1
      }
    }

    count
  })

  counts.sum()
}
