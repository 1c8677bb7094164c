import random
import ./lanes
import ./samples

test "a draft judges a plan as the times of all its visits would" (seed: Int) {
  var rng = random.new(seed)
  (size, count) = (rng.between(2, 7), rng.between(1, 20))
  (page, first_plan) = samples.any_kind_of_page(edit rng, size)

  // Each visitor has a double, so that times tie.
  distinct = samples.any_visitors(edit rng, count)
  visitors = distinct + distinct[rng.below(2)..]
  plans = [first_plan, samples.any_plan(edit rng, size, 0.5), samples.any_plan(edit rng, size, 1.0)]
  [today, before, after] =
    plans.map(plan => lanes.usable_times(page, plan, visitors)) else panic("there are three plans")

  (loader, last) = (Loader(page, visitors), Draft.of_all(plans[1], before))
  (total, keeps_ranks) = (slowest.total_time(after), slowest.keeps_ranks(before, after))
  draft = Draft.of(loader, plans[2], last.suspects(loader), so_far => {
    so_far.total_time() > total or (keeps_ranks and so_far.raises_a_rank(last))
  }) else panic("an unfinished draft looks no worse than the plan is")

  expect draft.total_time() == total
  expect draft.raises_a_rank(last) != keeps_ranks
  expect draft.delays_a_slow_visit(today) != slowest.is_spared(today, after)
  expect Draft.of(loader, plans[2], last.suspects(loader), so_far => so_far.total_time() >= total)
    is none
  expect draft.complete(loader) == after
  expect loader.all_times(plans[2]) == after
}
