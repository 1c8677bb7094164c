import random
import ./laws
import ./page { Priority }
import ./plain
import ./samples { steady }

test "times match the plain version on any page, even where a lane gives up" (seed: Int) {
  var rng = random.new(seed)
  size = rng.between(1, 6)
  (page, plan) = samples.any_kind_of_page(edit rng, size)
  visitors = samples.any_visitors(edit rng, 3) + [Visitor { ..steady, kbps: 900_000_000 }]
  other_plan = samples.any_plan(edit rng, size, 0.5)
  [first, second] = [plan, other_plan].map(each => plain.usable_times(page, each, visitors))
    else panic("there are two plans")

  loader = Loader(page, visitors)
  visits = List.filled_by(70, at => VisitId(if at == 20 { 3 } else { at % 3 }))
  expect loader.times(plan, visits) == visits.map(visit => first[visit])
  mixed: List<VisitId> = [2, 0, 3, 1]
  expect loader.times_of([
    Run { plan, visits: mixed[..2] },
    Run { plan: other_plan, visits: mixed[2..] },
  ]) == [first[2], first[0], second[3], second[1]]
}

test "times match for numbers of any magnitude" (seed: Int) {
  var rng = random.new(seed)
  size = rng.between(1, 30)
  (small_page, plan) = samples.any_ordinary_page(edit rng, size)
  page = samples.scaled_up(edit rng, small_page)
  visitors = samples.visitors_of_any_magnitude(edit rng, page, 20)
  expect Loader(page, visitors).all_times(plan) == laws.confirmed_times(page, plan, visitors)
}

test "priorities don't matter to a visit that isn't exposed to their files" (seed: Int) {
  var rng = random.new(seed)
  size = rng.between(2, 30)
  (small_page, plan) = samples.any_ordinary_page(edit rng, size)
  page = if rng.chance(0.5) { samples.scaled_up(edit rng, small_page) } else { small_page }
  visitors =
    samples.any_visitors(edit rng, 10) + samples.visitors_of_any_magnitude(edit rng, page, 10)
  exposure = Loader(page, visitors).exposure(plan, List.filled_by(20, visit => VisitId(visit)))

  visit = rng.below(20)
  var changed = copy plan
  for id, mask in exposure {
    if (mask >> visit) & 1 == 0 { changed[id].priority = Priority.all[rng.below(3)] }
  }

  expect lanes.usable_times(page, changed, [visitors[visit]])
    == lanes.usable_times(page, plan, [visitors[visit]])
}
