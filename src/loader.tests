import random
import ./plain
import ./samples { steady }
import ./timeline { usable_at }

test "times match the plain version on any page, even where a lane gives up" (seed: Int) {
  var rng = random.new(seed)
  size = rng.between(1, 6)
  (page, plan) = samples.any_kind_of_page(edit rng, size)
  visitors = samples.any_visitors(edit rng, 3) + [Visitor { ..steady, kbps: 900_000_000 }]
  other_plan = samples.any_plan(edit rng, size, 0.5)
  [first, second] = [plan, other_plan].map(each => {
    visitors.map(visitor => usable_at(page, plain.load(page, each, visitor)))
  }) else panic("there are two plans")

  loader = Loader(page, visitors)
  visits = List.filled_by(70, at => VisitId(if at == 20 { 3 } else { at % 3 }))
  expect loader.times(plan, visits) == visits.map(visit => first[visit])
  mixed: List<VisitId> = [2, 0, 3, 1]
  expect loader.times_of([
    Run { plan, visits: mixed[..2] },
    Run { plan: other_plan, visits: mixed[2..] },
  ]) == [first[2], first[0], second[3], second[1]]
}
