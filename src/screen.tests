import random
import ./change { Hint }
import ./lanes
import ./samples { page_of, steady }
import ./audience { Visitor }

test "no harmless change that gains enough is dropped, and each gain is exact" (seed: Int) {
  var rng = random.new(seed)
  (size, count, needed) = (rng.between(2, 5), rng.between(1, 80), rng.between(1, 30))
  (page, plan) = samples.any_kind_of_page(edit rng, size)
  visitors = samples.any_visitors(edit rng, count)
  today = lanes.usable_times(page, samples.any_plan(edit rng, size, 0.0), visitors)
  times = lanes.usable_times(page, plan, visitors)

  (loader, changes) =
    (Loader(page, visitors), change.of_one_file(plan) + change.of_groups(page, plan))
  screen = Screen(loader, plan, times, today)
  var prospects = screen.begin(changes)
  screen.finish(edit prospects, _ => needed)
  for id, each in changes {
    after = lanes.usable_times(page, each.applied_to(copy plan), visitors)
    gain = slowest.tenth_visits(times).sum(visit => Int(times[visit]) - after[visit])
    if prospects.first_where(prospect => prospect.id == id) is some(prospect) {
      expect prospect.gain == gain and gain >= needed
    } else if gain >= needed {
      expect not (slowest.is_spared(today, after) and slowest.keeps_ranks(times, after))
    }
  }
}

test "a gain is added up over several batches, in only some of which the file matters" {
  // The advertisement only gets in the photo's way if its script runs quickly.
  (page, plan) = page_of([
    "index,document,100,0,,yes,,",
    "photo,image,9000,0,index,yes,,",
    "ads,script,100,10,index,no,,",
    "ad,image,9000,0,ads,no,,",
  ])
  slow = List.filled_by(140, rank => Visitor {
    ..steady,
    kbps: 500 + rank,
    slowdown: if rank % 3 == 0 { 90 } else { 1 },
  })

  visitors = slow + List.filled(9 * slow.size, steady)
  times = lanes.usable_times(page, plan, slow) + List.filled(9 * slow.size, 1)

  lower = Change { files: [3], hint: Hint { priority: :low } }
  gain = times[..slow.size].sum() - lanes.usable_times(page, lower.applied_to(plan), slow).sum()
  loader = Loader(page, visitors)
  screen = Screen(loader, plan, times, times)
  expect screen.prospect(0, lower).untried.sum(mask => mask.count_ones()) == 93

  extra = each(0, 1)
  var prospects = screen.begin([lower])
  screen.finish(edit prospects, _ => gain + extra)
  expect prospects.map(prospect => prospect.gain) == List.filled(1 - extra, gain)
}

test "a change that only just gains enough is kept, even if no change could gain more" {
  // Without the advertisement, the link carries nothing but the document.
  (page, plan) = page_of(["index,document,2000,0,,yes,,", "ad,image,9000,0,index,no,,yes"])
  (visitors, times) = (List.filled(400, steady), List.filled(400, LoadTime(40)))
  loader = Loader(page, visitors)
  screen = Screen(loader, plan, times, times)
  var prospects = screen.begin([Change { files: [1], hint: Hint { is_early: false } }])
  screen.finish(edit prospects, _ => 40 * 10)
  expect prospects.map(prospect => prospect.gain) == [40 * 10]
}

test "a change is dropped at once if it delays a slow visit, against today or the last step" {
  (page, plan) = page_of(["index,document,2000,0,,yes,,", "ad,image,9000,0,index,no,,"])
  visitors = [steady]
  loader = Loader(page, visitors)

  // With the change, the visit takes 40 ticks.
  (last, today) = (LoadTime(each(39, 40)), LoadTime(each(39, 40)))
  screen = Screen(loader, plan, [last], [today])
  kept = screen.begin([Change { files: [1], hint: Hint { is_early: true } }]).size
  expect kept == Int(last == 40 and today == 40)
}
