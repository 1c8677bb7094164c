// Finds the best next step quickly, by skipping the changes and visits that can't affect the
// choice.
//
// A bug here can cost a better step, but can't break the rule for one. The claims only say that a
// step's plan and times are those of its own change, and `Advice.checked_step` does the rest.
part of search

// How many changes are judged before the others.
const favorites = 8

// Finds the best next step by shortcuts. That it's allowed, or the best, isn't proved.
fn Advice.shortcut(self, loader: Loader) -> Step? {
  claim if result is some(step) { @is_true_to_its_change(loader, step) }

  current = Draft.of_all(@outcome().plan, @outcome().times)
  Proposal { change, draft } = try Search { loader, advice: self, current }.next()
  Step { change, trial: Trial { times: draft.complete(loader), plan: draft.plan } }
}

// What the search for one step starts from.
type Search {
  loader: read Loader,
  advice: read Advice,
  current: read Draft,  // Of the advice's outcome.
}

// A change that does no harm, and the plan that it leads to.
type Proposal { change: Change, draft: Draft }

// The proposal's draft is of its own change.
spec fn Search.is_honest(self, proposal: Proposal) -> Bool {
  proposal.change.turns(@current.plan, proposal.draft.plan) and proposal.draft.is_from(@loader)
}

// Swaps are only tried when no other step is left.
fn Search.next(self) -> Proposal? {
  claim if result is some(proposal) { @is_honest(proposal) }

  screen = Screen(@loader, @current.plan, @advice.outcome().times, @advice.today.times)
  @best(screen, @without_repeats(@advice.singles()), @advice.groups(@loader.page))
    else @best(screen, @without_repeats(@advice.swaps()), [])
}

// This is a shortcut too, so it isn't in candidates.stet. The full search still tries the repeats,
// which is how --check would notice if one of them should have won.
fn Search.without_repeats(self, take changes: List<Change>) -> List<Change> {
  change.drop_repeats(@loader.page, @current.plan, edit changes)
  changes
}

// Returns the harmless change that gains most, if any gains enough.
fn Search.best(
  self,
  screen: Screen,
  take changes: List<Change>,
  take groups: List<Change>,
) -> Proposal? {
  claim if result is some(proposal) { @is_honest(proposal) }

  var contest = Contest { first_group: changes.size }
  changes.append(groups)

  // The most promising go first, so that the rest have a high mark to beat.
  var prospects = screen.begin(changes)
  prospects.sort_by_int(prospect => -prospect.gain * contest.factor(prospect.id))
  others = prospects.split_off(min(favorites, prospects.size))
  @judge(edit contest, screen, prospects)
  @judge(edit contest, screen, others)

  (merit, winner) = try contest.leader
  if merit.is_group { @without_needless_files(winner) } else { winner }
}

// Screens these prospects to the end, and tries the ones that could still take the lead.
fn Search.judge(self, edit contest: Contest, screen: Screen, take prospects: List<Prospect>) {
  proved require if contest.leader is some((_, leader)) { @is_honest(leader) }
  claim if contest.leader is some((_, leader)) { @is_honest(leader) }

  screen.finish(edit prospects, id => @gain_needed(contest, id))
  prospects.sort_by(prospect => contest.merit(prospect, prospect.gain))

  suspects = @current.suspects(@loader)
  for prospect in reverse prospects {
    if not contest.would_lead(contest.merit(prospect, prospect.gain)) { break }
    most_total = @current.total_time() - @gain_needed(contest, prospect.id)
    proposal = @propose(prospect.change, suspects, most_total) else continue
    merit = contest.merit(prospect, @gain(proposal))
    if contest.would_lead(merit) { contest.leader = (merit, proposal) }
  }
}

// What a change has to gain to be worth making, and to draw level with the leader.
fn Search.gain_needed(self, contest: Contest, id: Size) -> Int {
  score = if contest.leader is some((best, _)) { best.score } else { 0 }
  max(@advice.least_gain(), score.ceil_div(contest.factor(id)))
}

// Returns none if the change does harm, or leaves the slowest tenth's total over `most_total`.
fn Search.propose(self, change: Change, suspects: Suspects, most_total: Int) -> Proposal? {
  claim if result is some(proposal) { @is_honest(proposal) }

  draft = try Draft.of(@loader, change.applied_to(@current.plan), suspects, so_far => {
    so_far.total_time() > most_total or so_far.raises_a_rank(@current)
  })

  if draft.delays_a_slow_visit(@advice.today.times) { none } else { Proposal { change, draft } }
}

// What a proposal takes off the slowest tenth's total time, beyond the steps so far.
fn Search.gain(self, proposal: Proposal) -> Int {
  @current.total_time() - proposal.draft.total_time()
}

// Leaves out each file of a group that the change does as well without.
fn Search.without_needless_files(self, take proposal: Proposal) -> Proposal {
  proved require @is_honest(proposal)
  claim @is_honest(result)

  var suspects = proposal.draft.suspects(@loader)
  for left_out in copy proposal.change.files {
    files = proposal.change.files.filter(id => id != left_out)
    smaller = Change { files, hint: proposal.change.hint }
    proposal = @propose(smaller, suspects, proposal.draft.total_time()) else continue
    suspects = proposal.draft.suspects(@loader)
  }

  proposal
}

// The best change so far for one step. Changes are numbered, with those to groups last.
type Contest { first_group: Size, leader: (Merit, Proposal)? = none }

// The greatest wins. Of two that gain the same, that's the one that does more for those who are
// slow now.
type Merit { score: Int, is_group: Bool, ceiling: Int, seniority: Int }

Merit is Ordered

fn Contest.merit(self, prospect: Prospect, gain: Int) -> Merit {
  Merit {
    score: gain * @factor(prospect.id),
    is_group: prospect.id >= @first_group,
    ceiling: prospect.gain,
    seniority: -prospect.id,
  }
}

fn Contest.factor(self, id: Size) -> Int {
  if id < @first_group { group_premium } else { 1 }
}

fn Contest.would_lead(self, merit: Merit) -> Bool {
  if @leader is some((best, _)) { merit > best } else { true }
}
