// The changes to try for the next step, which the shortcuts and the full search both choose among.
part of search

// A change to one file is easier to understand and to ship, so a change to several has to gain this
// many times as much.
const group_premium = 4

fn Advice.singles(self) -> List<Change> {
  plan = @outcome().plan
  @limits.narrow(plan, change.of_one_file(plan))
}

fn Advice.groups(self, page: Page) -> List<Change> {
  plan = @outcome().plan
  @limits.narrow(plan, change.of_groups(page, plan))
}

fn Advice.swaps(self) -> List<Change> { @limits.swaps(@outcome().plan) }
