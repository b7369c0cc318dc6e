// Short ways for tests to make a plan and look at it.
import ./batch { Limit, Quota }
import ./most { Policy }
import ./planner { Swap }
import ./requests { Request }
import ./samples { school, wishes }

// Writes each swap as its students with the sections that they join.
pub fn planned(
  sections: [Str],
  rows: [Str],
  policy: Policy = :row_order,
  limit: Limit = Int.max_value(),
) -> List<Text> {
  batch.plan(school(sections), wishes(rows), policy, Quota(limit)).swaps.map(swap => {
    swap.moves().map(move => "{move.student}>{move.to}").join(" ")
  })
}

// The rows that the swaps grant, in the file's order.
pub fn rows_of(swaps: [Swap]) -> List<Request> {
  swaps.flat_map(swap => swap.requests).sorted_by(request => request.line)
}

pub fn headcount(rows: [Request]) -> Int { rows.group_by(request => request.student).size }
