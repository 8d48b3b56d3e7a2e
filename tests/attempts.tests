// Ways of trying a call that may be refused, for other tests to use.

import influence { Network, Problem, Solution, solve }

// What a user is told when a change is refused, once it's been seen to leave the network and its
// solution as they were.
pub fn refusal(before: Network, change: fn(edit Network) fails Problem) -> Text {
  var network = copy before
  change(edit network) catch e {
    expect network == before and solve(network) == solve(before)
    return "{e}"
  }

  "accepted"
}

// Raises the limit until a network fits, and returns its solution and that limit. `next` is given
// each limit that's too low.
pub fn first_fit(network: Network, from: Size, next: fn(Size) -> Size) -> (Solution, Size) {
  var max_cells = from
  loop {
    solution = solve(network, max_cells) catch :too_large(limit) {
      expect limit == max_cells
      max_cells = next(max_cells)
      continue
    }

    return (solution, max_cells)
  }
}
