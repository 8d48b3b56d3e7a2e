// Checks that solving takes no more memory than it's known to need. A program's peak never comes
// down again, so ../memory.sh runs this once for each case, and passes the case's position. With no
// argument, it lists the positions. It doesn't start those runs itself, since a program that uses
// `exec` has higher peaks.
//
// The figures are for an optimized build on x86-64 Linux. If a change lowers one, write down the
// new figure that this prints.

import influence { Fraction, Network, solve }
import unix { Process }
import /test/checking { Wrong }
import /test/networks { machine_with_readings, ratio, voters_with_one_seen, voters_with_peeks }

type Case = machine_with_readings | voters_with_one_seen | voters_with_peeks

// Each case, and the megabytes that it takes to declare its network and solve it once.
const cases: List<(Case, Int)> = [
  (:machine_with_readings, 370),
  (:voters_with_one_seen, 30),
  (:voters_with_peeks, 312),
]

data TooMuchMemory { case: Case, megabytes: Int, allowed: Int }

fn main() {
  [position] = Env.args() else {
    for at in 0..cases.size { Console.print("{at}") }
    return
  }

  (case, needed) = cases[position.to_int() else panic("the argument is a case's position")]
  case.run()

  // A peak varies a little from run to run, and with the size of the program itself.
  allowed = needed + needed / 20 + 2
  megabytes = peak_megabytes()
  if megabytes > allowed { fail TooMuchMemory { case, megabytes, allowed } }
  Console.print("{case}: {megabytes} MB, of {allowed} allowed")
}

fn Case.run(self) {
  match self {
    :machine_with_readings =>
      @check(machine_with_readings(10), ratio(44_173_553_719, 500_000_000), last_rows: 6_765)
    :voters_with_one_seen =>
      @check(voters_with_one_seen(6, days: 10), ratio(10_392_011, 1_179_648), last_rows: 1_024)
    :voters_with_peeks => {
      payoff = ratio(23_890_663_140_259, 2_609_192_632_320)
      @check(voters_with_peeks(5, days: 10), payoff, last_rows: 58_455)
    }
  }
}

fn Case.check(self, network: Network, payoff: Fraction, last_rows: Int) {
  solution = solve(network)
  if solution.expected_payoff != payoff or solution.policies.last()?.choices.size != last_rows {
    fail Wrong { network: "{self}" }
  }
}

fn peak_megabytes() -> Int {
  :ok(_, _, bytes) = Process.resource_usage() else panic("the system doesn't give a peak")
  bytes >> 20
}
