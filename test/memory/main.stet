// Checks that solving takes no more memory than it's known to need. A program's peak never comes
// down again, so ../memory.sh runs this once for each case, and passes the case's position. With no
// argument, it lists the positions. It doesn't start those runs itself, since a program that uses
// `exec` has higher peaks.
//
// The figures are for an optimized build on x86-64 Linux. If a change lowers one, write down the
// new figure that this prints.

import influence { Fraction, Network, solve }
import unix { Process }
import /test/checking { Wrong }
import /test/draft { partly_seen_process }
import /test/networks {
  insurance, jury, jury_on_offer, machine_with_readings, ratio, ring, shop, stock,
  voters_with_one_seen, voters_with_peeks, with_a_study,
}

type Case =
  | machine_with_readings
  | voters_with_one_seen
  | voters_with_peeks
  | insurance
  | jury
  | jury_on_offer
  | ring
  | shop
  | stock
  | process(seed: u64, days: Int)

// Each case, and the megabytes that it takes to declare its network and solve it once.
const cases: List<(Case, Int)> = [
  (:machine_with_readings, 370),
  (:voters_with_one_seen, 30),
  (:voters_with_peeks, 312),
  (:insurance, 52),
  (:jury, 111),
  (:jury_on_offer, 208),
  (:ring, 23),
  (:shop, 198),
  (:stock, 483),
  // Each process has just enough days to take 20 MB. A seed is left out if it doesn't get there in
  // 40 days, or goes straight past 250 MB.
  (:process(seed: 0, days: 9), 29),
  (:process(seed: 1, days: 8), 47),
  (:process(seed: 2, days: 34), 45),
  (:process(seed: 3, days: 17), 22),
  (:process(seed: 4, days: 15), 63),
  (:process(seed: 5, days: 16), 37),
  (:process(seed: 6, days: 6), 39),
  (:process(seed: 8, days: 8), 75),
  (:process(seed: 9, days: 9), 51),
  (:process(seed: 10, days: 5), 52),
  (:process(seed: 11, days: 18), 21),
  (:process(seed: 12, days: 12), 26),
  (:process(seed: 14, days: 14), 65),
  (:process(seed: 15, days: 5), 132),
  (:process(seed: 16, days: 4), 23),
  (:process(seed: 17, days: 10), 96),
  (:process(seed: 18, days: 9), 23),
  (:process(seed: 19, days: 4), 40),
  (:process(seed: 20, days: 10), 74),
  (:process(seed: 21, days: 17), 27),
  (:process(seed: 22, days: 5), 64),
  (:process(seed: 24, days: 11), 234),
  (:process(seed: 25, days: 5), 154),
  (:process(seed: 26, days: 20), 23),
  (:process(seed: 27, days: 12), 20),
  (:process(seed: 28, days: 15), 55),
  (:process(seed: 29, days: 5), 40),
  (:process(seed: 31, days: 15), 32),
  (:process(seed: 32, days: 5), 41),
  (:process(seed: 33, days: 9), 27),
  (:process(seed: 34, days: 5), 22),
  (:process(seed: 35, days: 22), 63),
  (:process(seed: 36, days: 10), 172),
  (:process(seed: 37, days: 29), 32),
  (:process(seed: 38, days: 9), 51),
  (:process(seed: 39, days: 8), 50),
  (:process(seed: 40, days: 9), 62),
  (:process(seed: 41, days: 5), 63),
  (:process(seed: 42, days: 34), 60),
  (:process(seed: 43, days: 13), 49),
  (:process(seed: 44, days: 7), 212),
  (:process(seed: 45, days: 35), 51),
  (:process(seed: 46, days: 8), 67),
  (:process(seed: 47, days: 22), 94),
]

data TooMuchMemory { case: Case, megabytes: Int, allowed: Int }

fn main() {
  [position] = Env.args() else {
    for at in 0..cases.size { Console.print("{at}") }
    return
  }

  (case, needed) = cases[position.to_int() else panic("the argument is a case's position")]
  case.run()

  // A peak varies a little from run to run, and with the size of the program itself.
  allowed = needed + needed / 20 + 2
  megabytes = peak_megabytes()
  if megabytes > allowed { fail TooMuchMemory { case, megabytes, allowed } }
  Console.print("{case}: {megabytes} MB, of {allowed} allowed")
}

fn Case.run(self) {
  match self {
    :machine_with_readings =>
      @check(machine_with_readings(10), ratio(44_173_553_719, 500_000_000), last_rows: 6_765)
    :voters_with_one_seen =>
      @check(voters_with_one_seen(6, days: 10), ratio(10_392_011, 1_179_648), last_rows: 1_024)
    :voters_with_peeks => {
      payoff = ratio(23_890_663_140_259, 2_609_192_632_320)
      @check(voters_with_peeks(5, days: 10), payoff, last_rows: 58_455)
    }
    :insurance => _ = solve(insurance(9, days: 30, loss: 4, :late))
    :jury => _ = solve(jury(17))
    :jury_on_offer => _ = solve(jury_on_offer(11))
    :ring => _ = solve(ring(20, :late))
    :shop => _ = solve(with_a_study(shop(500), price: "10"))
    :stock => _ = solve(stock(365))
    :process(seed, days) => _ = solve(partly_seen_process(seed, days))
  }
}

fn Case.check(self, network: Network, payoff: Fraction, last_rows: Int) {
  solution = solve(network)
  if solution.expected_payoff != payoff or solution.policies.last()?.choices.size != last_rows {
    fail Wrong { network: "{self}" }
  }
}

fn peak_megabytes() -> Int {
  :ok(_, _, bytes) = Process.resource_usage() else panic("the system doesn't give a peak")
  bytes >> 20
}
