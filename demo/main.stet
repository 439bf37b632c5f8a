// Two uses of the package: choosing cables with two ready-made rules, and choosing repair jobs with
// a custom one.

import matroid { Rule, Solution }

data Cable { from: Text, to: Text, supplier: Text, value: Int }

// The cables may not form a loop, and Acme can only deliver one.
fn plan_network() {
  cables = [
    Cable { from: "Bath", to: "Frome", supplier: "Acme", value: 9 },
    Cable { from: "Frome", to: "Wells", supplier: "Acme", value: 8 },
    Cable { from: "Bath", to: "Frome", supplier: "Zenith", value: 7 },
    Cable { from: "Bath", to: "Wells", supplier: "Zenith", value: 2 },
    Cable { from: "Wells", to: "Street", supplier: "Zenith", value: 4 },
  ]

  values = cables.map(cable => cable.value)
  no_loops = Rule.acyclic(cables.map(cable => (cable.from, cable.to)))
  in_stock =
    Rule.quotas(cables.map(cable => cable.supplier), name => if name == "Acme" { 1 } else { 3 })
  best = matroid.heaviest(values, no_loops, in_stock)

  Console.print("Cables worth {best.weight}:")
  for item in best.items {
    cable = cables[item]
    Console.print("  {cable.from} to {cable.to}, from {cable.supplier}")
  }

  Console.print("Certificate: {values} = {best.first_weights} + {best.second_weights}")
  matroid.check(values, no_loops, in_stock, best)
  Console.print("The checker confirms it.")

  // Taking the most valuable cable first leads to a plan that's allowed, but isn't the best.
  hasty = Solution { ..best, items: [0, 3, 4], weight: 15 }
  matroid.check(values, no_loops, in_stock, hasty) catch flaw {
    Console.print("It refuses a plan worth {hasty.weight}: {flaw}.")
  }
}

data Job { name: Text, customer: Text, due_day: Int, fee: Int }

// Each job takes one day, so they can all be on time if the soonest due are done first. This is a
// matroid. It wouldn't be if some jobs took longer than others.
fn can_be_on_time(items: [Int], jobs: [Job]) -> Bool {
  due_days = items.map(item => jobs[item].due_day).sorted()
  for days_before, due_day in due_days {
    if days_before >= due_day { return false }
  }

  true
}

// Every job has to be on time, and each customer gets at most one.
fn plan_repairs() {
  jobs = [
    Job { name: "roof", customer: "Ann", due_day: 1, fee: 90 },
    Job { name: "fence", customer: "Ann", due_day: 3, fee: 60 },
    Job { name: "boiler", customer: "Bo", due_day: 1, fee: 80 },
    Job { name: "gutter", customer: "Cy", due_day: 2, fee: 30 },
  ]

  on_time = Rule.custom(can_be_on_time(_, jobs))
  one_each = Rule.quotas(jobs.map(job => job.customer), _ => 1)
  best = matroid.heaviest(jobs.map(job => job.fee), on_time, one_each)
  Console.print("Repairs worth {best.weight}: {best.items.map(item => jobs[item].name).join(", ")}")
}

fn main() {
  plan_network()
  plan_repairs()
}
