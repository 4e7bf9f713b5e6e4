# detours
Draws random routes between two nodes, favoring cheap ones by as much as you choose, so that simulated travelers and game characters don't all take the one shortest path. It also gives each link's chance of use, and whole-number loads for a crowd, without ever listing the routes. It can plan for one trip, for every start that shares a goal, or for a whole table of trips.

Add it to a Stet program with `stet add PATH/TO/THIS/FOLDER local/detours`.

```stet
import local/detours { Link, Network, Plan }
import random

fn main() {
  // Nodes are numbered from 0, and links by their place in this list. Each link is one-way.
  town = Network.new(4, [
    Link { from: 0, to: 1, cost: 20 },
    Link { from: 1, to: 3, cost: 20 },
    Link { from: 0, to: 2, cost: 25 },
    Link { from: 2, to: 3, cost: 25 },
  ])

  // This fails with :unreachable if there's no way from node 0 to node 3.
  plan = Plan.new(town, start: 0, goal: 3, tolerance: 10.0)

  var rng = random.new(1)  // The same seed gives the same routes.
  route = plan.draw(edit rng)
  Console.print("{route.nodes} costs {route.cost}")    // [0, 1, 3] costs 40
  Console.print(route.probability.to_fixed(2))         // 0.73
  Console.print(plan.link_chances()[2].to_fixed(2))    // 0.27
  Console.print("{plan.loads(100, edit rng)}")         // [73, 73, 27, 27]
}
```

demo/main.stet draws walkers' routes across a park, and the grass that a crowd wears down. Build it with `stet build demo/main.stet -o tmp/demo`, and run tmp/demo.

| Call | What it gives |
|-|-|
| `Network.new(node_count, links)` | A network that any number of plans can share. It fails if a link names a missing node, or if its cost isn't from 1 to 4,294,967,295. Costs are whole numbers, so scale a length to centimeters, for example. Loops and parallel links are allowed. Number the nodes without gaps: unused numbers take memory too, and running out is your own risk (see Speed). |
| `Plan.new(network, start, goal, tolerance)` | A plan for one trip, with its `least_cost`. It fails if an endpoint is missing, the tolerance is negative or NaN, or the goal is unreachable. |
| `plan.draw(edit rng)` | A random route, with its `nodes`, `links`, `cost`, `probability` and `log_probability`. Use the last on large networks, where one route's probability can be too small for a float. |
| `plan.draw_distinct(count, edit rng)` | Up to `count` routes, all different (see Different routes for a squad). |
| `plan.route_along(links)` | The same for a route that you choose, or none if it isn't eligible. |
| `plan.link_chances()` | For each link, the chance that a route uses it. |
| `plan.expected_traffic(travelers)` | For each link, how many of a crowd use it on average. |
| `plan.loads(travelers, edit rng)` | For each link, a whole number of travelers. Each node's arrivals are shared among its links, and rounded up or down at random, so the loads average to the expected traffic (see Precision). However the links are listed, no load varies more from seed to seed than it would if each traveler drew a route alone. |

In these calls, a negative number of travelers is the caller's mistake, and panics. If the start is the goal, the only route is the empty one.

## Many starts, one goal
A `GoalPlan` searches the network once, and then serves any start. This goes on in the same town, and also imports `CrowdRow` and `GoalPlan`.

```stet
gate = GoalPlan.new(town, goal: 3, tolerance: 10.0)
Console.print("{gate.least_cost(0)}")                // 40
Console.print(gate.average_cost(0).to_fixed(1))      // 42.7
Console.print("{gate.draw(2, edit rng).nodes}")      // [2, 3]
if gate.route_along(0, [2, 3]) is some(detour) {
  Console.print(detour.probability.to_fixed(2))      // 0.27
}

crowd = [CrowdRow { start: 0, travelers: 100 }, CrowdRow { start: 2, travelers: 7 }]
Console.print(gate.expected_traffic(crowd)[3].to_fixed(1))  // 33.9
Console.print("{gate.loads(crowd, edit rng)}")              // [73, 73, 27, 34]
```

| Call | What it gives |
|-|-|
| `GoalPlan.new(network, goal, tolerance)` | A plan for every start. It fails if the goal is missing, or the tolerance is negative or NaN. |
| `plan.least_cost(start)` | The cost of a cheapest route. |
| `plan.average_cost(start)` | Each route's cost, weighted by its probability. |
| `plan.draw(start, edit rng)` | The route that a plan for that one trip would draw with the same seed. |
| `plan.draw_distinct(start, count, edit rng)` | The different routes that such a plan would draw with the same seed. |
| `plan.route_along(start, links)` | The route that you choose, or none if it isn't eligible. |
| `plan.expected_traffic(crowd)` | For each link, how many of the crowd use it on average. |
| `plan.loads(crowd, edit rng)` | For each link, a whole number of travelers. |

A call that takes a start fails with `:bad_start` if it's missing, and with `:unreachable` if it can't reach the goal. A crowd is a table whose rows all have the plan's goal, so it follows the rules below, and is refused in the same ways.

## A table of trips
A `TripTable` adds up trips between any starts and goals. This also imports `TripRow` and `TripTable`.

```stet
rows = [
  TripRow { start: 0, goal: 3, travelers: 100 },
  TripRow { start: 0, goal: 1, travelers: 20 },
  TripRow { start: 3, goal: 0, travelers: 0 },  // No road leads back, but nobody needs one.
]
study = TripTable.new(town, rows, tolerance: 10.0)
Console.print(study.expected_traffic[0].to_fixed(1))  // 93.1
Console.print("{study.loads(edit rng)}")              // [93, 73, 27, 27]
for number, least in study.least_costs {
  if least is some(cost) and study.average_costs[number] is some(average) {
    // Row 0 gives "40 at least, 42.7 on average". Row 2 has no costs.
    Console.print("{cost} at least, {average.to_fixed(1)} on average")
  }
}

_ = TripTable.new(town, [TripRow { start: 0, goal: 9, travelers: 1 }], 10.0) catch error {
  Console.print("{error}")  // row 0's goal isn't a node of the network
}
```

- A link's expected traffic is the sum of what each row would put on it alone, and its loads average to that. Travelers with the same goal who meet at a node are pooled before their shares are rounded.
- Rows are numbered from 0, and may repeat. One whose start is its goal loads nothing, and costs 0. One with no travelers that can't reach its goal is accepted, and its costs are none.
- For the same seed, the loads don't change if you reorder the rows, split one in two, or add one with no travelers.

A bad table never panics. It fails with a `TableError`, which is the first of these that applies, and your random generator is left as it was:

| Error | What's wrong |
|-|-|
| `:bad_tolerance` | The tolerance is negative or NaN. |
| `:bad_row(number, fault)` | This is the first row with a `:bad_start`, a `:bad_goal`, a `:negative_count` or a `:total_too_high`, checked in that order. All the rows together may have 2^63 - 1 travelers. |
| `:unreachable(numbers)` | These are all the rows whose travelers can't reach their goal, in order. |

## Different routes for a squad
Separate draws often repeat a route. `draw_distinct` gives each guard a route of their own, from either kind of plan.

```stet
for guard, way in plan.draw_distinct(2, edit rng) {
  // Guard 0 takes [0, 1, 3], and guard 1 takes [0, 2, 3].
  Console.print("Guard {guard} takes {way.nodes}")
}

// The town has only two routes from node 0, so four guards would have to share.
Console.print("{gate.draw_distinct(start: 0, count: 4, edit rng).size}")  // 2
```

- Two routes are different if their links are, so parallel links count. Different routes may share some links.
- The first route is the one that `draw` would give. Each later one is drawn from those that aren't in the list yet, in proportion to their probabilities. For the same seed, a higher count only adds to the end.
- Each route carries the probability that it has in a single draw, wherever it is in the list.
- **The list is shorter than the count if the routes run out.** It then has every eligible route, even those that are too rare for `draw` to give. At a tolerance of 0, it only has the cheapest ones.
- A count has no limit, and the whole list is held in memory. A large network has far more routes than fit there, so running out is your own risk.
- A count of 0 gives an empty list, and a negative one fails with a `CountError`, `:negative_count`. A goal's plan checks the start first. None of these touches your generator.

## Which routes, and how often
A route is *eligible* if each of its links leads closer to the goal, which means to a node whose least cost to the goal is strictly lower. So a link between two equally distant nodes is never taken, however high the tolerance. A route's probability is in proportion to e^(-cost / tolerance). This is Dial's method of traffic assignment.

- The tolerance is in the same units as the costs. A route that costs one tolerance more than another is about 2.7 times less likely.
- At 0, only the cheapest routes are drawn. At `F64.infinity()`, all eligible routes are equally likely.
- On a dense map, dear routes far outnumber cheap ones, so a little tolerance goes a long way. Start at about a fifth of one link's cost.
- On a grid of two-way links that all cost the same, every eligible route is a cheapest one, so the tolerance changes nothing. Vary the costs to get detours.

## Precision
Chances are floats, and each fork on a route adds a few roundings to their error. Single draws and loads then round a link's chance at its node down to a multiple of about 2^-62, so a rarer link is never taken, though its chance is still reported. In the largest crowd, of 2^63 - 1, a rare link can be two travelers short of its expected traffic.

A squad goes on to such links once the likelier routes are in its list. It compares routes by the exact difference of their costs, so no tolerance above 0 is too tiny for it. At the tiniest, the routes come cheapest first, and those of equal cost in a random order, though their `probability` is 0 and their `log_probability` may be minus infinity.

## What's proved
The rules below are proved for every input. How often each route is drawn, and the values of the probabilities and averages, are only tested (see the next section).

**Routes**
- A drawn route goes from the start to the goal along your links, is eligible, and visits no node twice. Its nodes and cost are those of its links. At a tolerance of 0, it's a cheapest route.
- The least costs that a plan or a table gives are the true ones, and so are those that decide which links lead closer.
- A plan leaves out no eligible route, and counts none twice. That doesn't mean that a single draw can give each (see Precision). `route_along` accepts exactly the eligible routes.
- At each node, a plan divides its random numbers among the links by their chances, to the precision above.
- Eligible routes of equal cost carry exactly the same probability. A cheaper route never has a lower `log_probability`, and none is above 0. That `probability` keeps the same order is only tested.
- From any start, a goal's plan has the same least cost and eligible routes as a plan for that one trip. That their probabilities, draws and squads are the same is only tested.

**Squads**
- Each route in the list follows the rules above, and no two have the same links.
- The list is never longer than the count. If it's shorter, it has every eligible route, or at a tolerance of 0, every cheapest one.
- Which routes are chosen, and in what order, is only tested.

**Traffic and loads**
- A link's chance is from 0 to 1, and its expected traffic is from 0 to the whole crowd, so neither is ever NaN. Both are 0 unless the link leads closer. The upper limits hold because a sum that rounding takes past them is cut back. Of a table's expected traffic, it's only proved that it's never negative or NaN.
- In a crowd's loads, everyone leaves their own start and reaches the goal, and nobody is lost or invented at any node. No load is negative or larger than the crowd, and only links that lead closer have one.
- A table's loads are the sum of such loads for each goal, made from exactly the rows that have that goal.

**Bad input**
- Every call above ends and never panics, even on bad input. The two exceptions are a negative number of travelers in a plan for one trip, and running out of memory.
- A goal is reported as unreachable only if no path at all leads to it, and nothing can be drawn for such a trip. A table's row has no costs exactly when no path leads to its goal.
- A network is refused exactly when it breaks the limits above, or its number of nodes or links isn't from 0 to 2^30. A link that's reported is the first bad one, and has the fault that's named.
- A table or a crowd is refused exactly when the rules above say so, with the error that they give.
- A squad's count is refused exactly when it's negative, after a goal's plan has checked the start.
- A refused call leaves your generator as it was, and so does a count of 0.

The proofs rely on the claims of Stet's standard library, and of its `graph` and `random` packages. They stop at `exp` and `ln`, whose values the prover can't follow, so src/logarithms.stet holds those to their ranges. That this never changes a value is tested.

The only run-time check that can fail is that a trip's plan isn't given a negative number of travelers. The other guards, which `stet add` counts, are proved never to.

## What's only tested
The values of the probabilities, link chances, expected traffic and average costs, how often each route is drawn, how near the loads are to the expected traffic, and how much they vary. The tests compare them with:
- A model that lists every route of a small network, for every start and goal, with costs up to the largest allowed and tolerances from 0 to infinity. Even a tiny probability or chance has to match to 10 digits.
- The formula itself, for detours from 1 to over 2^32.
- Each other, in a city of 400 corners whose costs are in centimeters.
- The binomial formula, on a grid that has 10^359 routes.
- The formula for a highway of thousands of forks, and an even split between twin highways of 100,000.
- For a table of 40,000 rows, its total cost by links and by rows, which have to match to 10 digits (test/study.stet).

Generated tests also check that a goal's plan has the probabilities and draws of a trip's plan to the last bit, that travelers who meet are pooled, and that loads don't depend on how travelers are divided into rows.

For the loads' variance, they go through every outcome at one node with its exact chance, and sample whole networks whose links repeat in a pattern. Both are compared with separate draws.

For squads, they check that the first route is the single draw's, that a higher count only adds to the end, and that both kinds of plan give the same list. How often each route comes next, after each beginning of a list, is compared with the model, at tolerances down to the smallest float.

Your release proves the claims that it relies on again. test/release.sh releases the examples above in a new program, and slow/release_each_call.sh does so for each call.

## Speed
Making a plan searches the whole network once, even for a short trip, so keep a plan and draw from it many times. A draw only visits its own route, and loads visit each link at most once, however large the crowd. Every node takes about 80 bytes, even if it has no links, so number them without gaps. bench/main.stet times a grid of a million nodes and four million links, in about 350 MB:

| Network | Plan | One route of 1,998 links | Link chances | Loads for a billion |
|-|-|-|-|-|
| 140 ms | 670 ms | 0.7 ms | 60 ms | 70 ms |

On that grid, a goal's plan takes 700 ms. After that, a start's costs are looked up, and its routes take as long as from a trip's plan. For a crowd from all million nodes, the expected traffic takes 90 ms and the loads 150 ms.

A squad's routes take two to four times as long as single draws, however rare the ones that are left. On a grid of 300 by 300, 100 routes from corner to corner take 10 ms (test/squad.stet). The call also holds up to some 100 bytes for each link of its routes. A hub's links are added up once in each call, however many routes pass it, so 500 routes across a grid and through a node with 100,000 links take 20 ms, in a program of about 50 MB (test/hub.stet).

A table searches the network once for each different goal when it's made, and again at each call of `loads`. It holds a copy of the network and its rows, but only one goal's plan at a time. test/study.stet has 40,000 rows and 200 goals, on a grid of 300 by 300. Making that table takes 10 s, and so do its loads. It needs under 50 MB, which is about 5% more than for one goal.
