# detours
Simulated travelers and game characters look wrong when they all take the one shortest path. This Stet package draws random routes through a network instead, and favors the cheap ones by as much as you choose. It also works out each link's traffic for a crowd, without ever listing the routes.

## Draw a route
Make a program with `stet new app tool empty`. In its folder, run `stet add PATH/TO/THIS/FOLDER local/detours`, put this in src/main.stet, and run `stet run src/main.stet`.

```stet
import local/detours { Link, Network, Plan }
import random

fn main() {
  // Nodes are numbered from 0, and links by their place in this list. Each link is one-way.
  town = Network.new(4, [
    Link { from: 0, to: 1, cost: 20 },
    Link { from: 1, to: 3, cost: 20 },
    Link { from: 0, to: 2, cost: 25 },
    Link { from: 2, to: 3, cost: 25 },
  ])

  // This fails with :unreachable if there's no way from node 0 to node 3.
  plan = Plan.new(town, start: 0, goal: 3, tolerance: 10.0)

  var rng = random.new(1)  // The same seed gives the same routes.
  route = plan.draw(edit rng)
  Console.print("{route.nodes} costs {route.cost}")    // [0, 1, 3] costs 40
  Console.print(route.probability.to_fixed(2))         // 0.73
  Console.print(plan.link_chances()[2].to_fixed(2))    // 0.27
  Console.print("{plan.loads(100, edit rng)}")         // [73, 73, 27, 27]
}
```

For a picture of walkers crossing a park, run `stet run demo/main.stet` in this folder.

## Which routes are drawn
A route is *eligible* if each of its links leads closer to the goal, which means to a node whose least cost to the goal is strictly lower. Only eligible routes are drawn, so a link between two equally distant nodes is never taken. If the start is the goal, the only route is the empty one.

The *tolerance* says how readily travelers make a detour. A route's probability is in proportion to e^(-cost / tolerance), which is Dial's method of traffic assignment. So a route that costs one tolerance more than another is about 2.7 times less likely.

- **Start at about a fifth of one link's cost.** On a dense map, dear routes far outnumber cheap ones, so a little tolerance goes a long way.
- At 0, only the cheapest routes are drawn. At `F64.infinity()`, all eligible routes are equally likely. A negative or NaN tolerance is refused.
- On a grid of two-way links that all cost the same, every eligible route is a cheapest one. Vary the costs to get detours.

## One trip
Any number of plans can share a `Network`. Its costs are whole numbers from 1 to 4,294,967,295, so scale a length to centimeters, for example. It may have loops and parallel links, and up to 2^30 each of nodes and links. `Plan.new` fails if the start or goal isn't a node, or if the goal can't be reached.

| Call | What it gives |
|-|-|
| `plan.least_cost` | The cost of a cheapest route. |
| `plan.draw(edit rng)` | A random route, with its `nodes`, `links`, `cost`, `probability` and `log_probability`. Use the last where a probability is too small for a float. |
| `plan.draw_distinct(count, edit rng)` | Up to `count` different routes, for a squad (see below). |
| `plan.route_along(links)` | The route that you choose, or none if it isn't eligible. |
| `plan.link_chances()` | For each link, the chance that a route uses it. |
| `plan.expected_traffic(travelers)` | For each link, how many of a crowd use it on average. |
| `plan.loads(travelers, edit rng)` | For each link, a whole number of travelers. |

For loads, each node's arrivals are shared among its links, and rounded up or down at random. The loads average to the expected traffic, and none varies more than it would if each traveler drew a route alone. A negative number of travelers makes these last two calls panic.

## Many starts, one goal
A `GoalPlan` searches the network once, and then serves any start. The examples from here on continue the first, and also import `CrowdRow`, `GoalPlan`, `TripRow` and `TripTable`.

```stet
gate = GoalPlan.new(town, goal: 3, tolerance: 10.0)
Console.print("{gate.least_cost(0)}")                // 40
Console.print(gate.average_cost(0).to_fixed(1))      // 42.7
Console.print("{gate.draw(2, edit rng).nodes}")      // [2, 3]
if gate.route_along(0, [2, 3]) is some(detour) {
  Console.print(detour.probability.to_fixed(2))      // 0.27
}

crowd = [CrowdRow { start: 0, travelers: 100 }, CrowdRow { start: 2, travelers: 7 }]
Console.print(gate.expected_traffic(crowd)[3].to_fixed(1))  // 33.9
Console.print("{gate.loads(crowd, edit rng)}")              // [73, 73, 27, 34]
```

For the same seed, it draws the same routes as a plan for one trip. A call fails with `:bad_start` if its start isn't a node, and with `:unreachable` if that can't reach the goal. A crowd follows the rules of a table whose rows all have the plan's goal.

## A table of trips
A `TripTable` adds up trips between any starts and goals. Travelers with the same goal who meet at a node are pooled before their shares are rounded.

```stet
rows = [
  TripRow { start: 0, goal: 3, travelers: 100 },
  TripRow { start: 0, goal: 1, travelers: 20 },
  TripRow { start: 3, goal: 0, travelers: 0 },  // No road leads back, but nobody needs one.
]
study = TripTable.new(town, rows, tolerance: 10.0)
Console.print(study.expected_traffic[0].to_fixed(1))  // 93.1
Console.print("{study.loads(edit rng)}")              // [93, 73, 27, 27]
for number, least in study.least_costs {
  if least is some(cost) and study.average_costs[number] is some(average) {
    // Row 0 gives "40 at least, 42.7 on average". Row 2 has no costs.
    Console.print("{cost} at least, {average.to_fixed(1)} on average")
  }
}

_ = TripTable.new(town, [TripRow { start: 0, goal: 9, travelers: 1 }], 10.0) catch error {
  Console.print("{error}")  // row 0's goal isn't a node of the network
}
```

Rows are numbered from 0, and may repeat. A row whose start is its goal loads nothing, and costs 0. A bad table fails with the first of these errors that applies:

| Error | What's wrong |
|-|-|
| `:bad_tolerance` | The tolerance is negative or NaN. |
| `:bad_row(number, fault)` | This is the first row with a `:bad_start`, a `:bad_goal`, a `:negative_count` or a `:total_too_high`, checked in that order. The total may be up to 2^63 - 1 travelers. |
| `:unreachable(numbers)` | These are all the rows whose travelers can't reach their goal, in order. |

## Different routes for a squad
Separate draws often repeat a route. `draw_distinct` gives each member of a squad a route of their own, though those may share some links.

```stet
for guard, way in plan.draw_distinct(2, edit rng) {
  // Guard 0 takes [0, 1, 3], and guard 1 takes [0, 2, 3].
  Console.print("Guard {guard} takes {way.nodes}")
}

// The town has only two routes from node 0, so four guards would have to share.
Console.print("{gate.draw_distinct(start: 0, count: 4, edit rng).size}")  // 2
```

The first route is the one that `draw` would give. Each later one is drawn from those that are left, in proportion to their probabilities. **The list is shorter than the count if the routes run out.** A negative count fails with `:negative_count`.

## Limits and speed
- **Rare links.** Single draws and loads round a link's chance at its node down to a multiple of about 2^-62. They never take a rarer link, though its chance is still reported. A squad does go on to such links.
- **Memory.** Every node takes about 80 bytes, even if it has no links, so number them without gaps. A squad holds some 100 bytes for each link of its routes, and its count has no limit. Running out of memory is your own risk.
- **Releases.** A program that uses the package can be released, unless it adds `must not panic` or `must terminate` itself. Such a program may be refused.
- **Plans.** Making a plan searches the whole network, so keep it and draw from it many times. On a grid of a million nodes, a plan takes about 700 ms and 350 MB, a route 0.7 ms, and the loads for a billion travelers 70 ms. A squad's routes take two to four times as long as single draws. bench/main.stet times these.
- **Tables.** A table searches the network once for each goal, both when it's made and at each call of `loads`, and holds only one search at a time. With 200 goals among 90,000 nodes, each of those takes about 10 s, in under 50 MB.

## What's proved
These rules are proved for every input.

**Routes**
- A drawn route is eligible, goes from the start to the goal along your links, and visits no node twice. Its nodes and cost are those of its links. At a tolerance of 0, it's a cheapest route.
- The least costs are the true ones, including those that decide which links lead closer.
- A plan leaves out no eligible route, and counts none twice. `route_along` accepts exactly the eligible routes.
- At each node, a plan divides its random numbers among the links by their chances, rounded as above.
- Eligible routes of equal cost carry exactly the same probability. A cheaper route never has a lower `log_probability`, and none is above 0.
- From any start, a goal's plan has the same least cost and eligible routes as a plan for that one trip.
- A squad's routes all differ in their links, and there are never more than the count. A shorter list has every eligible route, or at a tolerance of 0, every cheapest one.

**Traffic and loads**
- A plan's link chances are from 0 to 1, and its expected traffic is from 0 to the whole crowd, because a sum that rounding takes past that is cut back. Both are 0 unless the link leads closer. Of a table's expected traffic, it's only proved that it's never negative or NaN.
- In a crowd's loads, everyone leaves their own start and reaches the goal, and nobody is lost or invented at any node. No load is negative or larger than the crowd, and only links that lead closer have one.
- A table's loads are the sum of such loads for each goal, made from exactly the rows that have that goal.

**Bad input**
- Every call ends, and none panics unless a trip's plan is given a negative number of travelers, or memory runs out. So the other run-time checks that `stet add` counts never fail.
- A goal is reported as unreachable only if no path leads to it, and nothing can be drawn for such a trip. A table's row has no costs exactly when no path leads to its goal.
- A network, a table, a crowd or a squad's count is refused exactly when it breaks the rules above, and the error names the first thing that's wrong.
- A refused call leaves your random generator as it was, and so does a count of 0.

The proofs rely on the claims of Stet's standard library, and of its `graph` and `random` packages. The prover can't follow `exp` and `ln`, so src/logarithms.stet holds their results to a range. That this never changes a value is only tested.

## What's only tested
- The values of the probabilities, link chances, expected traffic and average costs are compared to 10 digits with a model that lists every route of a small network. Large networks are compared with formulas.
- How often each route is drawn, alone or at each place in a squad, is compared with the same model. So are how near the loads are to the expected traffic, and how much they vary.
- Tests check that a cheaper route's `probability` is never lower, and that a goal's plan has the same probabilities, draws and squads as a trip's plan.
- They check that a squad begins with the single draw, that travelers who meet are pooled, and that loads don't depend on how travelers are divided into rows.
- Scripts release the examples above in a new program, and a program for each call.

To work on the package itself, read AGENTS.md.
