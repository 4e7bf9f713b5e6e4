# detours
Draws random routes between two nodes, favoring cheap ones by as much as you choose, so that simulated travelers and game characters don't all take the one shortest path. It also gives each link's chance of use, and whole-number loads for a crowd, without ever listing the routes.

Add it to a Stet program with `stet add PATH/TO/THIS/FOLDER local/detours`.

```stet
import local/detours { Link, Network, Plan }
import random

fn main() {
  // Nodes are numbered from 0, and links by their place in this list. Each link is one-way.
  town = Network.new(4, [
    Link { from: 0, to: 1, cost: 20 },
    Link { from: 1, to: 3, cost: 20 },
    Link { from: 0, to: 2, cost: 25 },
    Link { from: 2, to: 3, cost: 25 },
  ])

  // This fails with :unreachable if there's no way from node 0 to node 3.
  plan = Plan.new(town, start: 0, goal: 3, tolerance: 10.0)

  var rng = random.new(1)  // The same seed gives the same routes.
  route = plan.draw(edit rng)
  Console.print("{route.nodes} costs {route.cost}")    // [0, 1, 3] costs 40
  Console.print(route.probability.to_fixed(2))         // 0.73
  Console.print(plan.link_chances()[2].to_fixed(2))    // 0.27
  Console.print("{plan.loads(100, edit rng)}")         // [73, 73, 27, 27]
}
```

demo/main.stet draws walkers' routes across a park, and the grass that a crowd wears down. Build it with `stet build demo/main.stet -o tmp/demo`, and run tmp/demo.

| Call | What it gives |
|-|-|
| `Network.new(node_count, links)` | A network that any number of plans can share. It fails if a link names a missing node, or if its cost isn't from 1 to 4,294,967,295. Costs are whole numbers, so scale a length to centimeters, for example. Loops and parallel links are allowed. |
| `Plan.new(network, start, goal, tolerance)` | A plan for one trip, with its `least_cost`. It fails if an endpoint is missing, the tolerance is negative or NaN, or the goal is unreachable. |
| `plan.draw(edit rng)` | A random route, with its `nodes`, `links`, `cost`, `probability` and `log_probability`. Use the last on large networks, where one route's probability can be too small for a float. |
| `plan.route_along(links)` | The same for a route that you choose, or none if it isn't eligible. |
| `plan.link_chances()` | For each link, the chance that a route uses it. |
| `plan.expected_traffic(travelers)` | For each link, how many of a crowd use it on average. |
| `plan.loads(travelers, edit rng)` | For each link, a whole number of travelers. Each node's arrivals are shared among its links, and rounded up or down at random, so the loads average to the expected traffic (see Precision). |

A negative number of travelers is the caller's mistake, and panics. If the start is the goal, the only route is the empty one.

## Which routes, and how often
A route is *eligible* if each of its links leads closer to the goal, which means to a node whose least cost to the goal is strictly lower. Its probability is in proportion to e^(-cost / tolerance). This is Dial's method of traffic assignment.

- The tolerance is in the same units as the costs. A route that costs one tolerance more than another is about 2.7 times less likely.
- At 0, only the cheapest routes are drawn. At `F64.infinity()`, all eligible routes are equally likely.
- On a dense map, dear routes far outnumber cheap ones, so a little tolerance goes a long way. Start at about a fifth of one link's cost.
- On a grid of two-way links that all cost the same, every eligible route is a cheapest one, so the tolerance changes nothing. Vary the costs to get detours.

## Precision
Chances are floats, and each fork on a route adds a few roundings to their error. Draws and loads then round a link's chance at its node down to a multiple of about 2^-62, so a rarer link is never taken, though its chance is still reported. In the largest crowd, of 2^63 - 1, a rare link can be two travelers short of its expected traffic.

## What's proved
- Making a network or a plan, and each of a plan's calls above, always ends and never panics, apart from a negative number of travelers. That holds for bad input too, which is refused, but not if memory runs out.
- A drawn route goes from the start to the goal along your links, is eligible, and visits no node twice. Its nodes and cost are those of its links. At a tolerance of 0, it's a cheapest route.
- The distances that decide which links lead closer are the true least costs. Some path costs exactly a plan's `least_cost`, and none costs less.
- At each node that a route can get to, a plan keeps every link that leads closer, and keeps it once. So no eligible route is left out of the plan. Each link's share of the lottery at its node matches its chance there, to the precision above. That the chance is right, and that the lottery is drawn fairly, is only tested.
- The probability that a route carries depends only on its cost, so eligible routes of equal cost carry exactly the same one. A cheaper route never has a lower `log_probability`, and none is above 0. That `probability` keeps that order, and that routes are drawn that often, is only tested.
- A link's chance is from 0 to 1, and its expected traffic is from 0 to the whole crowd, so neither is ever NaN. Both are 0 unless the link leads closer. The limit of 1 holds because a sum that rounding takes past it is cut back.
- In a crowd's loads, everyone leaves the start and reaches the goal, and arrivals equal departures at every other node. No load is negative or larger than the crowd, and only links that lead closer have one.
- A goal is reported as unreachable only if no path at all leads to it. Such a goal never gets a plan, so nothing can be drawn for it.
- A network is refused exactly when it breaks the limits above, or its number of nodes or links isn't from 0 to 2^30. A link that's reported is the first bad one, and has the fault that's named. `route_along` accepts exactly the eligible routes.

The proofs rely on the claims of Stet's standard library, and of its `graph` and `random` packages. They stop at `exp` and `ln`, whose values the prover can't follow, so src/logarithms.stet holds those to their ranges. That this never changes a value is tested.

The only run-time check that can fail is that a number of travelers isn't negative. The other guards, which `stet add` counts, are proved never to.

## What's only tested
The values of the probabilities, link chances and expected traffic, how often each route is drawn, and how near the loads are to the expected traffic. The tests compare them with:
- A model that lists every route of a small network, for every start and goal, with costs up to the largest allowed and tolerances from 0 to infinity. Even a tiny probability or chance has to match to 10 digits.
- The formula itself, for detours from 1 to over 2^32.
- Each other, in a city of 400 corners whose costs are in centimeters.
- The binomial formula, on a grid that has 10^359 routes.
- The formula for a highway of thousands of forks, and an even split between twin highways of 100,000.

## Speed
Making a plan searches the whole network once, even for a short trip, so keep a plan and draw from it many times. A draw only visits its own route, and loads visit each link at most once, however large the crowd. Every node takes about 80 bytes, even if it has no links, so number them without gaps. bench/main.stet times a grid of a million nodes and four million links, in about 300 MB:

| Network | Plan | One route of 1,998 links | Link chances | Loads for a billion |
|-|-|-|-|-|
| 140 ms | 670 ms | 0.7 ms | 60 ms | 70 ms |
