# detours
Draws random routes between two nodes, favoring cheap ones by as much as you choose, so that simulated travelers and game characters don't all take the one shortest path. It also gives each link's chance of use, and whole-number loads for a crowd, without ever listing the routes.

Add it to a Stet program with `stet add PATH/TO/THIS/FOLDER local/detours`.

```stet
import local/detours { Link, Network, Plan }
import random

fn main() {
  // Nodes are numbered from 0, and links by their place in this list. Each link is one-way.
  town = Network.new(4, [
    Link { from: 0, to: 1, cost: 20 },
    Link { from: 1, to: 3, cost: 20 },
    Link { from: 0, to: 2, cost: 25 },
    Link { from: 2, to: 3, cost: 25 },
  ])

  // This fails with :unreachable if there's no way from node 0 to node 3.
  plan = Plan.new(town, start: 0, goal: 3, tolerance: 10.0)

  var rng = random.new(1)  // The same seed gives the same routes.
  route = plan.draw(edit rng)
  Console.print("{route.nodes} costs {route.cost}")    // [0, 1, 3] costs 40
  Console.print(route.probability.to_fixed(2))         // 0.73
  Console.print(plan.link_chances()[2].to_fixed(2))    // 0.27
  Console.print("{plan.loads(100, edit rng)}")         // [73, 73, 27, 27]
}
```

demo/main.stet draws walkers' routes across a park, and the grass that a crowd wears down. Build it with `stet build demo/main.stet -o tmp/demo`, and run tmp/demo.

| Call | What it gives |
|-|-|
| `Network.new(node_count, links)` | A network that any number of plans can share. It fails if a link names a missing node, or if its cost isn't from 1 to 4,294,967,295. Costs are whole numbers, so scale a length to centimeters, for example. Loops and parallel links are allowed. |
| `Plan.new(network, start, goal, tolerance)` | A plan for one trip, with its `least_cost`. It fails if an endpoint is missing, the tolerance is negative or NaN, or the goal is unreachable. |
| `plan.draw(edit rng)` | A random route, with its `nodes`, `links`, `cost`, `probability` and `log_probability`. Use the last on large networks, where one route's probability can be too small for a float. |
| `plan.route_along(links)` | The same for a route that you choose, or none if it isn't eligible. |
| `plan.link_chances()` | For each link, the chance that a route uses it. |
| `plan.expected_traffic(travelers)` | For each link, how many of a crowd use it on average. |
| `plan.loads(travelers, edit rng)` | For each link, a whole number of travelers. Each node's arrivals are shared among its links, and rounded up or down at random, so the loads average to the expected traffic. |

A negative number of travelers is the caller's mistake, and panics. If the start is the goal, the only route is the empty one.

## Which routes, and how often
A route is *eligible* if each of its links leads closer to the goal, which means to a node whose least cost to the goal is strictly lower. Its probability is in proportion to e^(-cost / tolerance). This is Dial's method of traffic assignment.

- The tolerance is in the same units as the costs. A route that costs one tolerance more than another is about 2.7 times less likely.
- At 0, only the cheapest routes are drawn. At `F64.infinity()`, all eligible routes are equally likely.
- On a dense map, dear routes far outnumber cheap ones, so a little tolerance goes a long way. Start at about a fifth of one link's cost.
- On a grid of two-way links that all cost the same, every eligible route is a cheapest one, so the tolerance changes nothing. Vary the costs to get detours.

## What's proved
- A draw always ends, and never panics. Its route goes from the start to the goal along your links, is eligible, and visits no node twice. The route's nodes and cost are those of its links.
- The distances that decide which links lead closer are the true least costs.
- The probability that a route carries depends only on its cost, so eligible routes of equal cost carry exactly the same one. That they're drawn that often is only tested.
- In a crowd's loads, everyone leaves the start and reaches the goal, and arrivals equal departures at every other node. No load is negative, and only links that lead closer have one.
- A goal is reported as unreachable only if no path at all leads to it. Such a goal never gets a plan, so nothing can be drawn for it.
- A network is refused exactly when it breaks the limits above, or its number of nodes or links isn't from 0 to 2^30. `route_along` accepts exactly the eligible routes.

Apart from the first, these are about calls that return: that making a network, a plan or its loads doesn't panic is only tested. The proofs rely on the claims of Stet's `graph` and `random` packages.

## What's only tested
The values of the probabilities, link chances and expected traffic, how often each route is drawn, and how near the loads are to the expected traffic. The tests compare them with a model that lists every route of a small network, and with the binomial formula on a grid that has 10^359 routes. Each plan also checks, as it's made, that every node on the way has a link with some chance of being taken.

## Speed
Making a plan searches the whole network once, even for a short trip, so keep a plan and draw from it many times. A draw only visits its own route, and loads take no longer for a larger crowd. bench/main.stet times a grid of a million nodes and four million links, in about 300 MB:

| Network | Plan | One route of 1,998 links | Link chances | Loads for a billion |
|-|-|-|-|-|
| 140 ms | 670 ms | 0.7 ms | 60 ms | 70 ms |
