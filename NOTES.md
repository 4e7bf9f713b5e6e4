# Notes

## Open questions about the spec
- **May a cost be a fraction?** The spec only says "positive". Costs here are whole numbers, up to the 4,294,967,295 that the `graph` package takes. With floats, 0.1 + 0.2 and 0.3 would be different costs, and rounding would decide which links lead closer.
- **What is "closer to the goal"?** Here it's a strictly lower least cost to the goal. So a link between two nodes that are equally far from the goal is never taken, however high the tolerance. Beside a direct link that costs 1000, a route of 1 + 999 gets half the crowd, and one of 1 + 1000 gets nobody. The alternative is to break ties by node number, which would make the routes depend on the numbering.
- **What does the tolerance measure?** Here it's a cost: each `tolerance` of extra cost makes a route e times less likely.
- **Are a crowd's loads drawn or rounded?** Here they're rounded at each node, up or down at random, so that they average to the expected traffic. They vary less than separate draws would.
- **How exactly must equal routes be equally likely?** Here they carry exactly the same probability, but are drawn and loaded only to the precision that README.md gives, so a link whose chance at its node is below about 2^-62 is never taken. The alternative is arithmetic of unlimited size, which is much slower.

## Rules that must always hold
1. Every route goes from the start to the goal along the links that I gave, and never visits a node twice.
2. Eligible routes of equal cost are equally likely, and a cheaper one is never less likely.
3. A route's probability is how often it's drawn, and a link's chance is the total probability of the routes that use it.
4. Nobody in a crowd is lost or made up: all leave the start, all reach the goal, and arrivals equal departures at every other node.
5. I'm told that the goal is unreachable before any draw, and only if it really is.
6. No eligible route is left out of a plan, or counted twice.
7. No call panics or runs forever, unless I pass a negative number of travelers.

## Other rules
- If several things are wrong with the input, the first is reported: for a network its size and then its links in the order given (each one's ends before its cost), and for a plan the start, the goal, the tolerance and then reachability.
- A seed repeats its routes and loads within one version of the package. A change to the last digit of a chance can change them.
