# Notes

## Open questions about the spec
None.

## Rules that must always hold
1. Every route, drawn alone or for a squad, is eligible. It goes from the start to the goal along the links that I gave, and never visits a node twice. No two routes in a squad's list have the same links.
2. In a single draw or a squad, eligible routes of equal cost are equally likely, and a cheaper one is never less likely.
3. A route's probability is how often it's drawn, and a link's chance is the total probability of the routes that use it. The one exception is that single draws and loads never take a link whose chance at its node is below about 2^-62.
4. No eligible route is left out of a plan, or counted twice. At a tolerance above 0, however tiny, a squad's list that's shorter than the count has every eligible route.
5. From any start, a goal's plan has exactly the routes and probabilities of a plan for that one trip. The same seed draws the same route from both, and for the same count, the same squad.
6. Nobody in a crowd is lost or made up: every traveler goes from their own start to their own goal. A table's loads are the sum of one set for each goal, which uses only links that lead closer to that goal, and loses or invents nobody at any node.
7. From seed to seed, no link's load has a larger variance than it would if each traveler drew a route alone.
8. For the same seed, the loads of a table or a crowd don't change when its rows are reordered, a row is split in two, or a row of no travelers is added.
9. I'm told that a goal is unreachable before any draw, and only if it really is. A refusal leaves my random generator as it was.
10. No call panics or runs forever, unless I pass a negative number of travelers to a plan for one trip, or it runs out of memory. A squad's count has no limit, and nodes should be numbered without gaps, so running out on either is my own risk.
11. A program that uses any of the package's calls can be released, unless it adds `must not panic` or `must terminate` itself. Such a program may be refused.

## Other rules
- If several things are wrong with the input, the first is reported: for a network its size and then its links in the order given (each one's ends before its cost), for a trip's plan the start, the goal, the tolerance and then reachability, for a goal's plan the goal and then the tolerance, and for its squad the start and then the count.
- When I ask a goal's plan for the route along some links, a start that's missing or can't reach the goal is reported as such, whatever the links are.
- A squad of one leaves my generator just as a single draw does. A larger squad needn't leave it as that many single draws would.
- A squad's routes differ if their links do, so parallel links count. Each carries the probability that it has in a single draw, and for the same seed, a higher count only adds to the end of the list.
- A squad compares routes by the exact difference of their costs. At the tiniest tolerances they come cheapest first, and those of equal cost in a random order, though their `probability` is 0 and their `log_probability` may be minus infinity.
- In the largest crowd, of 2^63 - 1, a rare link's load can be two travelers short of its expected traffic.
- A row of no travelers is accepted even if it can't reach its goal. It's still refused if its start or goal is missing.
- For the same seed, a crowd on a goal's plan gets the loads of a table with the same rows, and a crowd with one start gets those of a plan for that trip.
- Adding travelers for one goal can change how the loads for another are rounded, since all the goals draw from one generator.
- A seed repeats its routes and loads within one version of the package. A change to the last digit of a chance can change them.
