# Reviews

## 2027-01-09, at commit 42bcfd0
**No bug found.** Two known gaps could hurt a user, and are listed below for the owner.

### What I tried
All of it ran through a separate program that added the package with `stet add`.
- 4,000 random networks of up to 8 nodes, against a model of my own that lists every route and works to 60 digits. They had loops, parallel links, ties, costs up to the largest, tolerances from -0 to infinity, and crowds of up to 2^63 - 1. I compared routes, probabilities, chances, costs, traffic, loads, and tables with their rows split and shuffled.
- Squads on those networks: the first route is the single draw's, a higher count only adds to the end, and both kinds of plan agree. On 40 small grids, with 6,000 seeds each, the odds at each of the first ten places matched the model.
- Large networks: the ticket's city, a million-node grid of ties, a chain of a million links at the largest cost, 100,000 forks in a row, 500,000 parallel links, a star, and a complete graph of 1,500 nodes. No plan or squad on those took a second, and 100 routes across the city took 6 ms.
- Missing and unreachable starts, the lowest and highest counts, a NaN tolerance, an empty table and a total that overflows.

### For the owner to decide
1. **A squad can skip a cheaper route and take a dearer one, and the list still looks complete.** A link whose chance is below about 2^-62 is never taken, as NOTES.md's rule 3 says. But that limit is for each link, so a rarer route gets in if its detour is spread over several links. NOTES.md's open question only speaks of lists that end early.
   - Input: three nodes, and links 0→1 costing 100, 1→2 costing 100, 0→1 costing 125, 1→2 costing 125, and 0→2 costing 245. Plan from 0 to 2 at a tolerance of 1, and ask for 4 routes.
   - By the ticket, later routes come "in proportion to their probabilities". So the fourth should be link 4 (cost 245, probability 2.9e-20) for 99.3% of seeds, and links 2, 3 (cost 250, probability 1.9e-22) for the rest.
   - It was links 2, 3 for all of 10,000 seeds. So it was with link 4 costing 250, where the two routes tie, though SPEC.md says that routes of equal cost are equally likely.
   - The same limit leaves a squad short while eligible routes remain. With two bridges that cost 1,000 and 2,100, at a tolerance of 25, a count of 2 gives one route. On 300 grids with the ticket's costs, four guards with a gate ten blocks away got too few routes on 65 at a tolerance of 1, on 8 at 2, and on none at 5 or 25.
   - To decide: should a squad go on to such links once the likelier routes are used up?
2. **A very large count uses memory until it runs out.** README.md names this gap. A count that's too high just gives a shorter list, so a caller may pass the largest Int to mean "all of them". Across the ticket's city, 20,000 routes took 1.8 s and 1 GB. I didn't run it until it failed. To decide: is that the caller's risk, or should there be a limit?
