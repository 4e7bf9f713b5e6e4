# Reviews

## 2027-01-09, at commit 42bcfd0
**No bug found.** Two known gaps could hurt a user, and are listed below for the owner.

### What I tried
All of it ran through a separate program that added the package with `stet add`.
- 4,000 random networks of up to 8 nodes, against a model of my own that lists every route and works to 60 digits. They had loops, parallel links, ties, costs up to the largest, tolerances from -0 to infinity, and crowds of up to 2^63 - 1. I compared routes, probabilities, chances, costs, traffic, loads, and tables with their rows split and shuffled.
- Squads on those networks: the first route is the single draw's, a higher count only adds to the end, and both kinds of plan agree. On 40 small grids, with 6,000 seeds each, the odds at each of the first ten places matched the model.
- Large networks: the ticket's city, a million-node grid of ties, a chain of a million links at the largest cost, 100,000 forks in a row, 500,000 parallel links, a star, and a complete graph of 1,500 nodes. No plan or squad on those took a second, and 100 routes across the city took 6 ms.
- Missing and unreachable starts, the lowest and highest counts, a NaN tolerance, an empty table and a total that overflows.

### For the owner to decide
1. **A squad can skip a cheaper route and take a dearer one, and the list still looks complete.** A link whose chance is below about 2^-62 is never taken, as NOTES.md's rule 3 says. But that limit is for each link, so a rarer route gets in if its detour is spread over several links. NOTES.md's open question only speaks of lists that end early.
   - Input: three nodes, and links 0→1 costing 100, 1→2 costing 100, 0→1 costing 125, 1→2 costing 125, and 0→2 costing 245. Plan from 0 to 2 at a tolerance of 1, and ask for 4 routes.
   - By the ticket, later routes come "in proportion to their probabilities". So the fourth should be link 4 (cost 245, probability 2.9e-20) for 99.3% of seeds, and links 2, 3 (cost 250, probability 1.9e-22) for the rest.
   - It was links 2, 3 for all of 10,000 seeds. So it was with link 4 costing 250, where the two routes tie, though SPEC.md says that routes of equal cost are equally likely.
   - The same limit leaves a squad short while eligible routes remain. With two bridges that cost 1,000 and 2,100, at a tolerance of 25, a count of 2 gives one route. On 300 grids with the ticket's costs, four guards with a gate ten blocks away got too few routes on 65 at a tolerance of 1, on 8 at 2, and on none at 5 or 25.
   - To decide: should a squad go on to such links once the likelier routes are used up?
2. **A very large count uses memory until it runs out.** README.md names this gap. A count that's too high just gives a shorter list, so a caller may pass the largest Int to mean "all of them". Across the ticket's city, 20,000 routes took 1.8 s and 1 GB. I didn't run it until it failed. To decide: is that the caller's risk, or should there be a limit?

## 2027-01-09, at commit c59669f
**Two bugs found,** both in the use of loads. This review looked where the one above didn't.

### Bugs
1. **A program that calls `loads` can't be released, and that includes README.md's first example.**
   - Input: run `stet new app tool`, and empty its src/ and test/. There, run `stet add PATH/TO/THIS/FOLDER local/detours`, and paste README.md's first example into src/main.stet. Then run `stet check --fix` and `stet release`.
   - Right answer: it writes out/main. SPEC.md asks for a package that other programs import, and these are README.md's own steps.
   - What it did: it exited with 1, and built nothing. It said "release: FAILED: the claim at deps/local.detours/src/crowd.stet:133 isn't proved", because the search reached its limit. `stet prove --thorough` fails in that program too.
   - The same happens with `GoalPlan.loads` and `TripTable.loads`. The example is released once its `loads` line is deleted, and so are programs that only draw a squad or read a table's expected traffic.
   - `stet build` works, and gives the right answers. The package's own `stet release` passes, and so does `stet prove deps` in the user's program. Neither of those helped the user's release, and nor did copying in proofs/found/. I didn't work out whether the package or the toolchain is at fault.
2. **Loads can send a whole crowd the same way, for every seed, when a node's links are listed in a repeating pattern.**
   - Input: four nodes. Link 0 is 1→3 costing 20, and link 1 is 2→3 costing 30. Then come 100 links that cost 20, and go 0→1, 0→2, 0→1, 0→2 and so on, like a stadium's doors that open on two streets by turns. Plan from 0 to 3 at a tolerance of 10, and ask for the loads of 50 travelers.
   - Right answer: about 37 on link 0 and 13 on link 1, since their expected traffic is 36.6 and 13.4. With the same doors listed a street at a time, every seed gives 37 and 13, or 36 and 14.
   - What it did: it gave 50 and 0 for 7,325 of 10,000 seeds, and 0 and 50 for all the rest. Seed 2 sends everyone the dearer way, which 50 separate draws would do once in 10^28.
   - It isn't just that one crowd. With 100 doors that lead by turns to two equal bridges, crowds of 5, 10, 25 and 50 always all took one bridge, and 150 always split 100 to 50. With 20 doors, a crowd of 10 always took one bridge too. Door costs that vary from 100 to 102, at a tolerance of 25, hardly helped. Goals' plans and tables gave the same loads.
   - Each node's shares are rounded as README.md says, and the average over seeds is right, so no claim is false. I count it because the package is there to keep travelers from all going one way, and nothing warns of this. And when the owner settled that loads are rounded, NOTES.md said that "they vary less than separate draws would". Here they vary seven times as much.

### What else I tried
All of it ran in separate programs that added the package, and none of it went wrong.
- README.md's examples, pasted as they are, and the demo. I also printed and caught each of the four types of error from outside the package.
- Squads that run to the last of 800 or 924 routes, with 400 seeds each. The odds were right in each quarter of the list.
- A table's loads in a city of 400 corners, over 20,000 seeds. They averaged to the expected traffic.
- 2,000 jobs, 8 at a time, that share a network and a goal's plan. They gave the same answers as when run in turn.
- Native, JavaScript and Wasm builds. For 100 seeds they gave the same squads, loads and chances, to the last bit.
- Times with one thing changed, on a grid of 700 by 700: the tolerance, the order of nodes and links, and the scale of the costs. No call took a second. A short trip's squad from a goal's plan takes as long among 2 million nodes as among 900.

### For the owner to decide
README.md names both of these gaps. The two in the review above are still open.
1. **Large node numbers use a lot of memory, with no warning.** One link from node 0 to node 50,000,000 took 4 GB. At that rate the largest network allowed needs some 85 GB, which I didn't try. A map's own ids are often that large. To decide: is it enough that README.md tells callers to number their nodes without gaps?
2. **A squad that passes a hub is far slower than single draws.** Every route crossed a grid of 100 by 100, and then a node with 100,000 links. 500 different routes took 3.6 s and 1.6 GB, where 500 single draws took 3 ms. The ticket asks that it "feel as quick as drawing does now". To decide: do such networks matter?
