# Notes

## Open questions about the spec
- **Should nearly equal weights count as ties when the forests are peeled?** They don't, so if weights are alike but follow the nodes, each forest is a star, and some nodes get far more of the budget than they need. Take 1,500 places with sizes from 1 to 2, and traffic between each two that's the product of their sizes. Keeping a twentieth of the edges gives a typical node an error of 15%, where dropping evenly gives 11.5%. Peeling by each weight's power of two gave 8% in a trial, but raised 4.9% to 5.5% where weights fall off with distance. It would also change the results for most weighted graphs, and the first forest would no longer be the heaviest.
- **Should weights below 1e-308 be refused?** They're accepted, since a similarity that decays with distance can be that small. But they have too few digits to be scaled up truly: 5e-324 with a chance of 0.75 stays 5e-324, so its expected weight is a quarter too low.
- **Is the budget a limit or an average?** It's taken as a limit, and it's used in full: the result has exactly that many edges, or all of them if the graph has fewer.
- **What if the budget is too small to keep the promises?** The components need a spanning forest, and any other edge needs some chance of being kept, or its expected weight would be 0. So a budget below that forest's size, plus one if there are other edges, is refused, with the smallest budget that would do.
- **Who chooses the trial cuts?** The package does, and the caller may add more.
- **In what form do the random numbers come?** As a `random.Rng` that the caller seeds.

## Rules that must always hold
1. Nodes that were connected are still connected, whatever the random numbers.
2. I get no edge that I didn't supply, and none twice.
3. An edge whose loss would split my graph is always kept, at its original weight.
4. Every edge's expected weight is its original weight: it's kept as often as its reported chance says, that chance is never 0, and its weight is then divided by that chance.
5. I never get more edges than my budget.
6. The errors that I'm shown are the real errors of the graph that I got.

## Other rules that a user would notice
- The chances depend on the graph, the order of its edges and the budget, but not on the random numbers. Among edges of equal weight, a fixed shuffle decides which are in the first forest.
- A chance is a multiple of 2^-32, so a weight that would be 3 may come out as 3.000000001.
- An edge of weight 0 still connects its ends. Unless it's in the first forest, it has almost no chance until the edges that weigh something are all certain. An edge that's less than 1e-200 of every cut that it crosses may be treated in the same way.
- A loop crosses no cut, but it counts toward the budget. Its chance goes by its share of the weight at its node.
- Two clusters keep as many of the edges between them as those edges' chances add up to, rounded up or down.
- Where two clusters meet, the trial cut goes around the one with fewer nodes.
- A trial cut that weighs nothing has an error of 0, and a graph with fewer than two nodes has no trial cuts.
- A refused call takes no random numbers.
