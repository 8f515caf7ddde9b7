# Notes

## Open questions about the spec
- **Should rule 10 also cover towns whose roads are nearly as strong as their streets?** A town is "joined more strongly within than to the other towns". That's taken to mean by the package's own strengths, in which a town of 50 places, with an edge of weight 1 between each two, has a little under 25. So 20 roads of weight 1 between two such towns are covered, but from about 22 it depends on how the edges are listed, and 30 usually aren't, though each place has 49 in its town. Telling those apart would take exact minimum cuts, which are much slower.

## Rules that must always hold
Rules 1 to 6, 8 and 10 hold of both draws, the ordinary one and the steady one. Pins never override a rule.
1. Nodes that were connected are still connected, whatever the random numbers.
2. I get no edge that I didn't supply, and none twice.
3. An edge whose loss would split my graph is always kept, at its original weight.
4. Every edge's expected weight is its original weight: it's kept as often as its reported chance says, that chance is never 0, and its weight is then divided by that chance.
5. I never get more edges than my budget.
6. The errors that I'm shown are the real errors of the graph that I got.
7. Whatever the random numbers, the steady draw leaves no node further off than I was promised, even by the rounding in the error that I'm shown.
8. Whatever the random numbers, every result has each edge that I pinned, at its original weight and with a chance of 1.
9. An empty list of pins gives the same answers as none.
10. If the edges between two clusters are the only way from one to the other, I get as many of them as their chances add up to, rounded up or down, however the nodes are numbered and the edges are listed. A cluster is a single node, or a set of nodes held together by edges that are all stronger than any edge that leaves it, by the strengths in README.md's "How it works".

## Other rules that a user would notice
- The budget is a limit, and it's used in full: the result has exactly that many edges, or all of them if the graph has fewer.
- The components need a spanning forest, and any other edge needs some chance of being kept. So the smallest budget holds the pins, the fewest edges that make them span the components, and one more if there are other edges. Any less is refused, with the smallest budget that would do.
- Any edge can be pinned, by its place in the graph's list, and takes one place in the budget. That pins no other edge between the same nodes. The order of the pins changes no answer, and nor do repeats.
- A pin that isn't the place of an edge is refused, and the failure names the first such number in the caller's list.
- Pins don't change how replaceable the other edges are judged to be. At the smallest budget, they stand in for as many of the first forest's edges as they can, lightest first.
- Of the places above the smallest budget, half, rounded up, make more of the first forest certain, heaviest first, until all of it is. Nearly equal weights are ties there too. The other places are shared in the usual way among the remaining edges, including what's left of that forest.
- The package chooses the trial cuts, and the caller may add more.
- The random numbers come as a `random.Rng` that the caller seeds.
- Weights below 1e-308 are accepted, though they have too few digits to be scaled up truly: 5e-324 with a chance of 0.75 stays 5e-324.
- The chances depend on the graph, the order of its edges, the pins and the budget, but not on the random numbers. Among ties, a fixed shuffle decides which are in the first forest.
- Outside the first forest and the pins, edges that are about as replaceable get chances about in proportion to their weights, whatever the unit. Light edges between heavy clusters are a thin connection, and get more.
- The heaviest edge that's left ties with all those over two thirds of its weight, and with fewer and fewer of those down to a half.
- A weight that's at least twice another is never its tie, however small they both are, and 0 is never the tie of a weight above 0. So a node whose edges are twice as heavy as all the others keeps one to each of its neighbors, as they're the first forest, unless pins crowd them out of the budget.
- A chance is a multiple of 2^-32, so a weight that would be 3 may come out as 3.000000001.
- An edge of weight 0 still connects its ends. Unless it's pinned or in the first forest, it has almost no chance until the edges that weigh something are all certain. An edge that's less than 1e-200 of every cut that it crosses may be treated in the same way.
- A loop crosses no cut, but it counts toward the budget. Unless it's pinned, its chance goes by its share of the weight at its node.
- Rule 10 doesn't cover two clusters with any other way between them, as in a ring, even if that way weighs nothing.
- Where two clusters meet, the trial cut goes around the one with fewer nodes. Where several meet at the same strength, the largest takes in the others one at a time, each by an edge between them.
- A trial cut that weighs nothing has an error of 0, and a graph with fewer than two nodes has no trial cuts.
- A refused call takes no random numbers.
- The steady draw gives each edge exactly the ordinary draw's chance, and all the rules above hold of it too. It differs only in which edges are kept together. Nothing is rescaled afterward, and no draw is thrown away.
- A promise is about the cut around one node, so loops don't count. It's finite and never negative, and needn't be the smallest that's true.
- A node is promised exactly 0 if each of its edges is certain, weighs nothing or is a loop, or if it has none. Any other node is promised more than 0.
- The promises take no random numbers, and refuse the same budgets as the draws, in the same way.
- The budget for a tolerance is one that the draws accept, at which no promise is over the tolerance, and with one edge fewer that isn't so. It's never more than the number of edges.
- A tolerance of 0 is allowed, and so is -0. An infinite one gives the smallest budget that's accepted. One that's negative or not a number is refused.
