# Notes

## Rules that must always hold
Rules 1 to 6, 8 and 10 hold of both draws, the ordinary one and the steady one. Pins never override a rule.
1. Nodes that were connected are still connected, whatever the random numbers.
2. I get no edge that I didn't supply, and none twice.
3. An edge whose loss would split my graph is always kept, at its original weight.
4. Every edge's expected weight is its original weight: it's kept as often as its reported chance says, that chance is never 0, and its weight is then divided by that chance.
5. I never get more edges than my budget.
6. The errors that I'm shown are the real errors of the graph that I got.
7. Whatever the random numbers, the steady draw leaves no node further off than I was promised, even by the rounding in the error that I'm shown.
8. Whatever the random numbers, every result has each edge that I pinned, at its original weight and with a chance of 1.
9. An empty list of pins gives the same answers as none.
10. If the edges between two clusters are the only way from one to the other, I get as many of them as their chances add up to, rounded up or down, however the nodes are numbered and the edges are listed. A cluster is a single node, or a set of nodes held together by edges that are all stronger than any edge that leaves it, by the strengths in README.md's "How it works".

## Other rules that a user would notice
- The chances depend on the graph, the order of its edges, the pins and the budget, but not on the random numbers. Each is a multiple of 2^-32, so a weight that would be 3 may come out as 3.000000001.
- Outside the first forest and the pins, edges that are about as replaceable get chances about in proportion to their weights, whatever the unit. Light edges between heavy clusters are a thin connection, and get more.
- In peeling, the heaviest edge that's left ties with all those over two thirds of its weight, and with fewer and fewer of those down to a half. A fixed shuffle orders the ties. A weight is never the tie of one that's at least twice as much, however small they both are, and 0 is never the tie of a weight above 0. So a node whose edges are twice as heavy as all the others keeps one to each of its neighbors, unless pins crowd them out of the budget.
- Pins don't change how replaceable the other edges are judged to be. At the least budget, they stand in for as many of the first forest's edges as they can, lightest first. Half of the places above that budget, rounded up, make those edges certain again, heaviest first and with the same ties. The other places are shared in the usual way among all the edges that aren't certain.
- An edge of weight 0 still connects its ends. Unless it's pinned or in the first forest, it has almost no chance until the edges that weigh something are all certain. An edge that's less than 1e-200 of every cut that it crosses may be treated in the same way.
- A loop crosses no cut, but it counts toward the budget. Unless it's pinned, its chance goes by its share of the weight at its node.
- Where two clusters meet, the trial cut goes around the one with fewer nodes. Where several meet at the same strength, the largest takes in the others one at a time, each by an edge between them.
- A trial cut that weighs nothing has an error of 0, and a graph with fewer than two nodes has no trial cuts.
- The steady draw rescales nothing afterward, and throws no draw away.
- A promise needn't be the smallest that's true. It's more than 0 for any node with an edge that isn't certain, weighs something and isn't a loop.
- A tolerance of 0 is allowed, and -0 counts as 0.
