# Reviews

## 2027-01-09, at 2e8796d (after pins were added)
**No bug found.** The package was tried through a caller that isn't committed.

- 130,000 random graphs of up to 16 nodes, most with random pins, at every budget: five million draws. They had loops, repeated edges, ties, and weights of 0, -0, 5e-324 and 1e289. No promise was broken. The refusals, sizes, components, pins, weights and budgets for a tolerance all agreed with a separate check, and the pins' order and repeats changed nothing.
- With no pins, all four calls gave the same answers as before pins were added, on 3,000 graphs. With pins, over 20,000 seeds, both draws kept each edge about as often as its chance says.
- Similarity, gravity, two-sided, hub and mostly-zero graphs of a few hundred nodes, and cuts that aren't among the trial cuts.
- Eighteen graphs of a million edges, such as paths, stars, grids, only loops, and every edge pinned. No call took over 1.3 s.
- The smallest and largest Int as pins and budgets, an empty graph, and README.md's three examples.

### For the owner to decide
These follow the rules as they're written, but could hurt a user. The worst is first.

1. **With pins, hundreds of accepted budgets give a useless graph.** Take 400 places with equal traffic, pin edges 0 to 398, and give a budget of 798. The pins already connect every place, but the first forest takes all but one of the other 399 places, as NOTES.md says. So one edge comes back 78,782 times too heavy, and over 20 seeds of either draw a typical random half is 99% off. With no pins, the same budget leaves it 4% off. Budgets of 400 and 600 are as bad, and so is 4,300 with 4,000 random pins. The trial cuts and the promises do show it. But README.md only warns about single nodes, and its "one edge for each node and one for each pin" is right at the end of this range. Should pins stand in for forest edges sooner, or should README.md say to allow much more?
2. **A pin of weight 0 can displace the only real link.** Join two cliques of 100 by an edge of weight 1,000 and a parallel one of weight 0. At a budget of 200 the heavy edge is certain. Pin the other, and 200 is still accepted, but the heavy edge has a chance of 0.005, so the cut between the cliques nearly always weighs 0. At 201 it's certain again. Should that budget be refused?
3. **A budget above `budget_for`'s can miss the tolerance.** Take two nodes and the edges (0, 0, 2), (1, 0, 1), (1, 1, 1e9), (0, 1, 1e-10) and (1, 1, 1e9). A tolerance of 0.3 gives 3, where the promises are 0.21, but at 4 they're 0.43. Someone who rounds the budget up wouldn't expect that. It's rare: among 1,500 small similarity graphs, the largest promise rose five times, and each of those was below 0.0001.
