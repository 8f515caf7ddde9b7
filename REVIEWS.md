# Reviews

## 2027-01-09, at e4199ab (a second look, where the last review didn't)
**One bug found.** It costs accuracy, and breaks none of the rules that must always hold. The package was tried from projects that add it by `stet add`, which aren't committed.

- How the chances fall when a few places are larger than the rest, and on sizes with a normal or log-normal spread, against dropping edges evenly.
- Whether either draw leaves a pattern, on 23 regular graphs such as lattices, a hypercube and weights that differ by as little as 1e-12. On about 15 cuts of each, neither draw was noticeably further off than a coin for each edge would be. Seed 0, which the package's own shuffles use, was like any other.
- Nine more graphs of a million edges, with narrow kernels, weights from 1e-320 to 1e288, deep hierarchies, or ten million nodes. No call took over 7 s.
- Thinning a result twice more, eight tasks that share one `PinnedGraph`, catching and printing the failures, and a caller's `stet run` and `stet release`.

### Bug: a few slightly larger places take half of the budget
**Input.** There are 400 places, and each two, a < b, are joined by an edge, listed in order of a and then b. Places 0 to 9 have size 1.5, the rest have size 1, and an edge weighs the product of its places' sizes. The budget is 8,000, with no pins. A "typical error" is the mean size of the single-node errors, over seeds 1 to 20.

**Right answer.** NOTES.md says that edges that are about as heavy, and about as replaceable, get about the same chance outside the first forest. Every edge here has 398 other paths of two steps, so a large place's edges should have about 1.5 times the others' chance. The ticket "weights that are nearly equal waste the budget" (e6e706c) called it a fault for a place to keep all 399 of its edges. For sizes from 1 to 2, it allowed a place 80 expected edges, and a typical error of 9.5%.

**What it did.** All 3,900 edges of weight 1.5 have a chance of 1, though the first forest has only 399 edges, and those of weight 1 have 0.053. So each large place keeps all of its edges, and the others can expect 31. `thin`'s typical error is 11.6%, against 8.5% with equal sizes and 11.9% for dropping edges evenly. The steady draw's doubles, from 1.2% to 2.4%.

- **Edges of just the same weight differ twelvefold.** Also give weight 1.5 to the edges (10, 11), (12, 13) and so on, to (398, 399). Outside the first forest those have a chance of 0.080, and the large places' edges of weight 1.5 have 0.993.
- **It can be worse than dropping evenly.** At a budget of 2,000, `thin`'s typical error on the first input is 27.9%, against 24.9%. That's five edges for each node, and README.md only warns of "barely more than" one.
- **One unrelated edge can bring it on.** Give each edge of places 0 to 9 a weight of 1.35, and the rest 1. No place expects over 53 edges, the typical error is 8.3%, and a tolerance of 0.1 takes 9,592 edges. Now change only edge (398, 399) to 2. Those figures become 399, 11.5% and 13,435.

### For the owner to decide
The last review's three points still stand. This one also follows the rules as they're written.

1. **Near-duplicate nodes let a tolerance be met by a useless graph.** Take 400 places with traffic of 1 between each two, but 100,000 on the edges (0, 1), (2, 3) and so on. A tolerance of 0.1 gives a budget of 431, and over 20 seeds no place is more than 4.6% off. But the cut around a pair is typically 140% off, and `worst_error()` is from 5.2 to 8.4. With 10,000 on those edges, the budget is 706, and a pair is typically 19% off. README.md does say that only single nodes are promised anything, and the trial cuts show it. But its example goes from a tolerance to a graph without looking at them. Should it check `worst_error()`, or should the tolerance cover clusters too?

## 2027-01-09, at 2e8796d (after pins were added)
**No bug found.** The package was tried through a caller that isn't committed.

- 130,000 random graphs of up to 16 nodes, most with random pins, at every budget: five million draws. They had loops, repeated edges, ties, and weights of 0, -0, 5e-324 and 1e289. No promise was broken. The refusals, sizes, components, pins, weights and budgets for a tolerance all agreed with a separate check, and the pins' order and repeats changed nothing.
- With no pins, all four calls gave the same answers as before pins were added, on 3,000 graphs. With pins, over 20,000 seeds, both draws kept each edge about as often as its chance says.
- Similarity, gravity, two-sided, hub and mostly-zero graphs of a few hundred nodes, and cuts that aren't among the trial cuts.
- Eighteen graphs of a million edges, such as paths, stars, grids, only loops, and every edge pinned. No call took over 1.3 s.
- The smallest and largest Int as pins and budgets, an empty graph, and README.md's three examples.

### For the owner to decide
These follow the rules as they're written, but could hurt a user. The worst is first.

1. **With pins, hundreds of accepted budgets give a useless graph.** Take 400 places with equal traffic, pin edges 0 to 398, and give a budget of 798. The pins already connect every place, but the first forest takes all but one of the other 399 places, as NOTES.md says. So one edge comes back 78,782 times too heavy, and over 20 seeds of either draw a typical random half is 99% off. With no pins, the same budget leaves it 4% off. Budgets of 400 and 600 are as bad, and so is 4,300 with 4,000 random pins. The trial cuts and the promises do show it. But README.md only warns about single nodes, and its "one edge for each node and one for each pin" is right at the end of this range. Should pins stand in for forest edges sooner, or should README.md say to allow much more?
2. **A pin of weight 0 can displace the only real link.** Join two cliques of 100 by an edge of weight 1,000 and a parallel one of weight 0. At a budget of 200 the heavy edge is certain. Pin the other, and 200 is still accepted, but the heavy edge has a chance of 0.005, so the cut between the cliques nearly always weighs 0. At 201 it's certain again. Should that budget be refused?
3. **A budget above `budget_for`'s can miss the tolerance.** Take two nodes and the edges (0, 0, 2), (1, 0, 1), (1, 1, 1e9), (0, 1, 1e-10) and (1, 1, 1e9). A tolerance of 0.3 gives 3, where the promises are 0.21, but at 4 they're 0.43. Someone who rounds the budget up wouldn't expect that. It's rare: among 1,500 small similarity graphs, the largest promise rose five times, and each of those was below 0.0001.
