# thinning
A Stet package that keeps a random, reweighted fraction of a graph's edges, so that cut sizes stay close to the original. Edges with many alternatives are kept with a low chance and scaled up, and edges with few are protected.

## Using it
Add it to your project with `stet add PATH_TO_THIS_FOLDER graphs/thinning`, and then:

```stet
import random
import graphs/thinning { Edge, Graph, cut_weight, thin }

fn main() {
  // Nodes 0 to 49 are all joined to each other, and node 50 hangs on by one edge.
  var edges: List<Edge> = [Edge { a: 0, b: 50, weight: 0.5 }]
  for a in 0..50 {
    for b in a + 1..50 { edges.push(Edge { a, b, weight: 1.0 }) }
  }

  graph = Graph.new(51, edges)
  var rng = random.new(7)
  thinned = thin(graph, 400, edit rng)

  Console.print("{thinned.edges.size} of {graph.edges.size} edges")  // 400 of 1226 edges
  Console.print("{thinned.chances[0]}")  // 1, since that edge has no alternative
  Console.print("{cut_weight(thinned.edges, [50])}")  // 0.5, as in the original
  Console.print("worst error: {thinned.worst_error().to_fixed(2)}")  // worst error: 0.43
}
```

| Call | What it does |
|-|-|
| `Graph.new(node_count, edges)` | Checks an undirected graph whose nodes are numbered from 0. Loops, repeated edges and weights of 0 are fine. It fails with `InvalidGraph` for an unknown node, a weight that isn't from 0 to 1e289 (more could overflow when it's scaled up), or more than 2^30 nodes or edges. |
| `thin(graph, budget, edit rng)` | Keeps exactly `budget` edges, or all of them if there are fewer. It fails with `BudgetTooSmall { needed }` if the budget can't hold a spanning forest and give the other edges a chance. One edge for each node is always accepted. |
| `thin_steadily(graph, budget, edit rng)` | The same, with the same chances and refusals, but each node keeps very nearly its own weight. |
| `promised_errors(graph, budget)` | For each node, the most that `thin_steadily` can put its weight off, either way and for any seed, where 0.1 means 10%. It refuses the same budgets. |
| `budget_for(graph, tolerance)` | A budget at which no promise is over the tolerance. With one edge fewer, some promise would be, or the budget would be refused. It fails with `InvalidTolerance` if the tolerance is negative or not a number. |
| `PinnedGraph.new(graph, pins)` | Pins edges, so that they're always kept. The four calls above are its methods too. It fails with `NoSuchEdge { index }` for the first number in `pins` that isn't an index of `graph.edges`. |
| `cut_weight(edges, side)` | Weighs a cut of your own, in either graph. |

| In the result | What it is |
|-|-|
| `edges` | The smaller graph, on the same nodes, with its new weights. |
| `sources` | The index that each of those edges has in the original. |
| `chances` | The chance that each of the original's edges had of being kept. |
| `trial_cuts` | The cuts around each node, around the clusters that were found, and around 16 random halves. Each has its `kind`, the nodes on its `side`, its `original` and `thinned` weights, and its `error`, where -0.1 means 10% too light. |
| `worst_error()` | The size of the largest of those errors. |

`thin` promises no size of error, and a cut that wasn't tried may be further off. Its errors shrink roughly with the square root of the budget, and single nodes usually have the largest. If they're too large, raise the budget or use the steady draw. Don't draw again until they look good, since choosing among draws changes the expected weights.

**Any budget near the least gives large errors,** with or without pins, since a few edges have to stand for all those that aren't certain. Equal traffic among 400 places needs 400 edges, but a typical random half is then 99% off, and still 11% at 450. Single nodes can be further off there than if edges were dropped evenly.

The same graph, pins, budget and seed give the same answers, but only within one version of this package. The chances, kept edges, cluster cuts, promises and budgets for a tolerance can differ from an earlier version's, so renew any that you've recorded when you upgrade.

demo/main.stet thins the traffic of three towns, and compares that with dropping edges evenly. Run it with `stet run demo/main.stet`.

### Thin connections
**If the edges between two clusters are the only way from one to the other, both draws keep as many of them as their chances add up to, rounded up or down.** So if the chances of 30 roads between two towns add up to 8.41, you get 8 or 9 of them. That holds for towns in a row, a star or any other tree, with any pins, and however the nodes are numbered and the edges are listed. It doesn't hold for two towns with any other way between them, as in a ring.

A cluster is a single node, or a set of nodes held together by edges that are all stronger than any edge that leaves it. The strengths are the package's own estimates (see "How it works"). In a town with equal traffic between each two places, they come to a little under half of a place's weight. So towns of 50 places with streets of weight 1 are clusters if 20 roads of weight 1 join them, but usually not if 30 do. Uneven traffic needs a wider margin.

### From a tolerance to a thinned graph
```stet
import random
import graphs/thinning { Edge, Graph, budget_for, promised_errors, thin_steadily }

fn main() {
  // There's equal traffic between each two of 400 places.
  var edges = List<Edge>()
  for a in 0..400 {
    for b in a + 1..400 { edges.push(Edge { a, b, weight: 1.0 }) }
  }

  graph = Graph.new(400, edges)
  budget = budget_for(graph, 0.1)  // No place may be more than 10% off.
  promises = promised_errors(graph, budget)
  var rng = random.new(7)
  thinned = thin_steadily(graph, budget, edit rng)

  errors = thinned.trial_cuts[..400].map(cut => cut.error.abs())  // The first cuts are the nodes'.
  Console.print("{thinned.edges.size} of {graph.edges.size} edges")  // 6413 of 79800 edges
  Console.print("largest promise: {(promises.max() else 0.0).to_fixed(3)}")  // largest promise: 0.100
  Console.print("worst place: {(errors.max() else 0.0).to_fixed(3)}")  // worst place: 0.065

  // The tolerance doesn't cover larger cuts, so look at all of the trial cuts too.
  Console.print("worst cut: {thinned.worst_error().to_fixed(3)}")  // worst cut: 0.065
}
```

**Only single nodes are promised anything, and only in the steady draw.** A cut around two or more nodes has no limit. A node's weight is the cut around it, so loops don't count. Its promise covers the rounding in its trial cut's `error`, even for weights below 1e-308.

**Near-duplicate nodes can let a poor graph meet the tolerance.** Give the example's edges (0, 1), (2, 3) and so on a weight of 100,000. Each place's weight is then nearly all in one certain edge, so a tolerance of 0.1 takes only 423 edges. No place is over 7% off, but for each of 20 seeds the worst trial cut is about 730% off. `worst_error()` shows that, and the cure is a larger budget: with 8,000 edges, it's under 5%.

A promise is the worst case, and a typical error is far smaller. It's 0 if each of the node's edges is certain, weighs nothing or is a loop. Otherwise it's the weight of one or a few of the node's kept edges, however nearly certain they are. So if a node has only a few dozen edges, a tolerance of 10% can take nearly all of the graph.

### Pinning edges
```stet
import random
import graphs/thinning { Edge, Graph, PinnedGraph }

fn main() {
  var edges = List<Edge>()
  for a in 0..400 {
    for b in a + 1..400 { edges.push(Edge { a, b, weight: 1.0 }) }
  }

  graph = Graph.new(400, edges)
  toll_roads = [0, 57, 12_000]  // These are places in the list of edges, counting from 0.
  pinned = PinnedGraph.new(graph, toll_roads)

  var rng = random.new(7)
  thinned = pinned.thin_steadily(8000, edit rng)
  Console.print("{thinned.edges.size} edges")  // 8000 edges
  Console.print("{toll_roads.map(road => thinned.chances[road])}")  // [1, 1, 1]
  Console.print("{thinned.edges[0].weight}")  // 1, as in the original
}
```

`pinned.thin(budget, edit rng)`, `pinned.promised_errors(budget)` and `pinned.budget_for(tolerance)` work in the same way. A `PinnedGraph` borrows its graph and doesn't change it, so `thin(graph, …)` still pins nothing.

A pinned edge is in every result at its original weight, with a chance of 1, and takes one place in the budget. Any edge can be pinned, even a loop or one of weight 0. The order of the pins doesn't matter, nor do repeats, and an empty list is the same as no pins.

The budget has to hold the pins, enough other edges to connect what was connected, and one more if any are left. Otherwise the call fails with `BudgetTooSmall { needed }`. One edge for each node and one for each pin is always accepted.

Allow well more than that. Near the least budget the errors are large, and **a light pin can cost a heavy link its certainty.** If two towns are joined by an edge of weight 1,000 and a pinned one of weight 0, the pin is enough to connect them, so at the least budget the heavy edge is nearly always dropped. Larger budgets make such links certain again, heaviest first, at one for every two more places.

### Which draw to choose
Choose `thin_steadily` if the nodes' weights matter, as when you divide by them, or if you need a guarantee. Choose `thin` if only larger cuts matter and you want the speed. For the same seed, the two keep different edges.

| 400 places with equal traffic, thinned to 8,000 edges, over 20 seeds | `thin` | `thin_steadily` |
|-|-|-|
| A typical place's error | 8.5% | 1.1% |
| The worst place's error | 60% | 6% |
| The largest promise | none | 8% |
| A typical random half's error | 0.9% | 0.9% |

## How it works
1. It peels off spanning forests, heaviest edges first, until no edge is left (src/forests.stet). Nearly equal weights count as ties, whatever their unit, so the first forest may not be the very heaviest. With no pins, it's always kept. Pins are always kept too, and at the least budget they stand in for as many of its edges as they can, lightest first. Half of the places above that budget, rounded up, make those certain again, heaviest first (src/pins.stet).
2. An edge of weight w in forest k has a strength of k × w, and any cut between its ends weighs at least half of that, since its ties may be lighter than it is. That overlooks its lighter alternatives, so the heavier edges between two clusters are also judged together, by their total weight (src/strengths.stet). Chaining those strengths gives each edge a share, and no edge is more than twice its share of any cut (src/clusters.stet).
3. The rest of the budget becomes chances in proportion to those shares, up to 1 (src/chances.stet).
4. Pivotal sampling picks exactly that many edges with exactly those chances (src/lottery.stet), and each one's weight is divided by its chance. Clusters merge two at a time, along the strongest edges first, and the edges between each two are drawn among themselves first.

The steady draw differs only in step 4. It stands each node's edges in a few lines, by the weights that they'd have if they were kept (src/lines.stet). Then it rounds the chances one binary digit at a time, with neighbors in a line going opposite ways (src/halving.stet). That leaves each line off by less than its heaviest edge, and a node's promise adds those up. `budget_for` searches the budgets by bisection.

For `thin`, a million edges take about 0.5 s, and ten million take 4 to 9 s and about 1 GB, as measured by bench/main.stet. For a million, `promised_errors` takes about as long, `budget_for` 1 to 3 s and `thin_steadily` 1 to 4 s. Each node costs about 170 bytes too, even if it has no edges, so number the nodes without large gaps.

## What's proved
These rules hold for every graph, list of pins, budget and seed. No call panics, unless memory runs out, and the draws, `promised_errors` and `budget_for` always end.

The least budget is the number of pins, plus the fewest other edges that it takes to connect what was connected, plus 1 if any edges are left. With no pins, that's nodes − components + 1, or the number of edges if that's smaller. `thin`, `thin_steadily` and `promised_errors` refuse just the budgets below it, and give it as `needed`. A refused call takes no random numbers.

`thin` and `thin_steadily` report the same chances, and in both:
- The result has exactly the original's connected components.
- Each of its edges is a different one of the original's, with its weight divided by its reported chance. No edge's reported chance is 0.
- Each edge's reported chance is exactly its chance of being kept, over all the rolls that the draw could have had. So its expected weight is its original weight, apart from the rounding of that division.
- An edge that's pinned, or whose loss would split the graph, has a chance of 1, and is there at its original weight.
- The result has exactly as many edges as the budget, or as the original if that's fewer.
- Each trial cut's two weights are the sums of the edges that cross it in the two graphs, each taken once, and its error is worked out from those. With two or more nodes, the trial cuts include each node and 16 halves.

**That the steady draw keeps its promises, and so stays within your tolerance, is only tested.** This much is proved of them:
- `promised_errors` has a number for each node. It's 0 if each of the node's edges is pinned, is certain, weighs nothing or is a loop.
- `budget_for` refuses just the tolerances that are negative or not a number. Its budget is accepted, is at most the number of edges, and has no promise over the tolerance. With one edge fewer, the budget is refused or some promise is over. An infinite tolerance gives the least budget. A promise can rise with the budget, though that's rare, so check `promised_errors` again if you round the budget up.

It's also proved that:
- `Graph.new` accepts just the graphs described in the table of calls.
- `PinnedGraph.new` pins just the edges that it's given, once each. It refuses just the lists with a number that isn't an edge's index, and names the first such number.
- When the certain edges are chosen, the others are left at least half of the places above the least budget, rounded down. That the chances follow this choice is only tested.
- `cut_weight` adds up just the edges that cross its cut.
- `worst_error` is the largest of the errors' sizes, if none is NaN.
- When the edges are sorted for peeling, each comes before every lighter one of half its weight or less. That the forests follow this order is only tested.

### Where the proofs stop
- **The chances suppose that each roll of `Rng.below` is fair, and independent of the others.** A seeded generator only imitates that. src/fairness.stet describes `thin`'s draw as a tree of duels twice, once to follow a generator's rolls and once to average over all of them, and src/halving_fairness.stet does the same for the steady draw's coins. Each real draw is proved equal to the first. That the two describe the same tree is for a reader to check, though a test also puts small draws through every possible roll.
- **Floats round.** A trial cut's weights are proved to be sums in some order, so their last digits may differ from `cut_weight`'s. No bound on rounding is proved, and a weight below 1e-308 has so few digits that dividing it can be noticeably off.
- **Stet's libraries are taken at their word,** including one claim about sorting that nothing proves.

`stet add` notes seven loops that may not end, since it doesn't use the claims. They're all proved to end. Apart from the checks of its input, the package relies on no check at run time.

## What's only tested
- **That no node is further off than it was promised,** and that the promises are finite and not negative. The argument is at the top of src/lines.stet and src/halving.stet, and the prover hasn't checked it. Small draws go through every possible coin to check each line's count of winners, and a search looks for the worst coins for a node. The promises are also checked at every budget of generated graphs, on weights where rounding is most of the error, and on a million edges.
- That the steady draw's errors and promises are small, and so the budgets for a tolerance. They're held to limits on six shapes of traffic among 400 places.
- **That cuts stay close.** The proofs would allow any chances that are above 0, keep a spanning forest and add up to the budget. The forests, shares and chances are compared with slow, plain versions (src/plain.tests), both alone and through `thin`. With up to 100,000 edges, the chances are also compared with exact fractions. On one graph of uneven cliques, the errors are held to limits, and compared with an even coin's. They're also held to limits on several shapes of traffic among 400 places.
- **That edges which are the only way between two clusters are kept in the number that their chances add up to, rounded.** Both draws are checked on generated towns that are known beforehand, in trees with and without a ring, with shuffled nodes and edges and any pins. They're also checked at each merge that a plain version finds. That such edges are drawn as one group is checked on every cut of small graphs.
- That an empty list of pins, their order and their repeats change no result.
- Which of the first forest's edges are certain beside the pins, and that the other edges' chances follow their shares. Those are compared with a plain version. The promises are checked with generated pins at every budget, and the random halves are held to a limit at three tight budgets.
- That nearly equal weights count as ties. The proofs would allow a strict order. On generated graphs whose weights are within 1% of each other, no node may expect over twice the average number of edges.
- That edges which are about as replaceable get chances about in proportion to their weights. On generated graphs with a few larger places, or heavier roads between two towns, none outside the first forest may get over twice another's chance for its weight.
- That no edge is more than twice its share of a cut, on every cut of small graphs.
- Which clusters are tried as cuts, against a plain version that's given the edges' strengths, and that each half of the nodes is equally likely, by counting thousands of them on small graphs.
- That the weights and errors are finite, and that the sums are close to the exact ones.
- Speed and size. test/large.sh runs both draws, the promises and the search for a budget on graphs of a million edges, one of them with pins too, and allows each 10 s. The limit of 2^30 has never been run.
