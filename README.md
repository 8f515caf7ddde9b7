# thinning
This Stet package shrinks a dense, weighted graph, such as one of traffic or similarity, so that it's cheaper to analyze. It keeps a random fraction of the edges and scales up their weights, so that the weight crossing any cut stays close to the original. Edges with few alternatives are protected, and what was connected stays connected.

## Thinning a graph
Add the package to your project with `stet add PATH_TO_THIS_FOLDER graphs/thinning`. Then give `thin` a graph, a budget of edges and a seeded generator.

```stet
import random
import graphs/thinning { Edge, Graph, cut_weight, thin }

fn main() {
  // Nodes 0 to 49 are all joined to each other, and node 50 hangs on by one edge.
  var edges: List<Edge> = [Edge { a: 0, b: 50, weight: 0.5 }]
  for a in 0..50 {
    for b in a + 1..50 { edges.push(Edge { a, b, weight: 1.0 }) }
  }

  graph = Graph.new(51, edges)
  var rng = random.new(7)
  thinned = thin(graph, 400, edit rng)

  Console.print("{thinned.edges.size} of {graph.edges.size} edges")  // 400 of 1226 edges
  Console.print("{thinned.chances[0]}")  // 1, since that edge has no alternative
  Console.print("{cut_weight(thinned.edges, [50])}")  // 0.5, as in the original
  Console.print("worst error: {thinned.worst_error().to_fixed(2)}")  // worst error: 0.43
}
```

| In the result | What it is |
|-|-|
| `edges` | The smaller graph, on the same nodes, with its new weights. |
| `sources` | The index that each of those edges has in the original. |
| `chances` | The chance that each of the original's edges had of being kept. |
| `trial_cuts` | The cuts around each node, around the clusters that were found, and around 16 random halves. Each has its `kind`, the nodes on its `side`, its `original` and `thinned` weights, and its `error`, where -0.1 means 10% too light. |
| `worst_error()` | The size of the largest of those errors. |

The result has exactly `budget` edges, or all of them if there are fewer. The *least budget* holds any pinned edges, the fewest others that connect what was connected, and one more if any are left. A smaller one fails with `BudgetTooSmall { needed }`. One edge for each node and one for each pin is always accepted.

To see this compared with dropping edges evenly, run `stet run demo/main.stet` in this folder.

## The other calls
| Call | What it does |
|-|-|
| `Graph.new(node_count, edges)` | Checks an undirected graph whose nodes are numbered from 0. Loops, repeated edges and weights of 0 are fine. It fails with `InvalidGraph` for an unknown node, a weight that isn't from 0 to 1e289, or more than 2^30 nodes or edges. |
| `cut_weight(edges, side)` | Weighs a cut of your own, in either graph. |
| `thin_steadily(graph, budget, edit rng)` | Thins with the same chances and refusals as `thin`, but each node keeps very nearly its own weight, not counting loops. |
| `promised_errors(graph, budget)` | Gives the most that `thin_steadily` can put each node's weight off, either way and for any seed, rounding included. It refuses the same budgets. |
| `budget_for(graph, tolerance)` | Finds a budget at which no promise is over the tolerance, where 0.1 means 10%. It fails with `InvalidTolerance` if that's negative or not a number. |
| `PinnedGraph.new(graph, pins)` | Pins edges by their indexes, leaving `graph` as it was. Its methods are `thin`, `thin_steadily`, `promised_errors` and `budget_for`. It fails with `NoSuchEdge { index }` for the first number that isn't an edge's index. |

Choose the steady draw if the nodes' weights matter, or if you need a guarantee. `thin` is faster, and as good for large cuts. With equal traffic among 400 places, thinned to 8,000 edges, a typical place is 8.5% off by `thin` and 1.1% off by `thin_steadily`. A typical half is 0.9% off by either.

A pinned edge is always kept at its original weight, and takes one place in the budget. Any edge can be pinned, and that pins no other between the same nodes. The order of the pins doesn't matter, nor do repeats. This program pins three edges, and finds its budget from a tolerance.

```stet
import random
import graphs/thinning { Edge, Graph, PinnedGraph }

fn main() {
  var edges = List<Edge>()
  for a in 0..400 {
    for b in a + 1..400 { edges.push(Edge { a, b, weight: 1.0 }) }
  }

  graph = Graph.new(400, edges)
  toll_roads = [0, 57, 12_000]
  pinned = PinnedGraph.new(graph, toll_roads)
  budget = pinned.budget_for(0.1)  // No place may be more than 10% off.
  var rng = random.new(7)
  thinned = pinned.thin_steadily(budget, edit rng)

  Console.print("{thinned.edges.size} of {graph.edges.size} edges")  // 6415 of 79800 edges
  Console.print("{toll_roads.map(road => thinned.chances[road])}")  // [1, 1, 1]

  // The tolerance doesn't cover larger cuts, so look at all of the trial cuts too.
  Console.print("worst error: {thinned.worst_error().to_fixed(3)}")  // worst error: 0.058
}
```

## Warnings and limits
- **Only single nodes are promised anything, and only by the steady draw.** A cut that wasn't tried may be further off than `worst_error()`. Errors shrink roughly with the square root of the budget, and single nodes usually have the largest.
- **Don't draw again until the errors look good,** since choosing among draws changes the expected weights. Raise the budget, or use the steady draw.
- **A budget near the least gives large errors,** with or without pins. Equal traffic among 400 places needs 400 edges, but a typical half is then 99% off, and still 11% at 450. Single nodes can be further off there than if edges were dropped evenly.
- **A light pin can cost a heavy link its certainty.** If a pin of weight 0 connects two towns, the least budget nearly always drops the heavy edge beside it. Every two more places make one such link certain again, heaviest first.
- **Near-duplicate nodes can let a poor graph meet a tolerance.** If 400 places are paired by edges 100,000 times as heavy as the rest, a tolerance of 0.1 takes only 423 edges, and `worst_error()` is about 730%. With 8,000 edges it's under 5%.
- **A promise is the worst case,** which is the weight of one or a few of the node's kept edges, however nearly certain they are. So if a node has only a few dozen edges, a tolerance of 10% can take nearly all of the graph.
- **A promise can rise with the budget,** though rarely. If you round a budget up, check `promised_errors` again.
- **Not every thin connection is protected from luck.** If some roads are the only way between two towns, and their chances add up to 8.41, both draws keep 8 or 9 of them. That doesn't hold if there's any other way, as in a ring, even one that weighs nothing. Nor does it hold if the roads are nearly as strong as the streets, by the strengths in "How it works". Towns of 50 places with streets of weight 1 are covered if 20 roads of weight 1 join them, but usually not if 30 do. Uneven traffic needs a wider margin.
- **Weights below 1e-308 have too few digits to be scaled up truly.** They're accepted, and the promises allow for them.
- **A seed gives the same answers only within one version,** so renew any that you've recorded when you upgrade. The two draws keep different edges for the same seed.
- **Each node costs about 170 bytes,** even with no edges, so number them without large gaps. For a million edges, `thin` and `promised_errors` take about 0.5 s, and the steady draw and `budget_for` take 1 to 4 s. For ten million, `thin` takes 4 to 9 s and about 1 GB.

## How it works
1. It peels off spanning forests, heaviest edges first, with nearly equal weights as ties (src/forests.stet). The first forest is always kept, unless pins stand in for some of it at a tight budget (src/pins.stet).
2. An edge of weight w in forest k has a *strength* of k × w. The heavier edges between two clusters are also judged together, by their total weight (src/strengths.stet). A *cluster* is a single node, or a set of nodes held together by edges that are all stronger than any that leaves it (src/clusters.stet).
3. An edge's *share* is its weight over the strength that joins its ends (src/ratings.stet). The rest of the budget becomes chances in proportion to the shares, up to 1 (src/chances.stet).
4. A draw picks edges with exactly those chances, settling those between each two clusters first (src/lottery.stet). The steady draw also balances each node's edges against each other (src/lines.stet and src/halving.stet).

## What's proved and what's only tested
What's proved holds for every graph, list of pins, budget and seed, and for both draws. The claims are in thinning.stet, and the tests of each rule are in tests/.

**The edges that are kept.** It's proved that the result has exactly the original's components, and that each of its edges is a different one of the original's. An edge whose loss would split the graph is proved to be there at its original weight, with a chance of 1.

**Expected weights.** It's proved that both draws report the same chances, that none is 0, and that each is exactly the edge's chance of being kept. A kept edge's weight is divided by its chance, so its expected weight is the original, apart from rounding.

**The budget.** It's proved that the result has as many edges as the budget allows. The draws and `promised_errors` refuse just the budgets below the least, give it as `needed`, and take no random numbers when they refuse.

**Pins.** It's proved that just the given edges are pinned, and that each is kept at its original weight with a chance of 1. `PinnedGraph.new` and `Graph.new` are proved to refuse just what the table says. That the pins' order, their repeats and an empty list change no result is only tested, as is the way that pins share a tight budget with the first forest. Of that, it's proved only that choosing the certain edges leaves the others at least half of the places above the least budget, rounded down.

**The errors that you're shown.** It's proved that each trial cut has its real weights and error, and that with two or more nodes they include each node and 16 halves. `cut_weight` is proved to add up just the edges that cross its cut, and `worst_error()` to be the largest error's size, if none is NaN. It's only tested that the right clusters are tried, that the halves are equally likely, and that the weights and errors are finite and close to the exact ones.

**Promises. That the steady draw keeps its promises, and so stays within your tolerance, is only tested.** The tests try every budget of generated graphs, search for the worst random numbers, and check that the promises are finite and not negative. It's proved only that each node has a promise, which is 0 if each of its edges is certain, weighs nothing or is a loop.

**Tolerances.** It's proved that `budget_for` refuses just the tolerances that the table says. Its budget is accepted, is at most the number of edges, and has no promise over the tolerance. With one edge fewer, the budget is refused or some promise is over. An infinite tolerance gives the least budget.

**Close cuts. That cuts stay close is only tested.** The proofs would allow any chances that are above 0, keep the components and add up to the budget. The forests, shares and chances are compared with slow, plain versions. The errors, promises and budgets for a tolerance are held to limits on several shapes of traffic. Other tests check that nearly equal weights are ties, and that edges about as replaceable get chances about in proportion to their weights. Of the ties, it's proved only that sorting puts each edge before every lighter one of half its weight or less.

**Thin connections.** That the only edges between two clusters are kept as their chances add up, rounded, is only tested. The tests use generated towns, with shuffled nodes and edges and any pins.

**Speed and size.** It's proved that no call panics unless memory runs out, and that the draws, `promised_errors` and `budget_for` always end. `stet add` notes seven loops that may not end, but the claims rule that out. Speed is only tested: test/large.sh allows each call 10 s on a million edges. The limit of 2^30 has never been run.

The proofs stop in three places:
- They suppose that each random number is fair and independent, which a seeded generator only imitates. Each draw is also described twice, once to follow a generator and once to average over all of its rolls (src/fairness.stet and src/halving_fairness.stet). That the two agree is for a reader to check, though tests put small draws through every roll.
- They put no bound on rounding. A trial cut's weights are sums in some order, so their last digits may differ from `cut_weight`'s.
- They take Stet's libraries at their word, including one claim about sorting that nothing proves.
