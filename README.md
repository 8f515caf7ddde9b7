# thinning
Keeps a random, reweighted fraction of a graph's edges, so that cut sizes stay close to the original.
