// Keeps a random, reweighted fraction of a graph's edges, so that cut sizes stay close to the
// original.

pub module

import ./src/graphs

pub type Edge = graphs.Edge
pub type Graph = graphs.Graph
pub type InvalidGraph = graphs.InvalidGraph
