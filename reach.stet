// Estimates how many nodes lie within any distance of each node of a graph, from a small sketch for
// each node.

pub module

import ./edges

pub type Edge = edges.Edge
pub type Graph = edges.Graph
pub type GraphError = edges.GraphError
