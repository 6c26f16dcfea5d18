// Directs undirected edges so that they form a consistent ranking, and finds two lists whose
// agreements reproduce it.

pub module

import ./core/graph

pub type Graph = graph.Graph
pub type BadPair = graph.BadPair
