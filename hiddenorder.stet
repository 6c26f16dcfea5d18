// Directs undirected edges so that they form a consistent ranking, and finds two lists whose
// agreements reproduce it.

pub module

import ./core/graph as graphs

pub type Graph = graphs.Graph
pub type BadPair = graphs.BadPair
pub type Arc = graphs.Arc
