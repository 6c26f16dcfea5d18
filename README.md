# hiddenorder

Directs undirected edges so that they form a consistent ranking, and finds two lists whose agreements reproduce it.
