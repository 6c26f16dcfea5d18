// Converts between the package's arcs and the model's pairs.

import hiddenorder { Arc }
import ./model { Pairs }

pub fn as_arcs(pairs: Pairs) -> List<Arc> { pairs.map(((from, to)) => Arc { from, to }) }

pub fn as_pairs(arcs: [Arc]) -> Pairs { arcs.map(arc => (arc.from, arc.to)) }
