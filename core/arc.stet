// An edge with a direction.
pub data Arc { from: Int, to: Int }

Arc is Shown {
  fn text(self) -> Text { "{@from}->{@to}" }
}

pub fn Arc.reversed(self) -> Arc { Arc { from: @to, to: @from } }

// They're sorted by `from`, and then by `to`.
pub spec fn is_sorted_without_repeats(arcs: [Arc]) -> Bool {
  every j in 0..arcs.size {
    every i in 0..j {
      arcs[i].from < arcs[j].from or arcs[i].from == arcs[j].from and arcs[i].to < arcs[j].to
    }
  }
}
