// Proves that no two rows tie, and that sorting a run once serves both rankings.
part of ranking

pub proof fn Ranking.is_total_order(self, a: NearMiss, b: NearMiss, c: NearMiss) {
  claim not @precedes(a, a)
  claim if a.terms != b.terms or a.receiver != b.receiver { @precedes(a, b) != @precedes(b, a) }
  claim if @precedes(a, b) and @precedes(b, c) { @precedes(a, c) }
}

pub proof fn rankings_agree_within_a_run(a: NearMiss, b: NearMiss) {
  claim if a.order == b.order {
    Ranking.closeness.precedes(a, b) == Ranking.order.precedes(a, b)
  }
}
