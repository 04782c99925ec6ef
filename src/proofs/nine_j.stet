// A lemma that the weights can be multiplied first.

part of nine_j

pub spec fn NineJ.weight(self) -> Rational {
  Rational { over: @weights[0] * @weights[1] * @weights[2] * @weights[3] }
}

pub proof fn NineJ.is_weighted(self) {
  claim @signed_square() == @square.summed_by(to_fewest_terms(@square)).times(@weight())
}
