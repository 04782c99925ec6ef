// Lemmas about a square's arrangements.

part of square

pub proof fn Square.keeps_triangles(self, symmetry: Symmetry) {
  claim @arranged(symmetry).nine().has_triads() == @nine().has_triads()
}
