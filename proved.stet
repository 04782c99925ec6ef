// The laws that the package promises, with a file for each subject:
//
//   laws/values.stet           Exact values are those of the textbook formulas.
//   laws/selection_rules.stet  A forbidden symbol names the first rule that it breaks.
//   laws/symmetries.stet       Symmetric symbols agree exactly, with the proper sign.
//   laws/products.stet         Products and roots are exact, in any order and grouping.
//   laws/tables.stet           A table holds just the symbols of its kind and size.
//
// Each `pub proof fn` is a law, and its claims are the promise. laws/terms.stet defines the words
// that they share, and laws/proofs/ has only lemmas. The package's users can't import this file.

part laws/values, laws/selection_rules, laws/symmetries, laws/products, laws/tables, laws/terms
part laws/proofs/values, laws/proofs/three_j_sums, laws/proofs/nine_j_forms, laws/proofs/products

import ./src/doubles { is_same_number }
import ./src/factorial { factorial }
import ./src/nine_j as sums { NineJ }
import ./src/racah { Bounds, Nine, Triple, factorials_of }
import ./src/rational { Rational }
import ./src/rule { Rule }
import ./src/shape as shapes { of_three_j }
import ./src/spin { Spin }
import ./src/square { Order, Square, Symmetry }
import ./src/symbol { Allowed, Symbol, form_of }
import ./src/tables { ExactTable, FloatTable, Kind }
import ./src/value { Value, is_value }
import ./wigner { clebsch_gordan, four_spin_recoupling, nine_j, recoupling, six_j, sqrt, three_j }
