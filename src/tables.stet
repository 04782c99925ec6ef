// Tables of all the symbols of one kind up to some spin. Symbols that a symmetry relates share an
// entry, and those that break a selection rule need none.

import ./catalog { Catalog }
import ./doubles { is_same_number }
import ./layout { Layout }
import ./nine_j { NineJ }
import ./shape { Shape }
import ./spin { Spin }
import ./square { Square }
import ./symbol { Standard, Symbol }
import ./three_or_six_j { ThreeOrSixJ }
import ./value { Value }

pub type Kind = three_j | six_j | nine_j

// Either of these takes about a gigabyte.
const default_max_floats = 100_000_000
const default_max_values = 5_000_000

// The table would have had more entries than its caller allowed.
pub data TooLarge { max_entries: Size }

TooLarge is Shown {
  fn text(self) -> Text {
    "the table needs more than max_entries, which is {@max_entries}"
  }
}

// Says which entry is whose.
type Index = shapes(Layout) | squares(Catalog)

pub type FloatTable { index: Index, entries: List<F64> }
  claim every shape: Shape {
    if @index is :shapes(layout) and layout.has(shape) and float_of_shape(shape) returns entry {
      layout.finds(@entries, shape, entry)
    }
  }

  claim if @index is :squares(catalog) { @entries.size == catalog.size() }
  claim every square: Square {
    if @index is :squares(catalog)
        and catalog.has(square)
        and float_of_square(square) returns entry {
      catalog.finds(@entries, square, entry)
    }
  }

pub type ExactTable { index: Index, entries: List<Value> }
  claim every shape: Shape {
    if @index is :shapes(layout)
        and layout.has(shape)
        and ThreeOrSixJ { shape }.exact() returns entry {
      layout.finds(@entries, shape, entry)
    }
  }

  claim if @index is :squares(catalog) { @entries.size == catalog.size() }
  claim every square: Square {
    if @index is :squares(catalog)
        and catalog.has(square)
        and NineJ { square }.exact() returns entry {
      catalog.finds(@entries, square, entry)
    }
  }

// Says that the table was made for this kind and this spin.
pub spec fn FloatTable.is_for(self, kind: Kind, max_spin: Spin) -> Bool {
  @index.is_for(kind, max_spin)
}

pub spec fn ExactTable.is_for(self, kind: Kind, max_spin: Spin) -> Bool {
  @index.is_for(kind, max_spin)
}

// Says that the table has an answer for this symbol. laws/tables.stet says which those are, by
// their spins.
pub spec fn FloatTable.holds(self, symbol: Symbol) -> Bool { @index.holds(symbol) }
pub spec fn ExactTable.holds(self, symbol: Symbol) -> Bool { @index.holds(symbol) }

// Works out every symbol of this kind in which no three coupled spins total more than 3 * max_spin.
// That includes all those with no spin above max_spin.
pub fn FloatTable.new(
  kind: Kind,
  max_spin: Spin,
  max_entries: Size = default_max_floats,
) -> FloatTable fails TooLarge {
  require max_spin.twice >= 0

  claim if succeeds { result.is_for(kind, max_spin) }

  index = index_for(kind, max_spin, max_entries) else fail TooLarge { max_entries }
  entries = match index {
    :shapes(layout) => layout.fill(shape => float_of_shape(shape))
    :squares(catalog) => catalog.fill(square => float_of_square(square))
  }

  FloatTable { index, entries }
}

// Holds the same symbols as `FloatTable.new` does.
pub fn ExactTable.new(
  kind: Kind,
  max_spin: Spin,
  max_entries: Size = default_max_values,
) -> ExactTable fails TooLarge {
  require max_spin.twice >= 0

  claim if succeeds { result.is_for(kind, max_spin) }

  index = index_for(kind, max_spin, max_entries) else fail TooLarge { max_entries }
  entries = match index {
    :shapes(layout) => layout.fill(shape => ThreeOrSixJ { shape }.exact())
    :squares(catalog) => catalog.fill(square => NineJ { square }.exact())
  }

  ExactTable { index, entries }
}

// Returns what `symbol.to_float()` would. Returns none for an allowed symbol that's too large or of
// another kind, such as a Clebsch-Gordan coefficient.
pub inline fn FloatTable.get(self, symbol: Symbol) -> F64? {
  claim (result is not none) == @holds(symbol)
  claim if result is some(found) and symbol.to_float() returns float {
    is_same_number(found, float)
  }

  :allowed(allowed) = symbol.form else return 0.0
  entry = @entries[try @index.place_of(allowed.standard)]

  // Subtracting keeps a zero positive.
  if allowed.is_negated { 0.0 - entry } else { entry }
}

// Returns what `symbol.exact()` would, or none where `FloatTable.get` does.
pub fn ExactTable.get(self, symbol: Symbol) -> Value? {
  claim (result is not none) == @holds(symbol)
  claim if result is some(found) and symbol.exact() returns value { found == value }

  match symbol.form {
    :forbidden(rule) => Value.forbidden(rule)
    :allowed(allowed) => {
      entry = @entries[try @index.place_of(allowed.standard)]
      entry.negated_if(allowed.is_negated)
    }
  }
}

// Returns the number of entries that are stored.
pub fn FloatTable.size(self) -> Size { @entries.size }

// Returns the number of entries that are stored.
pub fn ExactTable.size(self) -> Size { @entries.size }

fn index_for(kind: Kind, max_spin: Spin, max_entries: Size) -> Index? {
  max_perimeter = 3 * max_spin.twice / 2
  match kind {
    :three_j => Index.shapes(try Layout.new(:three_j, max_perimeter, max_entries))
    :six_j => Index.shapes(try Layout.new(:six_j, max_perimeter, max_entries))
    :nine_j => Index.squares(try Catalog.new(max_perimeter, max_entries))
  }
}

inline fn float_of_shape(shape: Shape) -> F64 { ThreeOrSixJ { shape }.nonzero_float() else 0.0 }
inline fn float_of_square(square: Square) -> F64 { NineJ { square }.nonzero_float() else 0.0 }

// Scaling a stored double by a weight would round it twice, so weighted symbols aren't looked up.
inline fn Index.place_of(self, standard: Standard) -> Size? {
  match (standard, self) {
    (:three_or_six_j(symbol), :shapes(layout)) if symbol.weights == [1, 1] => {
      layout.place_of(symbol.shape)
    }
    (:nine_j(symbol), :squares(catalog)) if symbol.weights == [1, 1, 1, 1] => {
      catalog.place_of(symbol.square)
    }
    else => none
  }
}

spec fn Index.is_for(self, kind: Kind, max_spin: Spin) -> Bool {
  max_perimeter = 3 * max_spin.twice / 2
  match self {
    :shapes(layout) => {
      kind == (if layout.formula == :three_j { Kind.three_j } else { Kind.six_j })
        and layout.max_perimeter == max_perimeter
    }
    :squares(catalog) => kind == :nine_j and catalog.max_perimeter == max_perimeter
  }
}

spec fn Index.holds(self, symbol: Symbol) -> Bool {
  :allowed(allowed) = symbol.form else return true
  match (allowed.standard, self) {
    (:three_or_six_j(ThreeOrSixJ { shape, weights }), :shapes(layout)) => {
      weights[0] == 1 and weights[1] == 1 and layout.has(shape)
    }
    (:nine_j(NineJ { square, weights }), :squares(catalog)) => {
      (every weight in weights { weight == 1 }) and square.perimeter() <= catalog.max_perimeter
    }
    else => false
  }
}
