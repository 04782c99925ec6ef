// Tables of all the symbols of one kind up to some spin. Symbols that a symmetry relates share an
// entry, and those that break a selection rule need none.

import ./layout { Layout }
import ./shape { Kind, Shape }
import ./spin { Spin }
import ./symbol { Allowed, Symbol }
import ./value { Value, is_same_number }

// Either of these takes about a gigabyte.
const default_max_floats = 100_000_000
const default_max_values = 5_000_000

// The table would have had more entries than its caller allowed.
pub data TooLarge { max_entries: Size }

TooLarge is Shown {
  fn text(self) -> Text {
    "the table needs more than max_entries, which is {@max_entries}"
  }
}

pub type FloatTable { layout: Layout, entries: List<F64> }
  claim every shape: Shape {
    if @layout.has(shape) and plain(shape).to_float() returns entry {
      @layout.finds(@entries, shape, entry)
    }
  }

pub type ExactTable { layout: Layout, entries: List<Value> }
  claim every shape: Shape {
    if @layout.has(shape) and plain(shape).exact() returns entry {
      @layout.finds(@entries, shape, entry)
    }
  }

// Says that the table was made for this kind and this spin.
pub spec fn FloatTable.is_for(self, kind: Kind, max_spin: Spin) -> Bool {
  is_for(@layout, kind, max_spin)
}

pub spec fn ExactTable.is_for(self, kind: Kind, max_spin: Spin) -> Bool {
  is_for(@layout, kind, max_spin)
}

// Says that the table has an answer for this symbol. proved.stet says which those are, by their
// spins.
pub spec fn FloatTable.holds(self, symbol: Symbol) -> Bool { is_held(@layout, symbol) }
pub spec fn ExactTable.holds(self, symbol: Symbol) -> Bool { is_held(@layout, symbol) }

// Works out every symbol of this kind in which no three coupled spins total more than 3 * max_spin.
// That includes all those with no spin above max_spin.
pub fn FloatTable.new(
  kind: Kind,
  max_spin: Spin,
  max_entries: Size = default_max_floats,
) -> FloatTable fails TooLarge {
  require max_spin.twice >= 0

  claim if succeeds { result.is_for(kind, max_spin) }

  layout = layout_for(kind, max_spin, max_entries)
  entries = layout.fill(shape => plain(shape).to_float())
  FloatTable { layout, entries }
}

// Holds the same symbols as `FloatTable.new` does.
pub fn ExactTable.new(
  kind: Kind,
  max_spin: Spin,
  max_entries: Size = default_max_values,
) -> ExactTable fails TooLarge {
  require max_spin.twice >= 0

  claim if succeeds { result.is_for(kind, max_spin) }

  layout = layout_for(kind, max_spin, max_entries)
  entries = layout.fill(shape => plain(shape).exact())
  ExactTable { layout, entries }
}

// Returns what `symbol.to_float()` would. Returns none for an allowed symbol that's too large or of
// another kind, such as a Clebsch-Gordan coefficient.
pub fn FloatTable.get(self, symbol: Symbol) -> F64? {
  claim (result is not none) == @holds(symbol)
  claim if result is some(found) and symbol.to_float() returns float {
    is_same_number(found, float)
  }

  match symbol.form {
    :forbidden(_) => 0.0
    :allowed(allowed) => allowed.signed_float(@entries[try place_of(@layout, allowed)])
    :nine_j(_) => none
  }
}

// Returns what `symbol.exact()` would, or none where `FloatTable.get` does.
pub fn ExactTable.get(self, symbol: Symbol) -> Value? {
  claim (result is not none) == @holds(symbol)
  claim if result is some(found) and symbol.exact() returns value { found == value }

  match symbol.form {
    :forbidden(rule) => Value.forbidden(rule)
    :allowed(allowed) => allowed.signed_value(@entries[try place_of(@layout, allowed)])
    :nine_j(_) => none
  }
}

// Returns the number of entries that are stored.
pub fn FloatTable.size(self) -> Size { @entries.size }

// Returns the number of entries that are stored.
pub fn ExactTable.size(self) -> Size { @entries.size }

fn layout_for(kind: Kind, max_spin: Spin, max_entries: Size) -> Layout fails TooLarge {
  Layout.new(kind, 3 * max_spin.twice / 2, max_entries) else fail TooLarge { max_entries }
}

fn plain(shape: Shape) -> Allowed { Allowed { shape, is_negated: false } }

// Scaling a stored double by a weight would round it twice, so weighted symbols aren't looked up.
inline fn place_of(layout: Layout, allowed: Allowed) -> Size? {
  if allowed.weights == [1, 1] { layout.place_of(allowed.shape) } else { none }
}

spec fn is_for(layout: Layout, kind: Kind, max_spin: Spin) -> Bool {
  layout.kind == kind and layout.max_perimeter == 3 * max_spin.twice / 2
}

spec fn is_held(layout: Layout, symbol: Symbol) -> Bool {
  :allowed(allowed) = symbol.form else return symbol.form is :forbidden(_)
  allowed.weights[0] == 1 and allowed.weights[1] == 1 and layout.has(allowed.shape)
}
