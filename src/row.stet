// What a table holds, and the only place where two rows are compared.

// A key and a value have a fixed size and own no memory, and comparing keys runs none of the user's
// code. So a comparison or a move takes a bounded time. `Key` rules out floats, since a NaN has no
// place in any order.
pub data Row<K: Plain + Ordered + Key, V: Plain> { slot: Size, key: K, value: V }

pub fn Row.is_before(self, other: Row<K, V>) -> Bool { @key < other.key }
