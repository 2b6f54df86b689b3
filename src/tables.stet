// Searches a Table in a way that proofs can rely on.
import shared_state { Table }

// Lists the key of each row that matches, once, in no particular order.
pub fn distinct_keys_where<K: Key + Copy + Owned, V: Copy + Owned>(
  rows: Table<K, V>,
  matches: pure fn(V) -> Bool,
) -> List<K> {
  claim every key in result { rows.get(key) is some(row) and matches(row) }
  claim every key: K {
    if rows.get(key) is some(row) and matches(row) { result.has(key) }
  }

  claim result.all_distinct(key => key)

  keys = rows.keys_where((_, row) => matches(row))
  prove every key in keys { rows.get(key) is some(row) and matches(row) }
  prove every key: K {
    if rows.get(key) is some(row) and matches(row) { keys.has(key) }
  }

  Set.of(keys).keys()  // A Table doesn't claim to list each key just once, but a Set does.
}
