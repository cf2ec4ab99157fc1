// Keeps a value for each of the keys that were used most recently, in a table of a fixed size.
import lru { Lru }

// Whether `table` has room for `max_entries`, and only that ever makes it forget one.
pub spec fn is_sized<K: Key + Copy, V>(table: Lru<K, V>, max_entries: Int) -> Bool {
  lru.is_well_formed(table)
    and lru.is_within_limits(table)
    and table.max_entries == max_entries
    and table.max_weight == 0
    and every entry in table.entries { lru.never_expires(entry) }
}

spec fn has_forgotten<K: Key + Copy, V>(table: Lru<K, V>, before: Lru<K, V>, key: K) -> Bool {
  lru.value_of(before, key) is not none and lru.value_of(table, key) is none
}

// Whether every value but the one for `key` is as it was in `before`. If `key` is new to a full
// table, one of them may have given way.
pub spec fn leaves_others_alone<K: Key + Copy, V>(
  table: Lru<K, V>,
  before: Lru<K, V>,
  key: K,
) -> Bool {
  needs_room = lru.value_of(before, key) is none and before.entries.size == before.max_entries
  (every other: K {
    other == key
      or identical(lru.value_of(table, other), lru.value_of(before, other))
      or (needs_room and has_forgotten(table, before, other))
  })
    and every a: K {
      every b: K {
        if has_forgotten(table, before, a) and has_forgotten(table, before, b) { a == b }
      }
    }
}

// Makes `key` the most recent, and returns the index of its value, which is `fresh` if it had none.
pub fn find_or_add<K: Key + Copy, V>(edit table: Lru<K, V>, key: K, take fresh: V) -> Int {
  from key

  proved require is_sized(table, table.max_entries)
  claim is_sized(table, old table.max_entries)
  claim 0 <= result < table.entries.size and table.entries[result].key == key
  claim identical(table.entries[result].value, lru.value_of(old table, key) else old fresh)
  claim leaves_others_alone(table, old table, key)
  claim every entry in table.entries {
    lru.is_among(entry.key, entry.value, old table.entries)
      or (entry.key == key and identical(entry.value, old fresh))
  }

  if table.peek_index(key) is none {
    // `put` would make room by itself, but it doesn't claim to evict only one entry.
    if table.size() == table.max_entries { _ = table.pop_oldest() }
    _ = table.put(key, fresh, weight: 0)
  }

  table.find_index(key) else panic("the key is in the table")
}
