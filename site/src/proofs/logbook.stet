part of logbook

// Two maps have the same sum if each key adds the same to both, whatever order they're in.
proof fn same_sum<K: Key, V: Copy>(one: Map<K, V>, other: Map<K, V>, worth: fn(V) -> Int) {
  require every key, value in one { other.has(key) and worth(other[key]) == worth(value) }
  require every key, _ in other { one.has(key) }
  claim one.values().sum(worth) == other.values().sum(worth)

  same_entry_sum(one.entry_list(), other.entry_list(), worth)
}

proof fn same_entry_sum<K: Key, V: Copy>(
  one: [MapEntry<K, V>],
  other: [MapEntry<K, V>],
  worth: fn(V) -> Int,
) {
  require one.all_distinct(it => it.key) and other.all_distinct(it => it.key)
  require every a in one {
    any b in other { identical(a.key, b.key) and worth(a.value) == worth(b.value) }
  }

  require every b in other {
    any a in one { identical(a.key, b.key) }
  }

  claim one.sum(it => worth(it.value)) == other.sum(it => worth(it.value))

  if one.last() is some(last) and other.find_where(it => identical(it.key, last.key)) is some(at) {
    same_entry_sum(one[..one.size - 1], other.without(at), worth)
  }
}
