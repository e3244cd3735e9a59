// Finds items by a number. It's a sorted list, since that's quick to build for millions of them.

must only panic explicitly

pub data Filed<Item: Plain> { key: Int, item: Item }

pub type Index<Item: Plain> { pub readonly by_key: List<Filed<Item>> }
  claim @by_key.sorted((a, b) => a.key < b.key)

pub spec fn Index.all(self) -> [Filed<Item>] { @by_key }

pub fn Index.new(take all: List<Filed<Item>>) -> Index<Item> {
  claim every filed: Filed<Item> { result.all().has(filed) == (old all).has(filed) }

  all.sort_by_int(filed => filed.key)
  Index { by_key: all }
}

pub fn Index.at(self, key: Int) -> [Filed<Item>] {
  claim every filed in result { filed.key == key and @all().has(filed) }
  claim every filed in @all() { filed.key != key or result.has(filed) }

  rest = @by_key[@by_key.partition_point(filed => filed.key < key)..]
  rest[..rest.find_where(filed => filed.key != key) else rest.size]
}
