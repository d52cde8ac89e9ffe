// How each collection is profiled. Its own path has its sizes, and the paths inside have its items.

part of walk

fn describe_items<T: Profiled>(edit layout: Layout, path: Str, sizes: Bounds) {
  layout.add_parent(
    path,
    :collection,
    sizes,
    (edit inner) => T.describe(edit inner, "{path}[]", []),
  )
}

fn declared_sizes(conditions: [Condition]) -> Bounds {
  Bounds { low: 0, high: Int.max_value() }.overlap(allowed_by(conditions, :items))
}

fn add_items<T: Profiled>(items: [T], edit tally: Tally, at: Size) {
  tally.add_code(at, items.size)
  for item in items { item.add_to(edit tally, at + 1) }
}

List<T: Profiled> is Profiled {
  fn describe(edit layout: Layout, path: Str, conditions: [Condition]) {
    describe_items<T>(edit layout, path, declared_sizes(conditions))
  }

  fn add_to(self, edit tally: Tally, at: Size) { add_items(self, edit tally, at) }
}

Slice<T: Profiled> is Profiled {
  fn describe(edit layout: Layout, path: Str, conditions: [Condition]) {
    describe_items<T>(edit layout, path, declared_sizes(conditions))
  }

  fn add_to(self, edit tally: Tally, at: Size) { add_items(self, edit tally, at) }
}

Array<T: Profiled, n> is Profiled {
  fn describe(edit layout: Layout, path: Str, _: [Condition]) {
    describe_items<T>(edit layout, path, Bounds { low: n, high: n })
  }

  fn add_to(self, edit tally: Tally, at: Size) { add_items(self, edit tally, at) }
}

Deque<T: Profiled> is Profiled {
  fn describe(edit layout: Layout, path: Str, conditions: [Condition]) {
    describe_items<T>(edit layout, path, declared_sizes(conditions))
  }

  fn add_to(self, edit tally: Tally, at: Size) {
    tally.add_code(at, @size)
    for item in self { item.add_to(edit tally, at + 1) }
  }
}

Set<T: Profiled + Key> is Profiled {
  fn describe(edit layout: Layout, path: Str, conditions: [Condition]) {
    describe_items<T>(edit layout, path, declared_sizes(conditions))
  }

  fn add_to(self, edit tally: Tally, at: Size) {
    tally.add_code(at, @size)
    for item in self { item.add_to(edit tally, at + 1) }
  }
}

SortedSet<T: Profiled + Key + Ordered> is Profiled {
  fn describe(edit layout: Layout, path: Str, conditions: [Condition]) {
    describe_items<T>(edit layout, path, declared_sizes(conditions))
  }

  fn add_to(self, edit tally: Tally, at: Size) {
    tally.add_code(at, @size())
    for item in @iter() { item.add_to(edit tally, at + 1) }
  }
}

// Its stand-in has the words that it's stored in, and not its numbers. It has no `size`, so a
// condition on one is about someone else's method.
BitSet is Profiled {
  fn describe(edit layout: Layout, path: Str, _: [Condition]) {
    describe_items<Int>(edit layout, path, declared_sizes([]))
  }

  fn add_to(self, edit tally: Tally, at: Size) { add_items(@list(), edit tally, at) }
}

Heap<T: Profiled> is Profiled {
  fn describe(edit layout: Layout, path: Str, conditions: [Condition]) {
    describe_items<T>(edit layout, path, declared_sizes(conditions))
  }

  fn add_to(self, edit tally: Tally, at: Size) { add_items(@unordered(), edit tally, at) }
}

fn describe_entries<K: Profiled, V: Profiled>(edit layout: Layout, path: Str, sizes: Bounds) {
  layout.add_parent(path, :collection, sizes, (edit inner) => {
    K.describe(edit inner, "{path}[key]", [])
    V.describe(edit inner, "{path}[value]", [])
  })
}

Map<K: Profiled + Key, V: Profiled> is Profiled {
  fn describe(edit layout: Layout, path: Str, conditions: [Condition]) {
    describe_entries<K, V>(edit layout, path, declared_sizes(conditions))
  }

  fn add_to(self, edit tally: Tally, at: Size) {
    tally.add_code(at, @size)
    values_at = tally.after(at + 1)
    for key, value in self {
      key.add_to(edit tally, at + 1)
      value.add_to(edit tally, values_at)
    }
  }
}

SortedMap<K: Profiled + Key + Ordered, V: Profiled> is Profiled {
  fn describe(edit layout: Layout, path: Str, conditions: [Condition]) {
    describe_entries<K, V>(edit layout, path, declared_sizes(conditions))
  }

  fn add_to(self, edit tally: Tally, at: Size) {
    tally.add_code(at, @size)
    values_at = tally.after(at + 1)
    for (key, value) in @pairs() {
      key.add_to(edit tally, at + 1)
      value.add_to(edit tally, values_at)
    }
  }
}
