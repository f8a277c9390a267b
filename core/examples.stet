// A report has one example of each thing that it lists, however many were seen.

// Stores an example, unless the one that's there costs no more.
pub fn keep_least<K: Key + Copy + Owned, V: Copy + Owned, Cost: Ordered>(
  edit examples: Map<K, V>,
  key: K,
  example: V,
  cost: fn(V) -> Cost,
) {
  if examples.get(key) is some(kept) and cost(kept) <= cost(example) { return }
  examples[key] = example
}
