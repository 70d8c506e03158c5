// The proofs about lots take the dice to be fair. Each count here should be 2,000, give or take 44.
test "each start is drawn with each gate equally often" {
  first_seed = each(0, 1 << 31, (1 << 32) - 64_000)
  var counts = Map<Lot, Int>()
  for seed in first_seed..first_seed + 64_000 { counts.get_or_insert(draw(u32(seed)), 0) += 1 }
  expect counts.size == 32
  for _, count in counts { expect 1820 <= count <= 2180 }
}
