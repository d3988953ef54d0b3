import ./rules/comparison { Totals, compare }
import ./rules/high_rates { high_rates }
import ./rules/written { written_sum }

test "the example's totals are those worked out separately" {
  expect compare(example())?.estimated == some(Totals { a: 954_427_50, b: 964_058_00 })
  expect (written_sum(example(), :a), written_sum(example(), :b)) == (935_077_50, 958_508_00)
  expect findings(example()).map(it => it.is_settled) == [true, false, false, false, false]
  expect high_rates(example()).map(it => (it.at, it.side)) == [(2, :a), (3, :a)]
}
