import ../example { example }

test "an item comes back from its form unchanged" {
  for item in example().items { expect read_item(draft_of(item), item) == item }
}
