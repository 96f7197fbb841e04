fn Page.list(self) -> List<(u8, Offset)> { List.filled_by(@size(), i => (@initial(i), @offset(i))) }

test "a page agrees with a list" (slots: List<(u8, Offset)>, is_narrow: Bool, wanted: u8) {
  var page = Page.new(), plain = List<(u8, Offset)>()
  for (initial, drawn) in slots {
    offset: Offset = if is_narrow { drawn & low_mask } else { drawn }
    for each_initial in [initial, wanted] {
      expect page.slots_with(each_initial)
        == (plain.count(slot => slot.0 < each_initial), plain.count(slot => slot.0 <= each_initial))
    }

    (position, _) = page.slots_with(initial)
    page.insert(position, initial, offset, proof_only([]))
    plain.insert(position, (initial, offset))
  }

  expect page.list() == plain
  for i, edit slot in plain {
    slot.1 /= 3
    page.relocate(i, slot.1)
  }

  if not plain.is_empty() {
    page.remove(wanted % plain.size)
    plain.remove(wanted % plain.size)
  }

  upper = page.split()
  expect page.list() + upper.list() == plain and page.size() == plain.size / 2
}
