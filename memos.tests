test "a value is found for the mixtures that agree on the causes, and no others" {
  var memo = Memo<Int>.new()
  memo.put(Slot.of(0b100, 0b101), 7)
  expect memo.get(Slot.of(each(0b100, 0b110), 0b101)) == 7
  expect memo.get(Slot.of(each(0b000, 0b001, 0b101), 0b101)) is none
}

test "with only one slot, a value takes the place of the one before it" {
  var memo = Memo<Int>.new()
  memo.put(Slot.only(0b01, 0b11), 7)
  memo.put(Slot.only(0b10, 0b11), 8)
  expect memo.get(Slot.only(0b01, 0b11)) is none and memo.get(Slot.only(0b10, 0b11)) == 8
  expect memo.entries.size == 1
}
