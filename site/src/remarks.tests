import ./samples { code_of, says }

test "a remark counts only what its speaker sees" {
  answer = code_of(["AB", "BCD", "", "A", "D"])
  expect says(0, "AB", :well, :tea, 1).is_true_of(answer)
  expect says(0, "BCD", :well, :tea, 2).is_true_of(answer)
  expect says(0, "BC", :shopping, :cat, 0).is_true_of(answer)
  expect not says(0, "ABC", :shopping, :cat, 0).is_true_of(answer)
}

test "nobody remarks on three differences" {
  found = true_remarks(code_of(["ABC", "", "A", "B", "C"]), [windows.named("ABC")])
  expect found.size == 9
  expect not found.any(remark => remark.pair == Pair { first: :well, second: :tea })
}

test "a code is ambiguous if any two messages are alike" {
  expect code_of(["AB", "BCD", "", "A", "D"]).is_unambiguous()
  expect not code_of(["AB", "BCD", "", "A", "AB"]).is_unambiguous()
}
