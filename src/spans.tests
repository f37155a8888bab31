import ./samples { spans_in }

test "taking cells away may shorten a span, split it, remove it or leave it alone" {
  spans = spans_in(["#### ##", " #####", "###"])
  others = spans_in(["  ######", "  # #  #", ""])
  expect without(spans, others) == spans_in(["##", " # # #", "###"])
}
