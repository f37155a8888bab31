import ./samples { spans_in }

test "taking cells away may shorten a span, split it, remove it or leave it alone" {
  spans = spans_in(["#### ##", " #####", "###"])
  others = spans_in(["  ######", "  # #  #", ""])
  expect without(spans, others) == spans_in(["##", " # # #", "###"])
}

test "spans that are slid into one row are joined wherever they meet" {
  spans = spans_in(["##      #", "  #  ##", " #    #"])
  expect slid_into(1, spans) == spans_in(["###  ## #", ""])
}
