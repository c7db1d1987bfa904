import ./meters

// This tries each meter as the guess.
fn nearest_to(table_text: Str, poem_text: Str) -> Text {
  all = meters.parse(table_text)
  nearest = find(all, poem.parse(poem_text), all[each(0..all.size)])
  "{nearest.meters.map(meter => meter.name).join(" ")} by {nearest.changes}"
}

test "meters that tie are all nearest, in the table's order" {
  table_text = "meter Far: -----\nmeter B: =-\nmeter Further: ------\nmeter A: =="
  expect nearest_to(table_text, "==\n=-") == "B A by 1"
}

test "the nearest meter needn't fit the most lines, or any" {
  expect nearest_to("meter A: ====\nmeter B: ===-", "====\n--=-\n-==-") == "B by 4"
}

test "a line that needs many changes counts in full" {
  table_text = "meter A: ==\nmeter B: ========"
  expect nearest_to(table_text, "========\n====\n====") == "B by 8"
}
