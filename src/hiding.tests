expect hide_numbers(["020 7946 0958", "+1 (555) 010-01.23", "86000"])
  == ["No. 0958", "No. 0123", "No. 6000"]

test "a name or a short number is printed as it is" {
  name = each("999", "14-71", "+(1) 2.3-4", "Flat 12", "Bus 12345", "No. 12345", "Withheld", "-")
  expect hide_numbers([name]) == [name]
}
