test "each order gives its customer, its length and its price" {
  expect Customer.all.map(customer => order_lines(customer)) == [
    ("Pip", "3 letters", "pays 6"),
    ("Aunt Rose", "4 letters", "pays 10"),
    ("PC Okello", "5 letters", "pays 15"),
    ("Chef Amara", "6 letters", "pays 21"),
    ("The Mayor", "7 letters", "pays 28"),
  ]
}
