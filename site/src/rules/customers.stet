// The shop's five regulars, each of whom always orders the same length.

pub table Customer | title: Str   | length: Int | price: Int {
  pip              | "Pip"        | 3           | 6
  auntie           | "Aunt Rose"  | 4           | 10
  constable        | "PC Okello"  | 5           | 15
  chef             | "Chef Amara" | 6           | 21
  mayor            | "The Mayor"  | 7           | 28
}

const spots = 3

// The first three are at the counter, and the others wait behind them.
pub type Line { customers: List<Customer> } where customers.size == 5

pub fn Line.new() -> Line {
  Line { customers: [:auntie, :constable, :chef, :pip, :mayor] }
}

pub fn Line.at_counter(self) -> [Customer] { @customers[..spots] }

pub fn Line.next_up(self) -> Customer { @customers[spots] }

// Where the customer stands who has ordered this length, if one has.
pub fn Line.spot_for(self, length: Int) -> Int? {
  @at_counter().find_where(customer => customer.length == length)
}

// The next in line steps into the spot, and whoever was served goes to the back.
pub fn Line.serve(edit self, spot: Int) {
  require 0 <= spot < spots

  @customers.swap(spot, spots)
  @customers.swap(spots, spots + 1)
}

pub fn price_of(length: Int) -> Int {
  Customer.all.first_where(customer => customer.length == length)?.price
    else panic("nobody orders {length} letters")
}
