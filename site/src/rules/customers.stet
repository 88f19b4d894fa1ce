// The shop's five regulars, each of whom always orders the same length.

pub table Customer | title: Str   | length: Int | price: Int {
  pip              | "Pip"        | 3           | 6
  auntie           | "Aunt Rose"  | 4           | 10
  constable        | "PC Okello"  | 5           | 15
  chef             | "Chef Amara" | 6           | 21
  mayor            | "The Mayor"  | 7           | 28
}

const spots = 3

// The first three are at the counter, and the others wait behind them.
pub type Line { pub readonly customers: List<Customer> } where customers.size == 5
  // Nobody leaves the line, or stands in it twice.
  claim every customer: Customer { @customers.count_of(customer) == 1 }

pub fn Line.new() -> Line {
  Line { customers: [:auntie, :constable, :chef, :pip, :mayor] }
}

pub fn Line.at_counter(self) -> [Customer] {
  claim result == @customers[..3]

  @customers[..spots]
}

pub fn Line.next_up(self) -> Customer { @customers[spots] }

// Where the customer stands who has ordered this length, if one has.
pub fn Line.spot_for(self, length: Int) -> Int? {
  claim every spot, customer in @at_counter() { (result == spot) == (customer.length == length) }

  @at_counter().find_where(customer => customer.length == length)
}

// Whoever was served has gone to the back, the one who was next up has their spot, and the others
// at the counter haven't moved.
pub spec fn Line.follows_serving(self, before: Line, served: Customer) -> Bool {
  @customers.last() == served and every spot, customer in before.at_counter() {
    @customers[spot] == if customer == served { before.next_up() } else { customer }
  }
}

pub fn Line.serve(edit self, spot: Int) {
  require 0 <= spot < spots
  claim @follows_serving(old self, old @customers[spot])

  @customers.swap(spot, spots)
  @customers.swap(spots, spots + 1)
}

// The prices that README.md gives, written out apart from the table that they check.
pub spec fn listed_price(length: Int) -> Int {
  match length {
    3 => 6
    4 => 10
    5 => 15
    6 => 21
    7 => 28
    else => 0
  }
}

// What an order says that it pays is what the till takes.
claim every customer: Customer { customer.price == listed_price(customer.length) }

pub fn price_of(length: Int) -> Int {
  claim result == listed_price(length)

  Customer.all.first_where(customer => customer.length == length)?.price
    else panic("nobody orders {length} letters")
}
