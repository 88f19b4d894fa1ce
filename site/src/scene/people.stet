// The customers and their orders.
import ../rules/customers { Customer }
import ./geometry { Area, Point }
import ./pen { Pen, cream, gold, ink, red }

const shoulders = "M-54 12 C-54 -44 -34 -56 0 -56 C34 -56 54 -44 54 12Z"

table skin_and_coat(customer: Customer) -> (Str, Str) {
  :pip       => ("#b9794a", "#ee9a2c")
  :auntie    => ("#8d5636", "#7c4a9b")
  :constable => ("#7a4a2e", "#2c4a7c")
  :chef      => ("#c98f62", "#ffffff")
  :mayor     => ("#edbd99", "#7d2330")
}

// The origin is where the customer meets the counter.
pub fn draw_customer(pen: Pen, customer: Customer, is_pleased: Bool, time: F64) {
  (skin, coat) = skin_and_coat(customer)
  own_time = time + F64(customer.length) * 1.7
  pen.place(
    Point(0.0, (own_time * 1.4).sin() * 1.5),
    scale: if customer == :pip { 0.8 } else { 1.0 },
    () => {
      pen.line(shoulders, "#0002", 3.0)
      pen.shape(shoulders, coat)
      pen.box(Area(-10.0, -66.0, 20.0, 20.0), skin, radius: 9.0)
      pen.oval(0.0, -84.0, 32.0, 8.0, skin)
      pen.oval(0.0, -86.0, 27.0, 29.0, skin)
      draw_face(pen, is_pleased, is_blinking: own_time.sin() > 0.997)
      draw_costume(pen, customer)
    },
  )
}

fn draw_face(pen: Pen, is_pleased: Bool, is_blinking: Bool = false) {
  for x in [-10.0, 10.0] {
    if is_pleased or is_blinking {
      pen.line("M{x - 4.0} -87 q4 -5 8 0", ink, 2.2)
    } else {
      pen.dot(x, -88.0, 5.0, cream)
      pen.dot(x, -86.5, 3.0, ink)
    }
  }

  pen.line("M-3 -79 q3 3 6 0", "#0005", 2.0)
  if is_pleased {
    pen.shape("M-11 -73 h22 a11 11 0 0 1 -22 0Z", cream)
  } else {
    pen.line("M-7 -70 q7 4 14 0", ink, 2.2)
  }
}

fn draw_costume(pen: Pen, customer: Customer) {
  match customer {
    :pip => {
      pen.shape("M-28 -98 C-28 -128 28 -128 28 -98Z", "#2f8f83")
      pen.line("M-42 -99 H26", "#226c63", 6.0)
      pen.line("M-45 -30 H45 M-50 -12 H50", cream, 6.0)
    }
    :auntie => {
      pen.shape(
        "M-29 -92 C-48 -140 42 -146 29 -92 Q0 -112 -29 -92Z M14 -122 l24 -20 l4 22Z",
        "#e8a21c",
      )
      pen.line("M-26 -108 Q0 -126 25 -112", red, 4.0)
      pen.line("M-20 -50 Q0 -22 20 -50", cream, 5.0)
      for x in [-30.0, 30.0] { pen.dot(x, -74.0, 5.0, gold) }
    }
    :constable => {
      pen.shape("M-27 -102 L-37 -121 Q0 -140 37 -121 L27 -102Z", "#2c4a7c")
      pen.shape("M-29 -106 H29 V-100 Q0 -90 -29 -100Z M-5 -46 H5 L8 -8 L0 0 L-8 -8Z", "#1a2238")
      pen.dot(0.0, -117.0, 6.0, gold)
      pen.line("M24 -28 h12", gold, 5.0)
    }
    :chef => {
      toque = "M-24 -102 V-117 C-48 -124 -32 -148 -16 -139 C-8 -154 8 -154 16 -139 C32 -148 48 -124 24 -117 V-102Z"
      pen.line(toque, "#0003", 3.0)
      pen.shape(toque, "#fff")
      pen.shape("M-19 -55 Q0 -44 19 -55 L0 -30Z", red)
      for x in [-14.0, 14.0] { pen.dot(x, -18.0, 3.0, ink) }
    }
    :mayor => {
      pen.shape("M-22 -106 L-25 -148 H25 L22 -106Z", ink)
      pen.box(Area(-22.0, -117.0, 44.0, 8.0), red)
      pen.line("M-35 -106 H35", ink, 6.0)
      pen.shape("M0 -78 Q-14 -82 -24 -70 Q-8 -68 0 -74 Q8 -68 24 -70 Q14 -82 0 -78Z", "#8d8784")
      pen.line("M-30 -49 Q0 -2 30 -49", gold, 4.0)
      pen.dot(0.0, -20.0, 9.0, gold)
    }
  }
}

// An order turns gold when the picked word would fill it.
pub fn draw_order(pen: Pen, bubble: Area, customer: Customer, is_filled: Bool) {
  // It says nothing but this customer's name, length and price.
  claim before Pen.write(text: line) {
    line == customer.title or line == "{customer.length} letters" or line == "pays {customer.price}"
  }

  paper = if is_filled { gold } else { "#fff" }
  size = bubble.width / 6.6
  tip = bubble.at(0.0, 0.6)
  tail = "M{tip.x + 1.0} {tip.y} v{-size * 0.7} l{-size * 0.7} {size * 0.9}Z"
  pen.line(tail, ink, 4.0)
  pen.box(bubble.grown(2.0), ink, radius: size * 0.6 + 2.0)
  pen.box(bubble, paper, radius: size * 0.6)
  pen.shape(tail, paper)
  (name, length, price) = order_lines(customer)
  pen.write(name, bubble.at(0.5, 0.19), max(size * 0.55, 9.5), "#6b5a55")
  pen.write(length, bubble.at(0.5, 0.49), max(size, 14.0), ink)
  pen.write(price, bubble.at(0.5, 0.78), max(size * 0.7, 11.5), red)
}

fn order_lines(customer: Customer) -> (Text, Text, Text) {
  (customer.title, "{customer.length} letters", "pays {customer.price}")
}
