// What things cost. There's no currency.

pub type Money = Decimal(2)
pub type Price = Money where 0 <= it <= 99_999.99

pub fn money(amount: Money) -> Text { amount.text().with_commas() }

// What costs the same whatever kind of fence it's for.
pub table Hardware | title: Str    | plural: Str {
  braced_post      | "Braced post" | "Braced posts"
  brace            | "Brace"       | "Braces"
  bend_post        | "Bend post"   | "Bend posts"
  gate             | "Gate"        | "Gates"
}

// A price that's unset is none.
pub data Prices {
  braced_post: Price? = none,
  brace: Price? = none,
  bend_post: Price? = none,
  gate: Price? = none,
}

pub fn Prices.at(self, item: Hardware) -> Price? {
  match item {
    :braced_post => @braced_post
    :brace => @brace
    :bend_post => @bend_post
    :gate => @gate
  }
}

pub fn Prices.set(edit self, item: Hardware, price: Price?) {
  match item {
    :braced_post => @braced_post = price
    :brace => @brace = price
    :bend_post => @bend_post = price
    :gate => @gate = price
  }
}
