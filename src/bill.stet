// What a shopping list costs.
import ./farm { Farm }
import ./kinds { Kind }
import ./prices { Hardware, Money, Price, money }
import ./shopping { ForKind, Shopping }

// One thing on the list, and how many of it.
pub data Charge { title: Text, count: Size, price: Price? }

// Returns none if there's something to buy, and it has no price.
pub fn Charge.cost(self) -> Money? {
  if @count == 0 { return Money.units(0) }
  Money.units((try @price).units * @count)
}

pub fn for_rolls(kind: Kind, part: ForKind) -> Charge {
  Charge { title: "Rolls for {kind.name}", count: part.rolls, price: kind.roll_price }
}

pub fn for_line_posts(kind: Kind, part: ForKind) -> Charge {
  Charge { title: "Line posts for {kind.name}", count: part.line_posts, price: kind.post_price }
}

pub fn for_hardware(farm: Farm, list: Shopping, item: Hardware) -> Charge {
  count = match item {
    :braced_post => list.braced_posts
    :brace => list.braces
    :bend_post => list.bend_posts
    :gate => list.gates
  }

  Charge { title: item.plural, count, price: farm.prices.at(item) }
}

// The amount is private, so that it can't be shown without saying whether it's the whole cost.
pub type Total { amount: Money, pub readonly unpriced: List<Charge> }

pub Total is Shown {
  fn text(self) -> Text {
    claim @unpriced.is_empty() or result.starts_with("at least ")

    if @unpriced.is_empty() { money(@amount) } else { "at least {money(@amount)}" }
  }
}

spec fn cents_for(count: Int, price: Price?) -> Int {
  if price is some(each) { count * each.units } else { 0 }
}

spec fn cents_for_kind(farm: Farm, part: ForKind) -> Int {
  kind = farm.kinds.by_number.get(part.number) else return 0
  cents_for(part.rolls, kind.roll_price) + cents_for(part.line_posts, kind.post_price)
}

spec fn is_priced(count: Int, price: Price?) -> Bool { count == 0 or price is not none }

spec fn is_kind_priced(farm: Farm, part: ForKind) -> Bool {
  farm.kinds.by_number.get(part.number) is some(kind)
    and is_priced(part.rolls, kind.roll_price)
    and is_priced(part.line_posts, kind.post_price)
}

pub fn Total.of(farm: Farm, list: Shopping) -> Total {
  // It's the exact cost of everything on the list that has a price.
  claim result.amount.units
    == list.by_kind.sum(part => cents_for_kind(farm, part))
      + cents_for(list.braced_posts, farm.prices.braced_post)
      + cents_for(list.braces, farm.prices.brace)
      + cents_for(list.bend_posts, farm.prices.bend_post)
      + cents_for(list.gates, farm.prices.gate)

  // It passes for the whole cost just if that leaves nothing out.
  claim result.unpriced.is_empty()
    == (is_priced(list.braced_posts, farm.prices.braced_post)
      and is_priced(list.braces, farm.prices.brace)
      and is_priced(list.bend_posts, farm.prices.bend_post)
      and is_priced(list.gates, farm.prices.gate)
      and every part in list.by_kind { is_kind_priced(farm, part) })

  var total = Total { amount: 0, unpriced: [] }
  for done, part in list.by_kind {
    // Each kind so far has been added in full, or has had something set aside as unpriced.
    invariant total.amount.units == list.by_kind[..done].sum(each => cents_for_kind(farm, each))
    invariant total.unpriced.is_empty()
      == every each in list.by_kind[..done] { is_kind_priced(farm, each) }

    kind = farm.kinds.at(part.number)
    total.add(for_rolls(kind, part))
    total.add(for_line_posts(kind, part))
  }

  for item in Hardware.all { total.add(for_hardware(farm, list, item)) }
  total
}

fn Total.add(edit self, take charge: Charge) {
  claim @amount.units == (old @amount).units + cents_for((old charge).count, (old charge).price)
  claim @unpriced.is_empty()
    == ((old @unpriced).is_empty() and is_priced((old charge).count, (old charge).price))

  if charge.cost() is some(cost) { @amount += cost } else { @unpriced.push(charge) }
}
