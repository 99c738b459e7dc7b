// Spends the top-up to the food minimum on extra trays.
import ./amounts { Count, Price, total }
import ./trays { Order }

// The orders have just the trays that their portions need. Earlier dishes get the first choice.
pub fn spend_top_up(edit orders: List<Order>, minimum: Price) {
  var cents_left = minimum.units - total(orders, order => order.cost.units)
  for edit order in orders {
    extra = trays_to_add(order, cents_left)
    order.add_extra_trays(extra)
    cents_left -= extra * order.dish.price.units
  }
}

// `cents_left` is negative if the food is over the minimum.
fn trays_to_add(order: Order, cents_left: Int) -> Count {
  limit = order.dish.fill_to else return 0
  price = order.dish.price.units
  if order.shares.is_empty() or price == 0 or order.trays >= limit or cents_left < price {
    return 0
  }

  min(limit - order.trays, cents_left / price)
}
