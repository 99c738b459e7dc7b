// How many plates, tables and chafing dishes to rent.
import ./amounts { Count, Positive, Price, cost_of, total }
import ./guests { Headcount }
import ./trays { Order }

// What the number of an item goes by.
pub type Basis = guest | adult | child | tray | hot_tray | event

pub data RentalRate {
  name: Text,
  price: Price,
  per: Basis,
  covers: Positive = 1,  // such as 8, for a table that seats 8 guests
}

pub data Rental { name: Text, quantity: Count, cost: Price }

pub fn RentalRate.rent_for(self, headcount: Headcount, orders: [Order]) -> Rental {
  needed = match @per {
    :guest => headcount.guests()
    :adult => headcount.adults
    :child => headcount.children
    :tray => total(orders, order => order.trays)
    :hot_tray => total(orders, order => if order.dish.is_hot { order.trays } else { 0 })
    :event => 1
  }

  quantity = needed.ceil_div(@covers)
  Rental { name: @name, quantity, cost: cost_of(quantity, @price) }
}
