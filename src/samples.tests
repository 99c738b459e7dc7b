// Short ways to write a test's guests, dishes and events.
import ./amounts { Count, Positive, Price }
import ./bill { Rates }
import ./diet { Need }
import ./events { Event, GuestList }
import ./guests { Appetites, Party }
import ./meals { Meal }
import ./menu { Course, Dish }
import ./trays { Order, order_trays }

pub const feast_json: [u8] = embed "../examples/feast.json"

pub fn feast() -> Event { Event.from_json(feast_json) }

// Reads needs that are separated by spaces.
pub fn needs(labels: Str) -> List<Need> { labels.words().map(label => Need(label)) }

pub fn dish(
  name: Str,
  course: Course,
  serves: Positive = 10,
  price: Price = 100,
  suits: Str = "",
) -> Dish {
  Dish { name, course, serves, price, suits: needs(suits) }
}

pub fn party(adults: Count, children: Count = 0, diet: Str = "", name: Str = "Guests") -> Party {
  Party { name, adults, children, needs: needs(diet) }
}

pub const family = party(8, name: "Family")
pub const no_rates = Rates { staff: none }

pub fn dinner(guests: GuestList, menu: [Dish], rates: Rates = no_rates) -> Event {
  Event { guests, menu, rates }
}

// Returns the trays that the portions need, with the usual appetites.
pub fn orders_for(parties: [Party], dishes: [Dish]) -> List<Order> {
  order_trays(Meal(parties, dishes, Appetites {}))
}

// The JSON of an event whose second dish has this setting, with a value that an Event might not
// hold.
pub fn json_with_setting(field: Str, value: Str) -> Text {
  """
    \{"guests": [\{"name": "Theo", "adults": 1}],
     "menu": [\{"name": "Ham", "course": "main", "serves": 10, "price": 90},
              \{"name": "Pie", "course": "dessert", "serves": 8, "price": 30, "{field}": {value}}],
     "rates": \{}}
    """
}
