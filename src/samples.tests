// Short ways to write a test's guests and dishes, and small events for tests to generate.
import ./amounts { Count, Dollars, Positive, Price }
import ./bill { Rates }
import ../catering { Event, GuestList }
import ./diet { Need }
import ./guests { Appetites, Party }
import ./menu { Age, Course, Dish, FillLimit, PartyNames, Popularity }
import ./rentals { Basis, RentalRate }

pub const feast_json: [u8] = embed "../examples/feast.json"

pub fn feast() -> Event { Event.from_json(feast_json) }

// Reads needs that are separated by spaces.
pub fn needs(labels: Str) -> List<Need> { labels.words().map(label => Need(label)) }

pub fn dish(
  name: Str,
  course: Course,
  serves: Positive = 10,
  price: Price = 100,
  suits: Str = "",
) -> Dish {
  Dish { name, course, serves, price, suits: needs(suits) }
}

pub fn party(adults: Count, children: Count = 0, diet: Str = "", name: Str = "Guests") -> Party {
  Party { name, adults, children, needs: needs(diet) }
}

pub const family = party(8, name: "Family")
pub const no_rates = Rates { staff: none }

pub fn dinner(guests: GuestList, menu: [Dish], rates: Rates = no_rates) -> Event {
  Event { guests, menu, rates }
}

// The JSON of an event whose second dish has this setting, with a value that an Event might not
// hold.
pub fn json_with_setting(field: Str, value: Str) -> Text {
  """
    \{"guests": [\{"name": "Theo", "adults": 1}],
     "menu": [\{"name": "Ham", "course": "main", "serves": 10, "price": 90},
              \{"name": "Pie", "course": "dessert", "serves": 8, "price": 30, "{field}": {value}}],
     "rates": \{}}
    """
}

// These are small, so that generated guests share diets, and dishes share courses.
pub type Few = Int where 0 <= it <= 12
pub data Diet { is_vegan: Bool, is_vegetarian: Bool, is_nut_free: Bool }
pub data SmallParty { adults: Few, children: Few, diet: Diet } where adults + children > 0

// Positions in the guest list, which wrap around. If there are none, the dish is open to all.
pub type Seats = List<Few> where it.size <= 3
pub data Settings { popularity: Popularity, only_for: Age?, reserved_for: Seats }

// A `fill_to` of 0 is left out.
pub data SmallDish {
  course: Course,
  serves: Few,
  diet: Diet,
  settings: Settings?,
  cents: Few,
  is_hot: Bool,
  fill_to: Few,
} where serves > 0

// In cents. It's about what a small event's trays cost, so that it often buys a few more.
pub type SmallMinimum = Int where 0 <= it <= 400
pub type SmallGuests = List<SmallParty> where 1 <= it.size <= 6
pub type SmallMenu = List<SmallDish> where it.size <= 8

pub data CheapRental { cents: Few, per: Basis, covers: Few } where covers > 0
pub type CheapRentals = List<CheapRental> where it.size <= 4

fn Diet.labels(self) -> Text {
  (if @is_vegan { "vegan " } else { "" })
    + (if @is_vegetarian { "vegetarian " } else { "" })
    + (if @is_nut_free { "nut-free" } else { "" })
}

// Returns the positions of the parties that the dish is reserved for, which may repeat.
pub fn SmallDish.owners(self, guests: SmallGuests) -> List<Int> {
  settings = @settings else return []
  settings.reserved_for.map(seat => seat % guests.size)
}

fn small_dish(small: SmallDish, guests: SmallGuests) -> Dish {
  plain = Dish {
    ..dish("Dish", small.course, small.serves, suits: small.diet.labels()),
    price: Dollars.units(small.cents),
    is_hot: small.is_hot,
    fill_to: FillLimit.of(small.fill_to),
  }

  settings = small.settings else return plain
  names: List<Text> = small.owners(guests).map(at => "Party {at}")
  Dish {
    ..plain,
    popularity: settings.popularity,
    only_for: settings.only_for,
    reserved_for: PartyNames.of(names),
  }
}

pub fn small_event(
  guests: SmallGuests,
  menu: SmallMenu,
  minimum: SmallMinimum = 0,
  rentals: CheapRentals = [],
) -> Event {
  Event {
    guests: List.filled_by(guests.size, at => Party {
      ..party(guests[at].adults, guests[at].children, guests[at].diet.labels()),
      name: "Party {at}",
    }),
    menu: menu.map(small => small_dish(small, guests)),
    appetites: Appetites { side: 2 },
    rates: Rates {
      staff: none,
      rentals: rentals.map(rental => RentalRate {
        name: "Item",
        price: Dollars.units(rental.cents),
        per: rental.per,
        covers: rental.covers,
      }),
      food_minimum: Dollars.units(minimum),
    },
  }
}

pub fn model_can_eat(guest: Diet, food: Diet) -> Bool {
  (food.is_vegan or not guest.is_vegan)
    and (food.is_vegan or food.is_vegetarian or not guest.is_vegetarian)
    and (food.is_nut_free or not guest.is_nut_free)
}

pub fn SmallParty.count(self, age: Age) -> Int {
  if age == :adults { @adults } else { @children }
}

// Returns the positions of the dishes that a party's adults or children are served in a course.
pub fn model_served(
  guests: SmallGuests,
  party_at: Int,
  age: Age,
  course: Course,
  menu: SmallMenu,
) -> List<Int> {
  var kept = List<Int>()
  for at, food in menu {
    is_for_age = (food.settings?.only_for else age) == age
    if food.course == course and model_can_eat(guests[party_at].diet, food.diet) and is_for_age {
      kept.push(at)
    }
  }

  reserved = kept.filter(at => menu[at].owners(guests).has(party_at))
  if reserved.is_empty() { kept.filter(at => menu[at].owners(guests).is_empty()) } else { reserved }
}

// Counts those of a party's adults or children who are served nothing in a course.
pub fn model_unserved(
  guests: SmallGuests,
  party_at: Int,
  age: Age,
  course: Course,
  menu: SmallMenu,
) -> Int {
  if model_served(guests, party_at, age, course, menu).is_empty() {
    guests[party_at].count(age)
  } else {
    0
  }
}
