// Small events for tests to generate. Everything that's drawn ends up in the event.
import ./amounts { Dollars, Price }
import ./bill { Percent, Rates }
import ./events { Event }
import ./guests { Appetites }
import ./menu { Age, Course, Dish, FillLimit, PartyNames, Popularity }
import ./rentals { Basis, RentalRate }
import ./samples { dish, party }
import ./staff { StaffRates }

// These are small, so that guests share diets, and dishes share courses.
type Few = Int where 0 <= it <= 12
pub data Diet { is_vegan: Bool, is_vegetarian: Bool, is_nut_free: Bool }
pub data SmallParty { adults: Few, children: Few, diet: Diet } where adults + children > 0

// Positions in the guest list, which wrap around. If there are none, the dish is open to all.
type Seats = List<Few> where it.size <= 3
pub data Settings { popularity: Popularity, only_for: Age?, reserved_for: Seats }

// Dishes, rentals and the minimum are priced in coins, which keeps them close enough that the
// top-up often buys a few trays. A coin is a cent, unless a test wants long amounts to print.
pub type Coin = Int where 1 <= it <= 1_000_000
type MinimumCoins = Int where 0 <= it <= 400
type Cents = Int where 0 <= it <= 10_000_000

pub data SmallDish {
  course: Course,
  serves: Few,
  diet: Diet,
  settings: Settings?,
  coins: Few,
  is_hot: Bool,
  fill_to: Few,  // 0 leaves it out
} where serves > 0

pub data SmallRental { name: Text, coins: Few, per: Basis, covers: Few } where covers > 0

type SmallGuests = List<SmallParty> where 1 <= it.size <= 6
type SmallMenu = List<SmallDish> where it.size <= 8
type SmallRentals = List<SmallRental> where it.size <= 4

pub data SmallEvent {
  guests: SmallGuests,
  menu: SmallMenu,
  rentals: SmallRentals,
  minimum_coins: MinimumCoins,
  hourly_cents: Cents?,  // none if there's no staff
  delivery_cents: Cents,
  service_percent: Percent,
  tax_percent: Percent,
}

// Parties and dishes are named for their positions, as "Party 0" and "Dish 0".
pub fn SmallEvent.event(self, coin: Coin = 1) -> Event {
  Event {
    guests: List.filled_by(@guests.size, at => {
      party(@guests[at].adults, @guests[at].children, @guests[at].diet.labels(), "Party {at}")
    }),
    menu: List.filled_by(@menu.size, at => @dish_at(at, coin)),
    appetites: Appetites { side: 2 },
    rates: @rates(coin),
  }
}

// Returns the positions of the parties that the dish is reserved for, which may repeat.
pub fn SmallEvent.owners(self, food: SmallDish) -> List<Int> {
  settings = food.settings else return []
  settings.reserved_for.map(seat => seat % @guests.size)
}

fn SmallEvent.dish_at(self, at: Size, coin: Coin) -> Dish {
  food = @menu[at]
  names: List<Text> = @owners(food).map(owner => "Party {owner}")
  Dish {
    ..dish("Dish {at}", food.course, food.serves, price_of(food.coins, coin), food.diet.labels()),
    is_hot: food.is_hot,
    popularity: food.settings?.popularity else 1,
    only_for: food.settings?.only_for,
    reserved_for: PartyNames.of(names),
    fill_to: FillLimit.of(food.fill_to),
  }
}

fn SmallEvent.rates(self, coin: Coin) -> Rates {
  Rates {
    staff: @hourly_cents.map(cents => StaffRates {
      guests_per_server: 9,
      hours: 4.25,
      hourly_rate: Dollars.units(cents),
    }),
    rentals: @rentals.map(rental => RentalRate {
      name: rental.name,
      price: price_of(rental.coins, coin),
      per: rental.per,
      covers: rental.covers,
    }),
    food_minimum: price_of(@minimum_coins, coin),
    delivery: Dollars.units(@delivery_cents),
    service_percent: @service_percent,
    tax_percent: @tax_percent,
  }
}

fn price_of(coins: Int, coin: Coin) -> Price { Dollars.units(coins * coin) }

fn Diet.labels(self) -> Text {
  (if @is_vegan { "vegan " } else { "" })
    + (if @is_vegetarian { "vegetarian " } else { "" })
    + (if @is_nut_free { "nut-free" } else { "" })
}
