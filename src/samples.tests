// Short ways to write a test's guests and dishes, and small events for tests to generate.
import ./amounts { Count, Positive }
import ./bill { Rates }
import ../catering { Event }
import ./diet { Need }
import ./guests { Appetites, Party }
import ./menu { Age, Course, Dish, Popularity }

pub const feast_json: [u8] = embed "../examples/feast.json"

// Reads needs that are separated by spaces.
pub fn needs(labels: Str) -> List<Need> { labels.words().map(label => Need(label)) }

pub fn dish(name: Str, course: Course, serves: Positive = 10, suits: Str = "") -> Dish {
  Dish { name, course, serves, price: 100, suits: needs(suits) }
}

pub fn party(adults: Count, children: Count = 0, diet: Str = "") -> Party {
  Party { name: "Guests", adults, children, needs: needs(diet) }
}

// These are small, so that generated guests share diets, and dishes share courses.
pub type Few = Int where 0 <= it <= 12
pub data Diet { is_vegan: Bool, is_vegetarian: Bool, is_nut_free: Bool }
pub data SmallParty { adults: Few, children: Few, diet: Diet } where adults + children > 0
pub data Settings { popularity: Popularity, only_for: Age? }
pub data SmallDish { course: Course, serves: Few, diet: Diet, settings: Settings? } where serves > 0
pub type SmallGuests = List<SmallParty> where 1 <= it.size <= 6
pub type SmallMenu = List<SmallDish> where it.size <= 8

fn Diet.labels(self) -> Text {
  (if @is_vegan { "vegan " } else { "" })
    + (if @is_vegetarian { "vegetarian " } else { "" })
    + (if @is_nut_free { "nut-free" } else { "" })
}

fn small_dish(small: SmallDish) -> Dish {
  plain = dish("Dish", small.course, small.serves, small.diet.labels())
  settings = small.settings else return plain
  Dish { ..plain, popularity: settings.popularity, only_for: settings.only_for }
}

pub fn small_event(guests: SmallGuests, menu: SmallMenu) -> Event {
  Event {
    guests: guests.map(small => party(small.adults, small.children, small.diet.labels())),
    menu: menu.map(small_dish),
    appetites: Appetites { side: 2 },
    rates: Rates { staff: none },
  }
}

fn model_can_eat(guest: Diet, food: Diet) -> Bool {
  (food.is_vegan or not guest.is_vegan)
    and (food.is_vegan or food.is_vegetarian or not guest.is_vegetarian)
    and (food.is_nut_free or not guest.is_nut_free)
}

pub fn SmallParty.count(self, age: Age) -> Int {
  if age == :adults { @adults } else { @children }
}

// Returns the positions of the dishes that a party's adults or children are served in a course.
pub fn model_served(guests: SmallParty, age: Age, course: Course, menu: SmallMenu) -> List<Int> {
  var kept = List<Int>()
  for at, food in menu {
    is_for_age = (food.settings?.only_for else age) == age
    if food.course == course and model_can_eat(guests.diet, food.diet) and is_for_age {
      kept.push(at)
    }
  }

  kept
}

// Counts those of a party's adults or children who are served nothing in a course.
pub fn model_unserved(guests: SmallParty, age: Age, course: Course, menu: SmallMenu) -> Int {
  if model_served(guests, age, course, menu).is_empty() { guests.count(age) } else { 0 }
}
