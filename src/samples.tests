// Short ways to write a test's guests and dishes.
import ./amounts { Count, Positive }
import ./diet { Need }
import ./guests { Party }
import ./menu { Course, Dish }

pub const feast_json: [u8] = embed "../examples/feast.json"

// Reads needs that are separated by spaces.
pub fn needs(labels: Str) -> List<Need> { labels.words().map(label => Need(label)) }

pub fn dish(name: Str, course: Course, serves: Positive = 10, suits: Str = "") -> Dish {
  Dish { name, course, serves, price: 100, suits: needs(suits) }
}

pub fn party(adults: Count, children: Count = 0, diet: Str = "") -> Party {
  Party { name: "Guests", adults, children, needs: needs(diet) }
}
