# Holiday feast catering quote

This Stet library and its small command tell the host of a large dinner what the catering will really cost. You give it your guests, your menu and the caterer's rates. It spreads each guest's appetite over the dishes that they're served, rounds up to whole trays, and works out the servers and rentals. Then it adds the food minimum, delivery, service and tax. It also warns you about anyone who has no main course, and says how many more guests the trays would feed.

## Getting a quote

Save this event as dinner.json.

```json
{
  "guests": [
    {"name": "Family", "adults": 14, "children": 4},
    {"name": "Theo", "adults": 1, "needs": ["vegan"]}
  ],
  "menu": [
    {"name": "Turkey", "course": "main", "serves": 10, "price": 110},
    {"name": "Squash", "course": "main", "serves": 12, "price": 70, "suits": ["vegan"]},
    {"name": "Pie", "course": "dessert", "serves": 10, "price": 28}
  ],
  "rates": {
    "food_minimum": 250,
    "service_percent": 18,
    "tax_percent": 8,
    "staff": {"guests_per_server": 25, "hours": 4, "hourly_rate": 30},
    "rentals": [{"name": "Place setting", "price": 3, "per": "guest"}]
  }
}
```

Then build the command in this folder, and run it on that file.

```sh
stet build src/feast/main.stet -o tmp/feast
tmp/feast dinner.json
```

It prints this quote.

```text
Catering quote for 15 adults and 4 children

Note: no dessert for Theo (1 adult; vegan)

Course   Dish    Portions  Per tray  Trays     Cost
main     Turkey      8.00        10      1  $110.00
main     Squash      9.00        12      1   $70.00
dessert  Pie        16.00        10      2   $56.00

Staff and rentals  Count     Cost
Server, 4 h            1  $120.00
Place setting         19   $57.00

Food                                $236.00
Top-up to the $250.00 food minimum   $14.00
Staff                               $120.00
Rentals                              $57.00
Delivery                              $0.00
Service at 18%                       $45.00
Tax at 8%                            $37.76
Total                               $509.76

Room for more guests (any one row)  Adults  Limited by
no dietary needs                         4  Turkey
vegan                                    3  Squash
```

The family shares both main courses, and each child eats half as much as an adult. Theo is only served the squash, since no other dish is labeled vegan. The food comes to $14.00 less than the caterer's minimum, so the bill has a *top-up* for the difference. The last table says that 4 more adults could come before you'd need another tray of turkey.

[examples/feast.json](examples/feast.json) is a larger event, and [its quote](examples/feast.txt) warns that a guest has no main course.

If you name no file, the command reads standard input. It exits with 0 for a quote, 1 for a quote that leaves someone without a main course, 2 for input that it can't use, and 3 if the quote couldn't be written. A closed pipe ends it at once, which a shell reports as 141.

## Describing an event

An event has `guests`, a `menu`, `rates` and, if you like, `appetites`. Fields in bold are required, and a misspelled field is refused.

| Part | Fields |
|-|-|
| Each party in `guests` | **`name`**, `adults`, `children` and `needs`. Everyone in a party has all of its needs, so list a guest with an allergy separately. |
| Each dish in `menu` | **`name`**, **`course`** (`starter`, `main`, `side` or `dessert`), **`serves`** (portions in a tray), **`price`** (of a tray), `suits`, `is_hot`, `popularity`, `only_for`, `reserved_for` and `fill_to` |
| `appetites` | `starter`, `main`, `side` and `dessert`, which are the portions that an adult eats (1 each), and `child`, which is how much of that a child eats (0.5) |
| `rates` | `food_minimum`, `delivery`, `service_percent`, `tax_percent`, `staff` and `rentals`. `service_on` and `tax_on` list what those are charged on, from `food`, `staff`, `rentals`, `delivery` and, for tax, `service`. Unless you set them, service is on food, and tax is on everything. |
| `rates.staff` | **`guests_per_server`**, **`hours`**, **`hourly_rate`** and `minimum_servers` |
| Each item in `rates.rentals` | **`name`**, **`price`**, **`per`** (`guest`, `adult`, `child`, `tray`, `hot_tray` or `event`) and `covers`, such as 8 for a table that seats 8 |

### Dietary needs

A need can be any words. **A guest can eat a dish only if its `suits` lists every one of their needs.** The one exception is that a `vegan` dish also suits a `vegetarian`.

A need and a label match despite these differences, and the quote prints a need in its plainest form:
- Capitals or lower case, where i, ı, İ and I are one letter
- Accents on Greek letters
- Words that are joined by any kind of space, hyphen, dash or underscore, by a minus sign (U+2212) or by a hyphen bullet (U+2043)
- A curly apostrophe (U+2019) for a straight one
- The invisible direction marks U+200E, U+200F and U+061C

**Any other difference withholds the dish,** which can change the price with no warning. That includes a typo, any other invisible character, and any other accent, since `cá` and `cà` are different foods.

### Whom a dish is for

Three settings on a dish say who is served it, and how much of it they take.

| Setting | Value | If it's left out |
|-|-|-|
| `popularity` | A whole number from 1 to 100 | 1 |
| `only_for` | `"adults"` or `"children"` | It's for both. |
| `reserved_for` | A list of one or more parties' names. Each has to match just one party, exactly. | It's open to all parties. |

In each course, a party's adults and its children are served separately, from the dishes that meet their needs and are for their age. If any of those are reserved for their party, they're served just those. Otherwise they're served those that aren't reserved. Their appetite is divided among them in proportion to popularity.

A reservation never overrides a need, and the quote has a note if a dish is reserved for a party who can't eat it. Each party that a dish names gets a row of room, such as `joining Theo`. The rows for diets count adults for whom nothing is reserved.

### Extra trays

If the food falls short of the minimum, the top-up can buy more of it. To allow that, give a dish `fill_to`. It's a whole number from 1 to 1,000, and is the most trays in all that the top-up may bring it up to.

Once the portions have their trays, each dish with `fill_to`, in the menu's order, takes as many extra trays as that allows and what's left of the top-up pays for in full. A dish that nobody is served, or that's priced at $0, takes none, and `fill_to` never takes a tray away. The quote has a note for each dish that takes any, such as `Note: the top-up buys 2 extra trays of Pumpkin pie`.

**`fill_to` never changes the total.** A dish stops before the first extra tray that would raise the rentals' cost, and later dishes still get their turn. A rental that's priced at $0 stops nothing. What's left stays on the top-up's line.

Portions don't change, and an extra tray counts as any other does, so it makes room for more guests.

## Calling the library

Add the library to your own project with `stet add DIR feast/catering`, where DIR is this folder. `quote` does the whole job, and `render` in `feast/catering/report` lays its answer out. This program prints `2 trays, $270.00, room for 3 more`.

```stet
import feast/catering { Dish, Event, Need, Party, Rates }

fn main() {
  quote = catering.quote(Event {
    guests: [Party { name: "Family", adults: 18, children: 6, needs: [Need("nut-free")] }],
    menu: [Dish { name: "Ham", course: :main, serves: 12, price: 110, suits: [Need("nut-free")] }],
    rates: Rates { staff: none, food_minimum: 250, tax_percent: 8 },
  })

  if quote.is_anyone_unfed() { Console.print("Someone has no main course") }
  trays = quote.orders[0].trays
  Console.print("{trays} trays, ${quote.bill.total}, room for {quote.room[0].adults} more")
}
```

Save an event with `json.encode`, and read one with `Event.from_json`, which says where a mistake is. `json.decode` refuses the same events, even inside a record of your own, but doesn't name the field. That check belongs to `Event`, so read parties, dishes or rates that aren't in one with `json.decode_strict`.

A `Dish` takes the same settings, as in `popularity: 3, only_for: :adults, reserved_for: ["Family"], fill_to: 5`. Their types rule out other values, so check one from outside with `Popularity.of`, `PartyNames.of` or `FillLimit.of`. `quote` fails with `BadReservation` for a name that isn't just one party's.

In a quote, each of `orders` has a dish's `trays` in all, and `extra_trays` says how many of those the top-up buys. Each of `gaps` has a party and a course, with how many `adults` and `children` go without. `clashes` has the dishes that are reserved for a party who can't eat them, and `joining` has the party that a row of `room` is for, if any. Parties and dishes are given by their positions in `quote.event`, which is the event as it was quoted. A quote is read-only, and `render(quote)` needs nothing else.

## What's proved

The compiler proves these rules for every quote that the library returns. They start from an `Event`, so reading one from JSON, and deciding whether two spellings are the same need, are only tested. Much of the printing is only tested too.

### Who eats what

- No guest has a share of a dish that doesn't suit all of their needs, that isn't for their age, or that's reserved only for others. That goes by the dish's labels, where `vegan` also suits a `vegetarian`.
- The guests who are flagged as having no main course are exactly those who are served none, with a party's adults and children taken separately. The same goes for each other course on the menu.
- Each guest's appetite for a course is divided among the dishes that they're served in it, in proportion to popularity, with nothing lost to rounding.
- So in each course on the menu, and always in the main, every guest either has their whole appetite ordered for or is reported as going without.
- `clashes` lists exactly the dishes that are reserved for a party whose needs they don't meet.

### Trays

- Apart from its extra trays, each dish has the fewest trays that cover its portions.
- In the menu's order, each dish takes just as many extra trays as its `fill_to` allows and what's left of the top-up pays for in full, but stops before the first that would need another of a rental that isn't free. It takes none if it has no `fill_to`, is priced at $0 or is served to nobody.
- Extra trays never take the food's cost above the minimum, or a dish above its `fill_to`.
- The total is the same as if no dish had `fill_to`.

### The bill

- Every guest is counted. The servers are the fewest that meet the caterer's ratio and minimum, and their wages are right to the nearest cent.
- Each rental in the rates is on the quote, in the smallest number that covers its guests or trays, and at its price.
- The top-up is just what the trays' cost falls short of the food minimum by, so rentals and tax never count toward it.
- Service and tax are right to the nearest cent, and the total is the sum of the bill's lines.

### Room for more guests

- There's a row for adults with no needs, for every diet on the guest list, for joining each party that a dish names, and for nothing else.
- A row's number is the most adults who fit in the spare portions of every dish that they'd be served, or 0 if they'd be served no main course.
- If you invite up to that many, and change nothing else, a new quote orders the same trays, counting the extra ones. If you invite more, it needs another tray of the dish that the row names.
- That's for one row at a time, and for trays alone, so you may need more servers or rentals. For a diet's row, the adults join parties of that diet or come in new ones at the list's end, and no dish may name those parties. For a party's row, they join that party.

### When `quote` fails

- It fails with `BadReservation` exactly when a dish is reserved for a name that matches no party, or more than one.
- It always ends, and doesn't crash, short of running out of memory or stack. If a number would overflow, it fails with `TooLarge`.
- An event of ordinary size is never too large, whatever its dishes' settings. That's one with at most:
  - 100,000 guests, 500 dishes and 100 kinds of rental
  - 10 portions for an adult in each course, twice an adult's helping for a child, and 2,000,000 portions in a tray
  - $100,000 for a tray, a rented item or a server's hour, 1,000 hours, and a minimum of 100,000 servers
  - $1,000,000,000 each for the food minimum and delivery

### The printed quote

- A quote holds the event that it was made from, and its warnings and bill are printed from that.
- It has a warning that names each party in which anyone has no main course. For each other course that anyone misses, it has a note that names the party and the course. How a name's characters are printed is only tested.
- The bill's last row is the quote's total, and the rows above add up to that, in exact dollars and cents. Which amount goes on which of those rows, and lining them up, are only tested.

### The command

- It prints exactly what `render` makes of the quote for the event that it read, and exits with 1 if anyone has no main course and 0 if not. If the writing fails, other than by a closed pipe, it exits with 3.
- It exits with 2 if it refuses the event's JSON or a name in `reserved_for`, or if the numbers are too large.

### What the proofs leave out

The proofs don't rule out a crash in `render` or the command. All of them rely on the claims of Stet's own libraries, such as its big integers.

Time and memory aren't proved, and grow with the number of parties times the number of dishes. An event with 2,000 parties and 40 dishes is quoted at once. One with 100,000 parties and 500 dishes can take half a minute and 2 GB, or 4 GB if each party's adults and children are served apart. It's slower still with many different diets and popularities. If those parties nearly all differ in diet, and the dishes are all mains of mixed popularity, it can take 4 minutes.

## What's only tested

Tests check these rules, but no proof covers them.

- JSON is read with the right defaults, and a need matches its other spellings.
- Every way to read an event refuses a misspelled field, and a saved event reads back the same.
- A `BadReservation` gives the right name and its place.
- Gaps, clashes and rows of room are each listed once, and in order.
- The printed quote warns about nobody who has a main course, and puts warnings before notes. After the notes about missed courses, it has one for each clash, and then one for each dish with extra trays.
- Each row of the printed bill has the right label and amount, and the rows still add up once the table is laid out.
- The heading is right, and so are the headcount and needs in a warning or a note.
- The tables of trays, staff, rentals and room have the quote's numbers, and their costs come to the bill's lines.
- A name reads the same in warnings, notes and tables, and can't add a line to the printed quote. Its words aren't checked, so a rental may be called "Total".
- The command takes its arguments, and words its errors, correctly.
- Another project can add the library and call it, and the event and the program on this page print what's shown here.

To check all of this yourself, run `stet prove --thorough` and then `stet test --thorough --scripts`.
