#!/bin/sh
# Adds the library to another project, and calls it from there. Tests in this project can import
# private modules, so they don't show what a caller can reach.
set -eu

library=$(cd "$(dirname "$0")/.." && pwd)
work=$(mktemp -d)
trap 'rm -rf "$work"' EXIT
cd "$work"
stet new caller tool empty
cd caller
stet add "$library" feast/catering

cp "$library/examples/feast.json" src/
cat > src/main.stet <<'END'
import feast/catering { Event }
import feast/catering/report

const sample: [u8] = embed "feast.json"

fn main() {
  event = Event.from_json(sample)
  Console.print(report.render(catering.quote(event)).trim_end())
}
END
stet run > printed
diff "$library/examples/feast.txt" printed

# The program in README.md has to print what README.md says.
sed -n '/^```stet$/,/^```$/p' "$library/README.md" | sed '1d;$d' > src/main.stet
stet run > printed
sed -n 's/.*This program prints `\([^`]*\)`.*/\1/p' "$library/README.md" | diff - printed

# A caller can set whom a dish is for, tell who goes without, and tell why a name is refused.
cat > src/main.stet <<'END'
import feast/catering { BadReservation, Dish, Event, Party, PartyNames, Popularity, Rates }

fn outcome(name: Str) -> Text {
  quote = catering.quote(Event {
    guests: [Party { name: "Lees", adults: 2, children: 3 }],
    menu: [
      Dish {
        name: "Macaroni",
        course: :main,
        serves: 10,
        price: 45,
        popularity: 4,
        only_for: :children,
        reserved_for: [name],
      },
    ],
    rates: Rates { staff: none },
  }) catch BadReservation(bad) { return "{bad.matches} parties are named {bad.name}" }

  gap = quote.gaps[0]
  "{gap.adults} adults and {gap.children} children go without"
}

fn main() {
  Console.print(outcome("Lees"))
  Console.print(outcome("lees"))
  Console.print("{Popularity.of(0) is none} {Popularity.of(101) is none} {PartyNames.of([]) is none}")
}
END
stet run > printed
diff - printed <<'END'
2 adults and 0 children go without
0 parties are named lees
true true true
END

# A caller can let the top-up buy extra trays, and tell how many it bought.
cat > src/main.stet <<'END'
import feast/catering { Dish, Event, FillLimit, Party, Rates }

fn main() {
  quote = catering.quote(Event {
    guests: [Party { name: "Family", adults: 8 }],
    menu: [Dish { name: "Turkey", course: :main, serves: 10, price: 100, fill_to: 5 }],
    rates: Rates { staff: none, food_minimum: 300 },
  })

  Console.print("{quote.orders[0].trays} trays, {quote.orders[0].extra_trays} of them extra")
  Console.print("{FillLimit.of(0) is none} {FillLimit.of(1001) is none}")
}
END
stet run > printed
diff - printed <<'END'
3 trays, 2 of them extra
true true
END

# A misspelled "needs" is refused however a caller reads it, and a saved event can be read back.
cat > src/main.stet <<'END'
import feast/catering { Event }
import feast/catering/report
import json

const sample: [u8] = embed "feast.json"
const ann = `{"guests":[{"name":"Ann","adults":1,"need":["nut-free"]}],"menu":[{"name":"Pecan roast","course":"main","serves":10,"price":100}],"rates":{}}`

fn outcome(read: fn() -> Event fails json.Error) -> Text {
  event = read() catch _ { return "refused" }
  if catering.quote(event).is_anyone_unfed() { "flagged" } else { "served" }
}

fn main() {
  for field in [`"need"`, `"needs"`] {
    source = ann.replace(`"need"`, field)
    Console.print(outcome(() => Event.from_json(source)))
    Console.print(outcome(() => json.decode<Event>(source)))
  }

  event = json.decode<Event>(json.encode(Event.from_json(sample)))
  Console.print(report.render(catering.quote(event)).trim_end())
}
END
stet run > printed
printf '%s\n' refused refused flagged flagged | cat - "$library/examples/feast.txt" | diff - printed

# A quote prints as it was made, whatever has happened to its event since.
cat > src/main.stet <<'END'
import feast/catering { Event }
import feast/catering/report

const sample: [u8] = embed "feast.json"

fn print_old_quote(change: fn(edit Event)) {
  var event = Event.from_json(sample)
  quote = catering.quote(event)
  change(edit event)
  Console.print(report.render(quote).trim_end())
}

fn main() {
  print_old_quote(event => event.guests = event.guests.reversed())
  print_old_quote(event => event.menu.reverse())
  print_old_quote(event => event.rates.tax_percent = 5)
  print_old_quote(event => event.guests = [event.guests[0]])
}
END
stet run > printed
for _ in 1 2 3 4; do cat "$library/examples/feast.txt"; done | diff - printed

# Nor can a caller change a quote's event, or give it another.
for misuse in 'quote.event.menu.reverse()' 'quote = catering.Quote { ..quote, event }'; do
  cat > src/main.stet <<END
import feast/catering { Event }
import feast/catering/report

const sample: [u8] = embed "feast.json"

fn main() {
  event = Event.from_json(sample)
  var quote = catering.quote(event)
  $misuse
  Console.print(report.render(quote))
}
END
  if stet check > printed 2>&1; then echo "expected '$misuse' to be refused"; exit 1; fi
  grep -q private-field printed || { cat printed; exit 1; }
done
