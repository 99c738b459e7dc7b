#!/bin/sh
# Runs the built program, $PROGRAM, on README.md's event, a very large dinner and a full disk.
set -eu

readme=$(cd "$(dirname "$0")/.." && pwd)/README.md
work=$(mktemp -d)
trap 'rm -rf "$work"' EXIT
cd "$work"

# The event in README.md has to get the quote that's shown there.
readme_block() { sed -n '/^```'"$1"'$/,/^```$/p' "$readme" | sed '1d;$d'; }
readme_block json > dinner.json
"$PROGRAM" dinner.json > out
readme_block text | diff - out

# 60,000 guests are listed one by one. The 30,000 with no needs share 30 mains, and the vegans
# share the first 3 of them. So those 3 need 11,000 portions each, and the rest need 1,000.
awk 'BEGIN {
  printf "{\"guests\": ["
  for (i = 0; i < 60000; i++) {
    printf "%s{\"name\": \"Guest %d\", \"adults\": 1, \"needs\": [%s]}", \
      (i ? "," : ""), i, (i % 2 ? "\"vegan\"" : "")
  }
  printf "], \"menu\": ["
  for (i = 0; i < 30; i++) {
    printf "%s{\"name\": \"Dish %d\", \"course\": \"main\", \"serves\": 10, \"price\": 100,", \
      (i ? "," : ""), i
    printf " \"suits\": [%s]}", (i < 3 ? "\"vegan\"" : "")
  }
  print "], \"rates\": {\"tax_percent\": 10}}"
}' > large.json

expect_line() {
  grep -qE -- "$1" out || { echo "expected '$1', but got: $(cat out)"; exit 1; }
}

"$PROGRAM" large.json > out
expect_line '^main +Dish 2 +11000\.00 +10 +1100 '
expect_line '^main +Dish 3 +1000\.00 +10 +100 '
expect_line '^Total +\$660,000\.00$'

# The minimum leaves a top-up of $100,050. The first 3 dishes are already past their `fill_to`, the
# next takes 900 extra trays, and the one after it takes the 100 that can still be paid for.
sed 's/"price": 100,/& "fill_to": 1000,/g; s/"tax_percent"/"food_minimum": 700050, &/' large.json \
  > filled.json
"$PROGRAM" filled.json > out
expect_line '^main +Dish 2 +11000\.00 +10 +1100 '
expect_line '^main +Dish 3 +1000\.00 +10 +1000 '
expect_line '^main +Dish 5 +1000\.00 +10 +100 '
expect_line '^Note: the top-up buys 900 extra trays of Dish 3$'
expect_line '^Note: the top-up buys 100 extra trays of Dish 4$'
expect_line '^Top-up .* \$50\.00$'
expect_line '^Total +\$770,055\.00$'

# The 6,000 needed trays take 10 racks, which have 500 places to spare. So that's all that the top-up
# buys, and the total is the minimum and those racks, with tax.
sed 's/"tax_percent"/"rentals": [{"name": "Rack", "price": 5, "per": "tray", "covers": 650}], &/' \
  filled.json > racks.json
"$PROGRAM" racks.json > out
expect_line '^Note: the top-up buys 500 extra trays of Dish 3$'
expect_line '^main +Dish 4 +1000\.00 +10 +100 '
expect_line '^Rack +10 '
expect_line '^Total +\$770,110\.00$'

# One dish is reserved for all 30,000 vegans by name, so it's all that they're served. Each of them
# gets a row of room. The others split their appetite 1 to 3 between the two open dishes.
sed 's/\], "menu".*//' large.json > reserved.json
awk 'BEGIN {
  tray = "\"course\": \"main\", \"serves\": 7, \"price\": 100, \"suits\": [\"vegan\"]"
  printf "], \"menu\": [{\"name\": \"Squash\", %s, \"reserved_for\": [", tray
  for (i = 1; i < 60000; i += 2) printf "%s\"Guest %d\"", (i > 1 ? "," : ""), i
  printf "]}, {\"name\": \"Rice\", %s}, ", tray
  printf "{\"name\": \"Pasta\", %s, \"popularity\": 3}], \"rates\": {}}\n", tray
}' >> reserved.json

"$PROGRAM" reserved.json > out
expect_line '^main +Squash +30000\.00 +7 +4286 '
expect_line '^main +Rice +7500\.00 +7 +1072 '
expect_line '^main +Pasta +22500\.00 +7 +3215 '
rows=$(grep -cE '^joining Guest [0-9]+ +2 +Squash$' out || true)
[ "$rows" = 30000 ] || { echo "expected 30000 rows for joining, but got $rows"; exit 1; }

if [ -w /dev/full ]; then
  code=0
  "$PROGRAM" large.json > /dev/full 2> out || code=$?
  [ "$code" = 3 ] || { echo "expected exit code 3 on a full disk, but got $code"; exit 1; }
  expect_line 'the quote is incomplete'
fi
