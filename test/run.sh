#!/bin/sh
# Runs the built program, $PROGRAM, on a very large dinner and a full disk.
set -eu

work=$(mktemp -d)
trap 'rm -rf "$work"' EXIT
cd "$work"

# 60,000 guests are listed one by one. The 30,000 with no needs share 30 mains, and the vegans
# share the first 3 of them. So those 3 need 11,000 portions each, and the rest need 1,000.
awk 'BEGIN {
  printf "{\"guests\": ["
  for (i = 0; i < 60000; i++) {
    printf "%s{\"name\": \"Guest %d\", \"adults\": 1, \"needs\": [%s]}", \
      (i ? "," : ""), i, (i % 2 ? "\"vegan\"" : "")
  }
  printf "], \"menu\": ["
  for (i = 0; i < 30; i++) {
    printf "%s{\"name\": \"Dish %d\", \"course\": \"main\", \"serves\": 10, \"price\": 100,", \
      (i ? "," : ""), i
    printf " \"suits\": [%s]}", (i < 3 ? "\"vegan\"" : "")
  }
  print "], \"rates\": {\"tax_percent\": 10}}"
}' > large.json

expect_line() {
  grep -qE -- "$1" out || { echo "expected '$1', but got: $(cat out)"; exit 1; }
}

"$PROGRAM" large.json > out
expect_line '^main +Dish 2 +11000\.00 +10 +1100 '
expect_line '^main +Dish 3 +1000\.00 +10 +100 '
expect_line '^Total +\$660,000\.00$'

if [ -w /dev/full ]; then
  code=0
  "$PROGRAM" large.json > /dev/full 2> out || code=$?
  [ "$code" = 3 ] || { echo "expected exit code 3 on a full disk, but got $code"; exit 1; }
  expect_line 'the quote is incomplete'
fi
