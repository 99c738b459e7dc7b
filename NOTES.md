# Notes

## Open questions about the spec
None.

## Rules that must always hold
1. No guest is given a portion of a dish that they can't eat, that isn't for their age, or that's reserved only for others.
2. Anyone who is left without a main course is flagged.
3. In each course, every adult and child has their whole appetite ordered for or is reported as going without, unless the menu has no such course.
4. The trays always cover the portions, and I never pay for a tray that they don't need, other than the extra trays that I let the top-up buy. Those only spend money that I owed anyway: the total is the same with `fill_to` as without it.
5. Only food counts toward the food minimum. Rentals and tax never do.
6. The total is the sum of the lines that I'm shown.
7. If any row says that more guests fit, I can invite them without another tray.
8. An event of ordinary size gets a quote, with any valid settings on its dishes. README.md gives that size, which the owner has accepted.
9. Extra trays never take the food above the minimum, or a dish above its `fill_to`.
10. An event without `fill_to` prints exactly what it did before there were extra trays, and as fast. The only exceptions are the rules below for spelling needs and printing names.
11. Every way to read an event refuses a misspelled field.
12. A quote is printed as it was made, whatever has happened to its event since.

## Other rules
- Needs match whatever their case, and whether their words are joined by spaces, hyphens or underscores. README.md lists the other spellings that match, and any other difference withholds the dish.
- The Greek accents that are ignored include the diaeresis, which capitals can add, and the breathings of older spelling. A dot over an i is always ignored.
- A need with a comma in it is one need.
- JSON refuses a blank need or label, which includes one that's only joiners and direction marks. A blank need that a calling program makes withholds dishes as any other does.
- A label that no guest needs isn't pointed out, even if it's a typo.
- In each course, a party's adults and its children are served separately, from the dishes that meet their needs and are for their age. If any of those are reserved for their party, they're served just those, and otherwise those that aren't reserved. Their appetite is divided among them exactly in proportion to popularity.
- A name in `reserved_for` has to match just one party, exactly, and counts once if it's repeated. Parties may share a name that no dish lists. If several names are wrong, the first on the menu is reported.
- A dish's `popularity`, `only_for`, `reserved_for` and `fill_to` may be left out, but can't be null.
- An event needs at least one party, and a party at least one guest. An empty menu is quoted, with everyone flagged.
- Guests who are served nothing in another course that's on the menu get a note, which doesn't change the exit code. A party has one warning or note for a course, which counts only those who go without.
- A guest who goes without one course eats no more of another. Nothing is ordered in its place.
- A dish that's reserved for a party whose needs it doesn't meet gets a note, whatever age it's for. These notes follow those about missed courses, in the menu's order and then the guest list's, and don't change the exit code.
- A dish that's reserved for a party with nobody of its age gets no note for that.
- Guests who are served nothing still count for servers and rentals, and a child counts as a whole guest for both.
- A dish that no guest is served is listed with no trays. It then leaves no room for extra guests who would be served it.
- A dish that's listed twice is two dishes, and gets two shares of an appetite.
- Room for more guests is the number of adults who could be added before any dish that they'd be served needs another tray. So one full dish makes it 0, even if others have plenty left.
- Room is shown for adults with no needs, and for each diet on the list. Nothing is reserved for those adults, who come as a new party or join one that no dish names. Then each party that a dish names has a row for adults who join it, in the guest list's order.
- The rows of room are alternatives, and don't add up. They're about food alone, so those guests may still need more servers or rentals.
- A row of room shows 0 if those adults would be served no main course. It doesn't say if they'd miss another course.
- Only trays of food count toward the food minimum, so staff, delivery and service don't.
- The rates say what service and tax are charged on. Unless they do, service is charged on food, and tax on everything, service included.
- Once the portions have their trays, the top-up to the food minimum buys extra trays of the dishes that have `fill_to`, in the menu's order. Each takes as many as its `fill_to` allows and what's left pays for in full, but stops before the first that would raise the rentals' cost. Later dishes still get their turn, and a rental that's priced at $0 stops nothing. A dish that nobody is served, or that's priced at $0, takes none, and `fill_to` never takes a tray away.
- An extra tray changes no portions. It counts as any other does in the table of trays, on the bill, for rentals and in the room for more guests.
- Each dish that takes extra trays gets a note. These follow all the other notes, in the menu's order, and don't change the exit code.
- What's left of the top-up stays on its line, with no note, and bears service and tax as food does.
- A name reads the same in warnings, notes and tables. Its direction marks (U+200E, U+200F and U+061C) are left out, though they still count in `reserved_for`. A line break or other control character prints as `�`.
- A rental may have any name, even "Total".
- Wages, service and tax are each rounded once, to the nearest cent, and half a cent rounds up. Portions are exact, and are shown rounded up to two places.
- Prices are in dollars, with at most two decimal places. Percentages are from 0 to 100, with at most four.
