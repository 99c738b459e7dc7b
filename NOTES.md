# Notes

## Open questions about the spec
None.

## Rules that must always hold
1. No guest is given a portion of a dish that they can't eat, that isn't for their age, or that's reserved only for others.
2. In each course on the menu, and always in the main, every adult and child has their whole appetite ordered for or is reported as going without. Anyone who is left without a main course is flagged.
3. The trays always cover the portions, and I never pay for a tray that they don't need, other than the extra trays that I let the top-up buy. Those never take the food above the minimum, or a dish above its `fill_to`, and the total is the same with `fill_to` as without it.
4. Only trays of food count toward the food minimum. Rentals, staff, delivery, service and tax never do.
5. The total is the sum of the lines that I'm shown.
6. If any row says that more guests fit, I can invite them without another tray.
7. An event of ordinary size gets a quote, with any valid settings on its dishes. README.md gives that size, which the owner has accepted.
8. Every way to read an event refuses a misspelled field.
9. A quote is printed as it was made, whatever has happened to its event since.

## Other rules
These are the ones that SPEC.md and README.md don't give.

Input:
- An event needs at least one party, and a party at least one guest. An empty menu is quoted, with everyone flagged.
- Prices are in dollars, with at most two decimal places. Percentages are from 0 to 100, with at most four.
- A dish's `popularity`, `only_for`, `reserved_for` and `fill_to` can't be null.
- A name that's repeated in `reserved_for` counts once, and parties may share a name that no dish lists. If several names are wrong, the first on the menu is reported.

Needs:
- The Greek accents that are ignored include the diaeresis, which capitals can add, and the breathings of older spelling. A dot over an i is always ignored.
- A need with a comma in it is one need.
- JSON refuses a blank need or label, which includes one that's only joiners and direction marks. A blank need that a calling program makes withholds dishes as any other does.
- A label that no guest needs isn't pointed out, even if it's a typo.

Trays and money:
- A guest who goes without one course eats no more of another. They still count for servers and rentals, and a child counts as a whole guest for both.
- A dish that no guest is served is listed with no trays, so it leaves no room for extra guests who would be served it.
- A dish that's listed twice is two dishes, and gets two shares of an appetite.
- What's left of the top-up gets no note, and bears service and tax as food does.
- Wages, service and tax are each rounded once, and half a cent rounds up. Portions are shown rounded up to two places.

The printed quote:
- A party has one warning or note for a course, which counts only those who go without.
- A reserved dish gets its note when it doesn't meet the party's needs, whatever age it's for. It gets none just because the party has nobody of its age.
- Notes about reserved dishes are in the menu's order and then the guest list's. Those about extra trays are in the menu's order.
- The rows of room for joining a party follow those for diets, in the guest list's order. A row doesn't say if its adults would miss a course other than the main.
- A name's direction marks (U+200E, U+200F and U+061C) are left out, though they still count in `reserved_for`. A line break or other control character prints as `�`.
