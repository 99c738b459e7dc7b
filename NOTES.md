# Notes

## Open questions about the spec
- **What does "how many more guests the trays would feed" count?** Here, it's the adults who could be added to the list without any dish needing another tray. So one full dish makes it 0, even if others have plenty left. Counting all leftovers would give a larger number, but would rely on late guests eating whatever remains.
- **What are service and tax charged on?** That differs by caterer and by place, so the rates say. Unless they do, service is charged on food, and tax on everything, service included.
- **Do staff, delivery and service count toward the food minimum?** The spec only rules out rentals and tax. Here nothing but trays of food counts.
- **Does a guest who can eat nothing in one course eat more of another?** Here they don't. The gap is reported, and nothing is ordered in its place.
- **Should the quote point out a label that no guest needs, in case it's a typo?** Here it doesn't. A dish labeled "nut-fre", or with an invisible character in its label, is withheld from nut-free guests. If they have another dish in that course, nothing is flagged, though the trays and the price change. A warning would also name labels that are right but unused.
- **Should a dish that nobody on the list can eat limit the room for more guests?** Here it does. Seven vegans with turkey on the menu and 43 spare portions of squash get room for 0 guests with no needs, since one would need a tray of turkey. Leaving the turkey out would give 43.
- **Should a row of room say when those guests would miss a course?** Here only a missing main course shows. The sample has room for 7 gluten-free adults, who would get no dessert.

## Rules that must always hold
1. No guest is given a portion of a dish that they can't eat.
2. Anyone who is left without a main course is flagged.
3. In each course where a guest can eat something, their whole appetite is ordered for.
4. The trays always cover the portions, and I never pay for a tray that they don't need.
5. Only food counts toward the food minimum. Rentals and tax never do.
6. The total is the sum of the lines that I'm shown.
7. If the quote says that more guests fit, I can invite them without another tray.
8. An event of ordinary size gets a quote. README.md gives that size.

## Other rules
- Needs match whatever their case, and whether their words are joined by spaces, hyphens or underscores. That includes the no-break spaces, dashes and the like that pasted text has. Any other difference makes them different needs, so the dish is withheld.
- An event needs at least one party, and a party at least one guest. An empty menu is quoted, with everyone flagged.
- A guest who can eat nothing in another course that's served gets a note, which doesn't change the exit code.
- Guests who can eat nothing still count for servers and rentals, and a child counts as a whole guest for both.
- A dish that no guest can eat is listed with no trays. It then leaves no room for extra guests who would eat it.
- A dish that's listed twice is two dishes, and gets two shares of an appetite.
- Room for more guests is shown for adults with no needs, and for each diet on the list. The rows are alternatives, and don't add up. They're about food alone, so those guests may still need more servers or rentals.
- A top-up to the food minimum buys no food. It bears service and tax as food does.
- Wages, service and tax are each rounded once, to the nearest cent, and half a cent rounds up. Portions are exact, and are shown rounded up to two places.
- Prices are in dollars, with at most two decimal places. Percentages are from 0 to 100, with at most four.
