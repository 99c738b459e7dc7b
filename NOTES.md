# Notes

## Open questions about the spec
- **What does "how many more guests the trays would feed" count?** Here, it's the adults who could be added to the list without any dish needing another tray. So one full dish makes it 0, even if others have plenty left. Counting all leftovers would give a larger number, but would rely on late guests eating whatever remains.
- **What are service and tax charged on?** That differs by caterer and by place, so the rates say. Unless they do, service is charged on food, and tax on everything, service included.
- **Do staff, delivery and service count toward the food minimum?** The spec only rules out rentals and tax. Here nothing but trays of food counts.
- **Does a guest who can eat nothing in one course eat more of another?** Here they don't. The gap is reported, and nothing is ordered in its place.

## Rules that must always hold
1. No guest is given a portion of a dish that they can't eat.
2. Anyone who is left without a main course is flagged.
3. In each course where a guest can eat something, their whole appetite is ordered for.
4. The trays always cover the portions, and I never pay for a tray that they don't need.
5. Only food counts toward the food minimum. Rentals and tax never do.
6. The total is the sum of the lines that I'm shown.
7. If the quote says that more guests fit, I can invite them without another tray.
