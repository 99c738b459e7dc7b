# Reviews

## 2027-01-07, at b03f5a3

One small bug, in matching needs. None in the trays, the money or the room for more guests.

### What I tried
- 6,000 random events, with every setting, through the built command. Each printed line and exit code matched a separate model in exact fractions. 2,289 of them bought extra trays.
- 2,000 events without `fill_to` printed just what the build before extra trays does (fa4987c). On 4,000 parties and 500 dishes, the two builds run the same number of instructions, to 0.01%.
- About 100 odd inputs: numbers at and past their limits, nulls, repeated fields, JSON that's cut short, doubled or not UTF-8, and names with line breaks, escapes or other scripts. Also a link, a folder, closed streams, a full disk, and the command piped into itself. None crashed it.
- From another project: an event that's saved as JSON and read back gets the same quote.
- 100,000 parties and 500 dishes, which took 4 to 8 s and 2 GB. With adults and children served apart, they took 11 s and 4 GB. With nearly all different diets and 500 mains, they took 2.5 minutes, as README.md warns. 2,000 such parties take 1 s.

### Bugs

**1. A Turkish label in capitals doesn't meet the same need in lower case, and the price changes with no warning.**

    {"guests": [{"name": "Aile", "adults": 20, "needs": ["glutensiz"]}],
     "menu": [
       {"name": "Hindi", "course": "main", "serves": 10, "price": 100, "suits": ["GLUTENSİZ"]},
       {"name": "Kuzu", "course": "main", "serves": 10, "price": 300, "suits": ["glutensiz"]}],
     "rates": {}}

- The right answer is one tray of each, for $400.00, as it is with the label `Glutensiz`. README.md says that a need can be any words, and NOTES.md that needs match whatever their case. `GLUTENSİZ` is how `glutensiz` (gluten-free) is written in capitals.
- The program orders no Hindi and two trays of Kuzu, for $600.00. It prints no warning or note, and exits with 0. Without Kuzu, it warns that all 20 have no main course.
- The same goes for `FINDIKSIZ` against `fındıksız`, and `İnek sütsüz` against `inek sütsüz`. In each case a safe dish is withheld, and nobody is served an unsafe one.

### For the owner to decide
I saw each of these, and don't count them as bugs.

1. **Should an extra tray be bought when its rental raises the total?** NOTES.md asks this with an example of $9.79, but it can be far more. Take 8 adults, a $500 minimum, Turkey (10 at $100), the side Rolls (10 at $5) and a $9 platter for each tray. The total is $518.00. With `fill_to` 1000 on the rolls it's $1,229.00, and the note says only that "the top-up buys 79 extra trays of Rolls".
2. **Should a calling program be able to read an event without the check for misspelled fields?** The command and `Event.from_json` refuse `"need": ["nut-free"]`. But `json.decode<Event>` skips it, so that guest is served a pecan roast with no warning.
3. **Should `render` refuse a quote that was made from another event?** A caller who shortens the guest list, and then renders the old quote, crashes with an index out of range.
4. **Should a calling program be able to make a blank need?** JSON refuses one, but `Need("")` is accepted. That party is refused every dish, with `WARNING: no main course for F (1 adult; )`.
5. **Should a rental be allowed the name "Total"?** The quote then has two lines that begin with that word, in different tables.

These can mislead too, but you've settled them, and they work as NOTES.md says:
- A typo or an invisible character in a label changes the price with no warning. `nut-fre` on one of two mains turned $400.00 into $600.00.
- A dish that nobody is served can make a row of room 0, with 42 portions of the main to spare.
- A row of room doesn't say if those guests would miss a course other than the main.
