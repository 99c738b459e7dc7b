# Reviews

## 2027-01-07, at b03f5a3

One small bug, in matching needs. None in the trays, the money or the room for more guests.

### What I tried
- 6,000 random events, with every setting, through the built command. Each printed line and exit code matched a separate model in exact fractions. 2,289 of them bought extra trays.
- 2,000 events without `fill_to` printed just what the build before extra trays does (fa4987c). On 4,000 parties and 500 dishes, the two builds run the same number of instructions, to 0.01%.
- About 100 odd inputs: numbers at and past their limits, nulls, repeated fields, JSON that's cut short, doubled or not UTF-8, and names with line breaks, escapes or other scripts. Also a link, a folder, closed streams, a full disk, and the command piped into itself. None crashed it.
- From another project: an event that's saved as JSON and read back gets the same quote.
- 100,000 parties and 500 dishes, which took 4 to 8 s and 2 GB. With adults and children served apart, they took 11 s and 4 GB. With nearly all different diets and 500 mains, they took 2.5 minutes, as README.md warns. 2,000 such parties take 1 s.

### Bugs

**1. A Turkish label in capitals doesn't meet the same need in lower case, and the price changes with no warning.**

    {"guests": [{"name": "Aile", "adults": 20, "needs": ["glutensiz"]}],
     "menu": [
       {"name": "Hindi", "course": "main", "serves": 10, "price": 100, "suits": ["GLUTENSİZ"]},
       {"name": "Kuzu", "course": "main", "serves": 10, "price": 300, "suits": ["glutensiz"]}],
     "rates": {}}

- The right answer is one tray of each, for $400.00, as it is with the label `Glutensiz`. README.md says that a need can be any words, and NOTES.md that needs match whatever their case. `GLUTENSİZ` is how `glutensiz` (gluten-free) is written in capitals.
- The program orders no Hindi and two trays of Kuzu, for $600.00. It prints no warning or note, and exits with 0. Without Kuzu, it warns that all 20 have no main course.
- The same goes for `FINDIKSIZ` against `fındıksız`, and `İnek sütsüz` against `inek sütsüz`. In each case a safe dish is withheld, and nobody is served an unsafe one.

### For the owner to decide
I saw each of these, and don't count them as bugs.

1. **Should an extra tray be bought when its rental raises the total?** NOTES.md asks this with an example of $9.79, but it can be far more. Take 8 adults, a $500 minimum, Turkey (10 at $100), the side Rolls (10 at $5) and a $9 platter for each tray. The total is $518.00. With `fill_to` 1000 on the rolls it's $1,229.00, and the note says only that "the top-up buys 79 extra trays of Rolls".
2. **Should a calling program be able to read an event without the check for misspelled fields?** The command and `Event.from_json` refuse `"need": ["nut-free"]`. But `json.decode<Event>` skips it, so that guest is served a pecan roast with no warning.
3. **Should `render` refuse a quote that was made from another event?** A caller who shortens the guest list, and then renders the old quote, crashes with an index out of range.
4. **Should a calling program be able to make a blank need?** JSON refuses one, but `Need("")` is accepted. That party is refused every dish, with `WARNING: no main course for F (1 adult; )`.
5. **Should a rental be allowed the name "Total"?** The quote then has two lines that begin with that word, in different tables.

These can mislead too, but you've settled them, and they work as NOTES.md says:
- A typo or an invisible character in a label changes the price with no warning. `nut-fre` on one of two mains turned $400.00 into $600.00.
- A dish that nobody is served can make a row of room 0, with 42 portions of the main to spare.
- A row of room doesn't say if those guests would miss a course other than the main.

## 2027-01-07, a second look, at aa9069d

Two small bugs, both with pasted text. None in the trays, the money or the room for more guests. The code hasn't changed since the review above, so its bug and questions still stand.

### What I tried
- 1,500 random events through the built command, 684 of them with extra trays. I invited as many adults as each printed row of room allows, and then one more, and all 5,355 new quotes bore the row out. Listing the guests one by one and shuffled, with needs and reservations repeated, changed no portion, tray or total.
- About 90 other ways to write a value, such as exponents, 400 digits, prices in quotes, a list for an object and an escaped field name. Each was read exactly or refused. Also a byte-order mark, Windows line ends, UTF-16 and odd arguments.
- 5,729 pairs of a letter and its other case or accented form, as a need and a label. Only the Turkish dotless i failed, as above.
- From another project: for every Unicode character, a need that's written out and read back is the same need. A caller can't add trays to an order.
- Other ways to be large. 20,000 dishes with 1,000 rentals took 0.1 s, and 2,000 parties with 100 needs each took 1.5 s. 100,000 parties who are all flagged, or all have a reserved dish, took under 3 s. With 500 dishes and three allergies each, they took 17 s and 2 GB. 20,000 parties who are each named by half of 500 mains took 25 s.

### Bugs

**1. A label that's joined by a minus sign doesn't meet the same need with a hyphen, and the price changes with no warning.**

    {"guests": [{"name": "Family", "adults": 20, "needs": ["nut-free"]}],
     "menu": [
       {"name": "Turkey", "course": "main", "serves": 10, "price": 100, "suits": ["nut\u2212free"]},
       {"name": "Lamb", "course": "main", "serves": 10, "price": 300, "suits": ["nut-free"]}],
     "rates": {}}

- The right answer is one tray of each, for $400.00, as it is with an en dash or an em dash. NOTES.md says that words may be joined by the "dashes and the like that pasted text has". The label shows as `nut−free`, and text that's copied from a PDF can have this character for a hyphen.
- The program orders no Turkey and two trays of Lamb, for $600.00. It prints no warning or note, and exits with 0. Nobody is served an unsafe dish.
- The hyphen bullet, `\u2043`, does the same.
- A test in src/diet.tests expects that neither character joins words, so it disagrees with my reading of NOTES.md.

**2. A name with an invisible direction mark is garbled in warnings and notes, though it's right in the tables.** Hebrew or Arabic text that's pasted often has such marks.

    {"guests": [{"name": "\u200fCohen", "adults": 2, "needs": ["vegan"]}, {"name": "Family", "adults": 6}],
     "menu": [{"name": "\u200fBrisket", "course": "main", "serves": 10, "price": 100, "fill_to": 2}],
     "rates": {"food_minimum": 200}}

- The right answer has `Cohen` and `Brisket`, which is what the host sees in her file, and how the same quote's table prints the dish.
- The program prints `WARNING: no main course for �Cohen (2 adults; vegan)` and `Note: the top-up buys 1 extra tray of �Brisket`. `\u200e` does the same. The numbers and the exit code are right.

### For the owner to decide
I saw each of these, and don't count them as bugs.

1. **Should a Greek label in capitals meet the same need in lower case?** Greek drops its accents in capitals, so `χωρίς γλουτένη` (gluten-free) is written `ΧΩΡΙΣ ΓΛΟΥΤΕΝΗ`. The two don't match, and in bug 1's event they turn $400.00 into $600.00 with no warning. NOTES.md says both that case doesn't matter and that any other difference does. A curly apostrophe doesn't match a straight one either, as in `sans lait d’amande`.
2. **Should a need with a comma in it be refused?** The quote prints two needs as `vegan, nut-free`. A host who types that as one need is warned that the guest has no main course, even if a dish suits both. The only hint is its spelling in the quote, `vegan,-nut-free`.
3. **Should `render` notice a guest list that's been reordered?** This adds to question 3 above, and README.md does ask for the quote's own event. With the sample's guests reversed, the old quote doesn't crash. It warns that "Family and friends" have no main course, and never names Theo, who is the one without.
