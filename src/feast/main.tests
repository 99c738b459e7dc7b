// These tests run the real main on a simulated machine.
import json
import server/scenarios { CommandResult, run_command }
import ../samples { CheapRentals, SmallGuests, SmallMenu, SmallMinimum, feast_json, small_event }

const feast_quote: [u8] = embed "../../examples/feast.txt"

const drop_off = """
  \{"guests": [\{"name": "Family", "adults": 7}],
   "menu": [\{"name": "Ham", "course": "main", "serves": 10, "price": 90}],
   "rates": \{}}
  """

fn with_tool(scene: fn()) {
  scenarios.run(main, autostart: false, files: [("feast.json", feast_json)], scene)
}

test "a guest without a main course is in the quote, and in the exit code" with scenarios {
  with_tool(() => {
    expect run_command("feast.json") == CommandResult {
      exit_code: 1,
      stdout: feast_quote.utf8_lossy(),
      stderr: "feast: some guests have no main course\n",
    }
  })
}

test "a missing dessert is only a note" with scenarios {
  with_tool(() => {
    mended = feast_json.utf8_lossy().replace(`["vegan"]`, `["vegan", "nut-free"]`)
    run = run_command("", input: mended)
    expect (run.exit_code, run.stderr) == (0, "")
    expect run.stdout.contains("Note: no dessert for Theo") and not run.stdout.contains("WARNING")
  })
}

test "a drop-off has no staff, rentals or warnings" with scenarios {
  expected = """
    Catering quote for 7 adults

    Course  Dish  Portions  Per tray  Trays    Cost
    main    Ham       7.00        10      1  $90.00

    Food             $90.00
    No food minimum   $0.00
    Staff             $0.00
    Rentals           $0.00
    Delivery          $0.00
    Service at 0%     $0.00
    Tax at 0%         $0.00
    Total            $90.00

    Room for more guests (any one row)  Adults  Limited by
    no dietary needs                         3  Ham

    """
  with_tool(() => {
    expect run_command(each("", "-"), input: drop_off) == CommandResult { stdout: expected }
  })
}

test "any event gets the library's quote, and exits with 1 just if someone is unfed" (
  guests: SmallGuests,
  menu: SmallMenu,
  minimum: SmallMinimum,
  rentals: CheapRentals,
) with scenarios {
  event = small_event(guests, menu, minimum, rentals)
  quote = catering.quote(event)
  with_tool(() => {
    run = run_command("", input: json.encode(event))
    expect run.stdout == report.render(quote)
    expect run.exit_code == if quote.is_anyone_unfed() { 1 } else { 0 }
  })
}

test "a name can't forge a line of the quote" with scenarios {
  with_tool(() => {
    forged = drop_off
      .replace(`"Family"`, `"A\nTotal $1", "needs": ["\u001b[2J"]`)
      .replace("Ham", `B\nTotal $1`)
    printed = run_command("", input: forged).stdout
    expect printed.count("\nTotal") == 1 and not printed.has(0x1b)
  })
}

test "bad input gets one line and no quote" with scenarios {
  with_tool(() => {
    expect run_command("x")
      == CommandResult { exit_code: 2, stderr: "feast: \"x\": no such file or folder\n" }
    expect run_command("", input: drop_off.replace("10", "0"))
      == CommandResult { exit_code: 2, stderr: "feast: \"menu[0].serves\": must be at least 1\n" }
    expect run_command("", input: drop_off.replace("7", "9223372036854775807"))
      == CommandResult { exit_code: 2, stderr: "feast: the numbers are too large to quote\n" }
  })
}

// An event from the JSON of its parties, of its dishes and of its rates' fields.
fn event(guests: [Str], menu: [Text], rates: Str = "") -> Text {
  "\{\"guests\": [{guests.join(", ")}], \"menu\": [{menu.join(", ")}], \"rates\": \{{rates}}}"
}

fn main_dish(name: Str, serves: Int, price: Int, more: Str = "") -> Text {
  fields = "\"name\": \"{name}\", \"course\": \"main\", \"serves\": {serves}, \"price\": {price}"
  if more.is_empty() { "\{{fields}}" } else { "\{{fields}, {more}}" }
}

fn closed_up_rows(printed: Str) -> List<Text> {
  printed.lines().map(line => line.words().map(word => Text(word)).join(" "))
}

fn expect_rows(input: Str, rows: [Str]) {
  printed = closed_up_rows(run_command("", input).stdout)
  for row in rows { expect printed.has(row) }
}

// Returns the exit code, and the quote's warnings, notes, dishes, total and room, with their
// columns closed up.
fn outline(input: Str) -> Text {
  run = run_command("", input)
  var lines: List<Text> = ["exit {run.exit_code}"]
  for block in run.stdout.split_text("\n\n") {
    rows = closed_up_rows(block)
    match rows[0].cut(' ').0 {
      "WARNING:" | "Note:" => lines.extend(rows)
      "Course" | "Room" => lines.extend(rows[1..])
      "Food" => lines.extend(rows.last_items(1))
      else => {}
    }
  }

  lines.join("\n")
}

test "a popular dish takes more of each appetite" with scenarios {
  guests = [
    `{"name": "Family", "adults": 30}`,
    `{"name": "Raos", "adults": 5, "needs": ["vegetarian"]}`,
  ]
  menu = [
    main_dish("Turkey", 10, 100, `"popularity": 4`),
    main_dish("Ham", 10, 80),
    main_dish("Lasagna", 10, 60, `"suits": ["vegetarian"]`),
  ]
  expected = """
    exit 0
    main Turkey 20.00 10 2 $200.00
    main Ham 5.00 10 1 $80.00
    main Lasagna 10.00 10 1 $60.00
    Total $340.00
    no dietary needs 0 Turkey
    vegetarian 0 Lasagna
    """
  with_tool(() => { expect outline(event(guests, menu)) == expected })
}

test "a warning or a note counts only those who go without" with scenarios {
  guests = [`{"name": "Lees", "adults": 2, "children": 3}`]
  menu = [
    main_dish("Macaroni", 10, 45, `"only_for": "children"`),
    `{"name": "Rum cake", "course": "dessert", "serves": 8, "price": 30, "only_for": "adults"}`,
  ]
  expected = """
    exit 1
    WARNING: no main course for Lees (2 adults; no dietary needs)
    Note: no dessert for Lees (3 children; no dietary needs)
    main Macaroni 1.50 10 1 $45.00
    dessert Rum cake 2.00 8 1 $30.00
    Total $75.00
    no dietary needs 0 no main course
    """
  with_tool(() => { expect outline(event(guests, menu)) == expected })
}

test "a party's adults are served their reserved dishes, and its children an open one"
    with scenarios {
  guests = [`{"name": "Head table", "adults": 4, "children": 2}`, `{"name": "Hall", "adults": 20}`]
  reserved = `"reserved_for": ["Head table"], "only_for": "adults"`
  menu = [
    main_dish("Turkey", 12, 100),
    main_dish("Lobster", 5, 150, reserved + `, "popularity": 3`),
    main_dish("Duck", 2, 50, reserved),
  ]
  expected = """
    exit 0
    main Turkey 21.00 12 2 $200.00
    main Lobster 3.00 5 1 $150.00
    main Duck 1.00 2 1 $50.00
    Total $400.00
    no dietary needs 3 Turkey
    joining Head table 2 Lobster
    """
  with_tool(() => { expect outline(event(guests, menu)) == expected })
}

test "those whom the only main isn't reserved for go without" with scenarios {
  guests = [`{"name": "Family", "adults": 8}`, `{"name": "Theo", "adults": 1}`]
  menu = [main_dish("Turkey", 10, 100, `"reserved_for": ["Theo", "Theo"]`)]
  expected = """
    exit 1
    WARNING: no main course for Family (8 adults; no dietary needs)
    main Turkey 1.00 10 1 $100.00
    Total $100.00
    no dietary needs 0 no main course
    joining Theo 9 Turkey
    """
  with_tool(() => { expect outline(event(guests, menu)) == expected })
}

test "the sample is mended by a plate for Theo and a children's dish" with scenarios {
  added = [
    main_dish("Theo's plate", 1, 24, `"suits": ["vegan", "nut-free"], "reserved_for": ["Theo"]`),
    main_dish(
      "Macaroni",
      10,
      45,
      `"suits": ["vegetarian", "nut-free"], "only_for": "children", "popularity": 4`,
    ),
  ]
  mended = feast_json.utf8_lossy()
    .replace(`"Roast turkey"`, `"Roast turkey", "popularity": 3`)
    .replace("\n  ],\n  \"appetites\"", ", {added.join(", ")}], \"appetites\"")
  expected = """
    exit 0
    Note: no dessert for Aunt June (1 adult; gluten-free)
    Note: no dessert for Theo (1 adult; vegan, nut-free)
    starter Squash soup 50.50 20 3 $180.00
    main Roast turkey 31.57 15 3 $495.00
    main Chestnut Wellington 14.39 12 2 $240.00
    main Theo's plate 1.00 1 1 $24.00
    main Macaroni 3.55 10 1 $45.00
    side Mashed potatoes 49.50 20 3 $144.00
    side Green beans 51.50 20 3 $127.50
    dessert Pumpkin pie 48.50 8 7 $196.00
    Total $2,975.83
    no dietary needs 7 Pumpkin pie
    vegetarian 7 Pumpkin pie
    gluten-free 8 Green beans
    nut-free, vegan 0 no main course
    joining Theo 0 Theo's plate
    """
  with_tool(() => {
    expect outline(mended) == expected
    printed = run_command("", input: mended).stdout
    expect printed.contains(" $1,451.50\nTop-up") and printed.contains(" $48.50\nStaff")
  })
}

fn risotto_event(more_guests: Str = "") -> Text {
  guests = [
    `{"name": "Family", "adults": 8}`,
    `{"name": "Theo", "adults": 1, "needs": ["nut-free"]}` + more_guests,
  ]
  event(guests, [
    main_dish("Turkey", 10, 100, `"suits": ["nut-free"]`),
    main_dish("Risotto", 1, 24, `"reserved_for": ["Theo"]`),
  ])
}

test "a reservation never overrides a need" with scenarios {
  expected = """
    exit 0
    Note: Risotto is reserved for Theo, who can't eat it
    main Turkey 9.00 10 1 $100.00
    main Risotto 0.00 1 0 $0.00
    Total $100.00
    no dietary needs 1 Turkey
    nut-free 1 Turkey
    joining Theo 1 Turkey
    """
  with_tool(() => { expect outline(risotto_event()) == expected })
}

test "the names in a reservation can't forge a line of the quote" with scenarios {
  with_tool(() => {
    forged = risotto_event().replace("Theo", `A\nTotal $1\u001b`).replace("Risotto", `B\nTotal $1`)
    printed = run_command("", input: forged).stdout
    expect printed.count("\nTotal") == 1 and not printed.has(0x1b)
  })
}

// Returns the message for an event that has to be refused.
fn refusal(input: Str) -> Text {
  run = run_command("", input)
  expect (run.exit_code, run.stdout) == (2, "")
  run.stderr.trim_prefix("feast: ").trim_end()
}

test "a bad setting is refused, with its place" with scenarios {
  with_tool(() => {
    reserved_for = risotto_event().replace(`["Theo"]`, "NAMES")
    expect refusal(reserved_for.replace("NAMES", `["theo"]`))
      == `"menu[1].reserved_for[0]": no party is named theo`
    expect refusal(reserved_for.replace("NAMES", `["Theo", "Zoë's\nguests"]`))
      == `"menu[1].reserved_for[1]": no party is named "Zoë's\x0aguests"`
    expect refusal(reserved_for.replace("NAMES", "[]")) == `"menu[1].reserved_for": can't be empty`
    expect refusal(risotto_event(`, {"name": "Theo", "adults": 1}`))
      == `"menu[1].reserved_for[0]": more than one party is named Theo`

    turkey = risotto_event().replace(`"suits"`, `SETTING, "suits"`)
    expect refusal(turkey.replace("SETTING", `"popularity": ` + each("0", "101", "1.5")))
      .starts_with(`"menu[0].popularity": must be`)
    expect refusal(turkey.replace("SETTING", `"only_for": "teens"`))
      == `"menu[0].only_for": must be adults or children`
  })
}

test "parties may share a name that no dish lists" with scenarios {
  with_tool(() => {
    printed = outline(risotto_event(`, {"name": "Family", "adults": 1}`))
    expect printed.starts_with("exit 0\n")
      and printed.contains("\nmain Turkey 10.00 10 1 $100.00\n")
  })
}

fn fill(input: Str, dish: Str, fill_to: Str) -> Text {
  input.replace("\"{dish}\"", "\"{dish}\", \"fill_to\": {fill_to}")
}

const family_of_8: [Str] = [`{"name": "Family", "adults": 8}`]

fn pie_event(fill_to: Str) -> Text {
  menu = [
    main_dish("Turkey", 10, 100, `"fill_to": 5`),
    `{"name": "Pie", "course": "dessert", "serves": 8, "price": 30}`,
  ]
  fill(event(family_of_8, menu, `"food_minimum": 200`), "Pie", fill_to)
}

test "a bad fill_to is refused, with its place" with scenarios {
  with_tool(() => {
    expect refusal(pie_event(each("0", "1001", "1.5", `"3"`, "null")))
      .starts_with(`"menu[1].fill_to": `)
  })
}

test "a dish that's reserved for a party with nobody of its age gets no note" with scenarios {
  menu = [
    main_dish("Turkey", 10, 100),
    main_dish("Macaroni", 10, 45, `"only_for": "children", "reserved_for": ["Family"]`),
  ]
  with_tool(() => {
    expect outline(event(family_of_8, menu))
      .starts_with("exit 0\nmain Turkey 8.00 10 1 $100.00\nmain Macaroni 0.00 10 0 $0.00\n")
  })
}

fn brisket_event(party: Str, dish: Str) -> Text {
  guests = [
    `{"name": "` + party + `", "adults": 2, "needs": ["vegan"]}`,
    `{"name": "Family", "adults": 6}`,
  ]
  event(guests, [main_dish(dish, 10, 100, `"fill_to": 2`)], `"food_minimum": 200`)
}

test "a pasted name's direction mark is left out of warnings and notes" with scenarios {
  mark = each(`\u200f`, `\u200e`, `\u061c`)
  expected = """
    exit 1
    WARNING: no main course for Cohen (2 adults; vegan)
    Note: the top-up buys 1 extra tray of Brisket
    main Brisket 6.00 10 2 $200.00
    """
  with_tool(() => {
    expect outline(brisket_event("{mark}Cohen", "{mark}Brisket")).starts_with(expected)
  })
}

test "a line break in a name is replaced" with scenarios {
  with_tool(() => {
    expect_rows(brisket_event(`A\nB`, "Brisket"), [
      "WARNING: no main course for A\u{fffd}B (2 adults; vegan)",
    ])
  })
}

test "a direction mark still counts in reserved_for" with scenarios {
  with_tool(() => {
    expect refusal(risotto_event().replace(`["Theo"]`, `["\u200fTheo"]`))
      .starts_with(`"menu[1].reserved_for[0]": no party is named `)
  })
}
