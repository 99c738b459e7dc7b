// These tests run the real main on a simulated machine.
import json
import server/scenarios { CommandResult, run_command }
import ../samples { CheapRentals, SmallGuests, SmallMenu, SmallMinimum, feast_json, small_event }

const feast_quote: [u8] = embed "../../examples/feast.txt"

const drop_off = """
  \{"guests": [\{"name": "Family", "adults": 7}],
   "menu": [\{"name": "Ham", "course": "main", "serves": 10, "price": 90}],
   "rates": \{}}
  """

fn with_tool(scene: fn()) {
  scenarios.run(main, autostart: false, files: [("feast.json", feast_json)], scene)
}

test "a guest without a main course is in the quote, and in the exit code" with scenarios {
  with_tool(() => {
    expect run_command("feast.json") == CommandResult {
      exit_code: 1,
      stdout: feast_quote.utf8_lossy(),
      stderr: "feast: some guests have no main course\n",
    }
  })
}

test "a missing dessert is only a note" with scenarios {
  with_tool(() => {
    mended = feast_json.utf8_lossy().replace(`["vegan"]`, `["vegan", "nut-free"]`)
    run = run_command("", input: mended)
    expect (run.exit_code, run.stderr) == (0, "")
    expect run.stdout.contains("Note: no dessert for Theo") and not run.stdout.contains("WARNING")
  })
}

test "a drop-off has no staff, rentals or warnings" with scenarios {
  expected = """
    Catering quote for 7 adults

    Course  Dish  Portions  Per tray  Trays    Cost
    main    Ham       7.00        10      1  $90.00

    Food             $90.00
    No food minimum   $0.00
    Staff             $0.00
    Rentals           $0.00
    Delivery          $0.00
    Service at 0%     $0.00
    Tax at 0%         $0.00
    Total            $90.00

    Room for more guests (any one row)  Adults  Limited by
    no dietary needs                         3  Ham

    """
  with_tool(() => {
    expect run_command(each("", "-"), input: drop_off) == CommandResult { stdout: expected }
  })
}

test "any event gets the library's quote, and exits with 1 just if someone is unfed" (
  guests: SmallGuests,
  menu: SmallMenu,
  minimum: SmallMinimum,
  rentals: CheapRentals,
) with scenarios {
  event = small_event(guests, menu, minimum, rentals)
  quote = catering.quote(event)
  with_tool(() => {
    run = run_command("", input: json.encode(event))
    expect run.stdout == report.render(quote)
    expect run.exit_code == if quote.is_anyone_unfed() { 1 } else { 0 }
  })
}

test "a name can't forge a line of the quote" with scenarios {
  with_tool(() => {
    forged = drop_off
      .replace(`"Family"`, `"A\nTotal $1", "needs": ["\u001b[2J"]`)
      .replace("Ham", `B\nTotal $1`)
    printed = run_command("", input: forged).stdout
    expect printed.count("\nTotal") == 1 and not printed.has(0x1b)
  })
}

test "bad input gets one line and no quote" with scenarios {
  with_tool(() => {
    expect run_command("x")
      == CommandResult { exit_code: 2, stderr: "feast: \"x\": no such file or folder\n" }
    expect run_command("", input: drop_off.replace("10", "0"))
      == CommandResult { exit_code: 2, stderr: "feast: \"menu[0].serves\": must be at least 1\n" }
    expect run_command("", input: drop_off.replace("7", "9223372036854775807"))
      == CommandResult { exit_code: 2, stderr: "feast: the numbers are too large to quote\n" }
  })
}

// An event from the JSON of its parties, of its dishes and of its rates' fields.
fn event(guests: [Str], menu: [Text], rates: Str = "") -> Text {
  "\{\"guests\": [{guests.join(", ")}], \"menu\": [{menu.join(", ")}], \"rates\": \{{rates}}}"
}

fn main_dish(name: Str, serves: Int, price: Int, more: Str = "") -> Text {
  fields = "\"name\": \"{name}\", \"course\": \"main\", \"serves\": {serves}, \"price\": {price}"
  if more.is_empty() { "\{{fields}}" } else { "\{{fields}, {more}}" }
}

fn closed_up_rows(printed: Str) -> List<Text> {
  printed.lines().map(line => line.words().map(word => Text(word)).join(" "))
}

fn expect_rows(input: Str, rows: [Str]) {
  printed = closed_up_rows(run_command("", input).stdout)
  for row in rows { expect printed.has(row) }
}

// Returns the exit code, and the quote's warnings, notes, dishes, total and room, with their
// columns closed up.
fn outline(input: Str) -> Text {
  run = run_command("", input)
  var lines: List<Text> = ["exit {run.exit_code}"]
  for block in run.stdout.split_text("\n\n") {
    rows = closed_up_rows(block)
    match rows[0].cut(' ').0 {
      "WARNING:" | "Note:" => lines.extend(rows)
      "Course" | "Room" => lines.extend(rows[1..])
      "Food" => lines.extend(rows.last_items(1))
      else => {}
    }
  }

  lines.join("\n")
}

fn risotto_event(more_guests: Str = "") -> Text {
  guests = [
    `{"name": "Family", "adults": 8}`,
    `{"name": "Theo", "adults": 1, "needs": ["nut-free"]}` + more_guests,
  ]
  event(guests, [
    main_dish("Turkey", 10, 100, `"suits": ["nut-free"]`),
    main_dish("Risotto", 1, 24, `"reserved_for": ["Theo"]`),
  ])
}

test "the names in a reservation can't forge a line of the quote" with scenarios {
  with_tool(() => {
    forged = risotto_event().replace("Theo", `A\nTotal $1\u001b`).replace("Risotto", `B\nTotal $1`)
    printed = run_command("", input: forged).stdout
    expect printed.count("\nTotal") == 1 and not printed.has(0x1b)
  })
}

// Returns the message for an event that has to be refused.
fn refusal(input: Str) -> Text {
  run = run_command("", input)
  expect (run.exit_code, run.stdout) == (2, "")
  run.stderr.trim_prefix("feast: ").trim_end()
}

test "a bad setting is refused, with its place" with scenarios {
  with_tool(() => {
    reserved_for = risotto_event().replace(`["Theo"]`, "NAMES")
    expect refusal(reserved_for.replace("NAMES", `["theo"]`))
      == `"menu[1].reserved_for[0]": no party is named theo`
    expect refusal(reserved_for.replace("NAMES", `["Theo", "Zoë's\nguests"]`))
      == `"menu[1].reserved_for[1]": no party is named "Zoë's\x0aguests"`
    expect refusal(reserved_for.replace("NAMES", "[]")) == `"menu[1].reserved_for": can't be empty`
    expect refusal(risotto_event(`, {"name": "Theo", "adults": 1}`))
      == `"menu[1].reserved_for[0]": more than one party is named Theo`

    turkey = risotto_event().replace(`"suits"`, `SETTING, "suits"`)
    expect refusal(turkey.replace("SETTING", `"popularity": ` + each("0", "101", "1.5")))
      .starts_with(`"menu[0].popularity": must be`)
    expect refusal(turkey.replace("SETTING", `"only_for": "teens"`))
      == `"menu[0].only_for": must be adults or children`
  })
}

fn fill(input: Str, dish: Str, fill_to: Str) -> Text {
  input.replace("\"{dish}\"", "\"{dish}\", \"fill_to\": {fill_to}")
}

const family_of_8: [Str] = [`{"name": "Family", "adults": 8}`]

fn pie_event(fill_to: Str) -> Text {
  menu = [
    main_dish("Turkey", 10, 100, `"fill_to": 5`),
    `{"name": "Pie", "course": "dessert", "serves": 8, "price": 30}`,
  ]
  fill(event(family_of_8, menu, `"food_minimum": 200`), "Pie", fill_to)
}

test "a bad fill_to is refused, with its place" with scenarios {
  with_tool(() => {
    expect refusal(pie_event(each("0", "1001", "1.5", `"3"`, "null")))
      .starts_with(`"menu[1].fill_to": `)
  })
}

fn brisket_event(party: Str, dish: Str) -> Text {
  guests = [
    `{"name": "` + party + `", "adults": 2, "needs": ["vegan"]}`,
    `{"name": "Family", "adults": 6}`,
  ]
  event(guests, [main_dish(dish, 10, 100, `"fill_to": 2`)], `"food_minimum": 200`)
}

test "a pasted name's direction mark is left out of warnings and notes" with scenarios {
  mark = each(`\u200f`, `\u200e`, `\u061c`)
  expected = """
    exit 1
    WARNING: no main course for Cohen (2 adults; vegan)
    Note: the top-up buys 1 extra tray of Brisket
    main Brisket 6.00 10 2 $200.00
    """
  with_tool(() => {
    expect outline(brisket_event("{mark}Cohen", "{mark}Brisket")).starts_with(expected)
  })
}

test "a line break in a name is replaced" with scenarios {
  with_tool(() => {
    expect_rows(brisket_event(`A\nB`, "Brisket"), [
      "WARNING: no main course for A\u{fffd}B (2 adults; vegan)",
    ])
  })
}

test "a direction mark still counts in reserved_for" with scenarios {
  with_tool(() => {
    expect refusal(risotto_event().replace(`["Theo"]`, `["\u200fTheo"]`))
      .starts_with(`"menu[1].reserved_for[0]": no party is named `)
  })
}
