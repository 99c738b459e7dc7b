// These tests run the real main on a simulated machine. They're about its input, messages and exit
// codes. The rules of a quote are tested beside the modules that have them.
import catering { Dish, GuestList, PartyNames }
import json
import server/scenarios { CommandResult, run_command }
import ../generated { SmallEvent }
import ../samples { dinner, dish, family, feast, feast_json, json_with_setting, needs, party }

const feast_quote: [u8] = embed "../../examples/feast.txt"

const ham = dish("Ham", :main, price: 90)

fn with_tool(scene: fn()) {
  scenarios.run(main, autostart: false, files: [("feast.json", feast_json)], scene)
}

test "a guest without a main course is in the quote, and in the exit code" with scenarios {
  with_tool(() => {
    expect run_command("feast.json") == CommandResult {
      exit_code: 1,
      stdout: feast_quote.utf8_lossy(),
      stderr: "feast: some guests have no main course\n",
    }
  })
}

test "a missing dessert is only a note" with scenarios {
  var event = feast()
  for edit food in event.menu {
    if food.name == "Chestnut Wellington" { food.suits = needs("vegan nut-free") }
  }

  with_tool(() => {
    run = run_command("", input: json.encode(event))
    expect (run.exit_code, run.stderr) == (0, "")
    expect run.stdout.contains("Note: no dessert for Theo") and not run.stdout.contains("WARNING")
  })
}

test "a drop-off has no staff, rentals or warnings" with scenarios {
  drop_off = """
    \{"guests": [\{"name": "Family", "adults": 7}],
     "menu": [\{"name": "Ham", "course": "main", "serves": 10, "price": 90}],
     "rates": \{}}
    """
  expected = """
    Catering quote for 7 adults

    Course  Dish  Portions  Per tray  Trays    Cost
    main    Ham       7.00        10      1  $90.00

    Food             $90.00
    No food minimum   $0.00
    Staff             $0.00
    Rentals           $0.00
    Delivery          $0.00
    Service at 0%     $0.00
    Tax at 0%         $0.00
    Total            $90.00

    Room for more guests (any one row)  Adults  Limited by
    no dietary needs                         3  Ham

    """
  with_tool(() => {
    expect run_command(each("", "-"), input: drop_off) == CommandResult { stdout: expected }
  })
}

test "any event gets the library's quote, and exits with 1 just if someone is unfed" (
  small: SmallEvent,
) with scenarios {
  event = small.event()
  quote = catering.quote(event)
  with_tool(() => {
    run = run_command("", input: json.encode(event))
    expect run.stdout == report.render(quote)
    expect run.exit_code == if quote.is_anyone_unfed() { 1 } else { 0 }
  })
}

test "bad input gets one line and no quote" with scenarios {
  empty_tray = """
    \{"guests": [\{"name": "Family", "adults": 7}],
     "menu": [\{"name": "Ham", "course": "main", "serves": 0, "price": 90}],
     "rates": \{}}
    """
  with_tool(() => {
    expect run_command("x")
      == CommandResult { exit_code: 2, stderr: "feast: \"x\": no such file or folder\n" }
    expect run_command("", input: empty_tray)
      == CommandResult { exit_code: 2, stderr: "feast: \"menu[0].serves\": must be at least 1\n" }
    expect run_command("", input: json.encode(dinner([party(Int.max_value())], [ham])))
      == CommandResult { exit_code: 2, stderr: "feast: the numbers are too large to quote\n" }
  })
}

// Returns the message for an event that has to be refused.
fn refusal(input: Str) -> Text {
  run = run_command("", input)
  expect (run.exit_code, run.stdout) == (2, "")
  run.stderr.trim_prefix("feast: ").trim_end()
}

test "a bad setting is refused, with its place" with scenarios {
  with_tool(() => {
    expect refusal(json_with_setting("reserved_for", "[]"))
      == `"menu[1].reserved_for": can't be empty`
    expect refusal(json_with_setting("popularity", each("0", "101", "1.5")))
      .starts_with(`"menu[1].popularity": must be`)
    expect refusal(json_with_setting("only_for", `"teens"`))
      == `"menu[1].only_for": must be adults or children`
  })
}

test "a bad fill_to is refused, with its place" with scenarios {
  with_tool(() => {
    expect refusal(json_with_setting("fill_to", each("0", "1001", "1.5", `"3"`, "null")))
      .starts_with(`"menu[1].fill_to": `)
  })
}

const theo = party(1, name: "Theo")

fn reservation_refusal(guests: GuestList, names: PartyNames) -> Text {
  refusal(json.encode(dinner(guests, [ham, Dish { ..ham, reserved_for: names }])))
}

test "a name that isn't just one party's is refused, with its place" with scenarios {
  with_tool(() => {
    expect reservation_refusal([family, theo], ["theo"])
      == `"menu[1].reserved_for[0]": no party is named theo`
    expect reservation_refusal([family, theo], ["Theo", "Zoë's\nguests"])
      == `"menu[1].reserved_for[1]": no party is named "Zoë's\x0aguests"`
    expect reservation_refusal([family, theo, theo], ["Theo"])
      == `"menu[1].reserved_for[0]": more than one party is named Theo`
  })
}

test "a direction mark still counts in reserved_for" with scenarios {
  with_tool(() => {
    expect reservation_refusal([family, theo], ["\u{200f}Theo"])
      .starts_with(`"menu[1].reserved_for[0]": no party is named `)
  })
}
