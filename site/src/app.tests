import test_tabs { becomes_true, css, open_tab }
import ./board { Board, Line, Part }
import ./fixtures { line_of, lots_of, own_part, parts_list, tape_offer }
import ./page_fixtures {
  build, choose, drop_file, open_board, open_two_chips, order_rows, pick_rows, total, totals,
}
import ./shelf_file

with test_tabs

test "a first visit quotes the sample board" {
  tab = open_tab("/")
  expect tab.is_visible("Order for 250 boards") and tab.is_visible("Order total")
}

test "README.md's example gives the order that it shows" {
  tab = open_tab("/")
  choose(tab, "Open a parts list…")
  drop_file(tab, "Timer.csv", parts_list([
    "R1-R4,Resistor,4,20,RES-A,main,1,100000,1=0.10; 100=0.04,1000,100000,1000=0.02",
    "R1-R4,,,,RES-B,not approved,1,100000,1=0.01,,,",
    "U1,Timer,1,2,NE555,main,5,3000,5=1.00; 100=0.80,,,",
  ]))

  build(tab, "500")
  expect order_rows(tab) == [
    "R1-R4 | RES-A | 2 reels of 1,000 | 1,960 | 40 | 0 | 2,000 | $0.02 | $40.00",
    "R1-R4 | RES-A | Cut tape | 40 | 20 | ($1.60) 40 | 100 | $0.04 | $4.00",
    "U1 | NE555 | Cut tape | 500 | 2 | ($2.40) 3 | 505 | $0.80 | $404.00",
  ]
  expect total(tab) == "$448.00"
  expect tab.has_text(css(".parts"), "60 on tape would do, for $6.00, but these 100 cost $4.00.")
  expect tab.has_text(css(".parts"), "RES-B isn't approved for this line. It would save $23.80 ")
}

test "the order mixes reels and tape, and its figures add up" {
  tab = open_board(500)
  expect order_rows(tab) == [
    "R1 | OWN | 2 reels of 1,000 | 1,960 | 40 | 0 | 2,000 | $0.02 | $40.00",
    "R1 | OWN | Cut tape | 40 | 20 | ($1.60) 40 | 100 | $0.04 | $4.00",
    "U1 | CHIP | Cut tape | 500 | 2 | ($2.40) 3 | 505 | $0.80 | $404.00",
  ]
  expect totals(tab) == ["$448.00", "$0.896", "$4.00", "$3.20"]
  expect tab.texts(css(".order-total")) == ["Total $448.00"]
}

test "the size can be typed, picked or slid to, and is kept after a reload" {
  tab = open_board(500)
  build(tab, "3")
  expect totals(tab) == ["$8.20", "$2.73", "$0.00", "$4.00"]
  tab.click("1,000")
  expect tab.is_visible("Order for 1,000 boards")
  tab.type("Build size", "6")
  tab.reload()
  expect tab.value("Boards to build") == "7"
}

test "a typed size counts at once, so that the next click lands where it was aimed" {
  tab = open_board(100)
  tab.type("Boards to build", "1,200")
  expect tab.is_visible("Order for 1,200 boards")
  tab.click("10")
  expect tab.value("Boards to build") == "10"
}

test "a size that's spoiled partway through goes back to what it was" {
  tab = open_board(500)
  tab.type("Boards to build", "2")
  tab.type("Boards to build", "2.5")
  expect tab.is_visible("Order for 500 boards")
}

test "a size that makes no sense leaves the quote alone" {
  tab = open_board(500)
  build(tab, each("0", "-4", "2.5", "many", "", "1000001"))
  expect tab.is_visible("Order for 500 boards")
}

test "when stock runs out, the order says so and gives no cost per board" {
  tab = open_board(2998)
  expect tab.is_visible("Order total")
  build(tab, "2999")
  expect tab.is_visible("This order is incomplete. There isn't enough stock for U1.")
  expect tab.texts(css(".order-total")) == ["Total so far $190.24"]
  expect totals(tab)[1] == "—"
}

test "a long order has all its rows, even once it's sorted" {
  lines = List.filled_by(60, at => line_of(own_part(), id: at + 1))
  tab = open_board(10, Board { name: "Long", lines })
  tab.click("Line")
  tab.click("Line")
  expect order_rows(tab).size == 60 and order_rows(tab)[0].starts_with("R60 |")
}

test "the order downloads as a spreadsheet, which names any short line" {
  tab = open_board(3000)
  tab.click("CSV for a spreadsheet")
  expect tab.downloads().map(it => it.name) == ["Test board order for 3000.csv"]
  expect tab.downloads()[0].body.starts_with("\u{feff}")
  expect tab.downloads()[0].body.utf8_lossy().lines() == [
    "Reference,Part number,Packaging,Quantity,Unit price,Amount",
    `R1,OWN,"12 reels of 1,000",12000,0.015,180.00`,
    "R1,OWN,Cut tape,260,0.04,10.40",
    "U1,CHIP,NOT ENOUGH STOCK,0,,",
  ]
}

test "a printout has the board's name, the chart and the order, and no controls" {
  tab = open_board(500)
  expect tab.is_visible("Add a line") and tab.is_visible("Print")
  tab.set_printing(true)
  expect tab.is_visible("Test board: parts for 500 boards") and tab.is_visible(css(".chart"))
  expect order_rows(tab).size == 3
  expect not tab.is_visible("Add a line") and not tab.is_visible("Print")
}

// The Tab key finds the fields, so one that's added later is tried too.
test "a reload never loses what's typed in any field without asking" {
  set_time_limit(120s)
  (tab, is_editing) = (open_board(500), each(false, true))
  field = css("input:focus:not([type=range]):not([type=checkbox])")
  var labels = Set<Text>()
  if is_editing { tab.click("Edit U1") }
  for _ in 0..24 {
    if tab.count(field) == 1 { labels.add(tab.name_of(field)) }
    tab.press("tab")
  }

  expect labels.size >= 2
  for label in labels {
    asked = tab.browser_messages().size
    tab.type(label, "77")
    tab.reload()
    expect tab.browser_messages().size > asked or tab.value(label) == "77"
    if is_editing { tab.click("Edit U1") }
  }
}

// It's how a circuit design program lists them, with no space at which to wrap.
fn forty_capacitors() -> Text { List.filled_by(40, at => "C{at + 1}").join(",") }

test "a long reference doesn't push the quantities and amounts off the paper" {
  line = Line { ..line_of(own_part()), reference: forty_capacitors() }
  tab = open_board(10, Board { name: "Long", lines: [line] })
  tab.resize(720, 1000)
  tab.set_printing(true)
  expect tab.bounding_box(css("#order table")).width <= 720.0
}

test "the page and its dialogs fit a phone" {
  tab = open_tab("/")
  tab.resize(360, 740)
  expect not tab.overflows_horizontally(css("html"))
  tab.click(each("Edit U2", "Compare ways to buy U2"))
  expect not tab.overflows_horizontally(css("dialog[open]"))
}

// Its name, references, descriptions and part numbers are all long. Its second line is short, and
// has a stock figure that's overruled.
fn wordy_board() -> Board {
  long = forty_capacitors()
  first = Line {
    ..line_of(Part { ..own_part(), number: long }),
    reference: long,
    description: long,
  }

  part = Part { ..first.part, tape: tape_offer(stock: 200_000) }
  Board {
    name: long,
    lines: [first, Line { ..first, id: 2, reference: "{long}X", per_board: 1000, part }],
  }
}

test "no text that's typed makes the printout wider than the paper" {
  tab = open_board(1000, wordy_board())
  tab.resize(720, 1000)
  tab.set_printing(true)
  expect tab.bounding_box(css("#order table")).width <= 720.0
  expect not tab.overflows_horizontally(css("html"))
}

test "no text that's typed makes the page or a dialog wider than the screen" {
  tab = open_board(1000, wordy_board())
  tab.resize(each(360, 1280), 740)
  expect not tab.overflows_horizontally(css("html"))
  tab.click("{each("Edit", "Compare ways to buy")} {forty_capacitors()}")
  expect not tab.overflows_horizontally(css("dialog[open]"))
}

test "a long name doesn't widen the question before the board is replaced" {
  tab = open_board(1000, wordy_board())
  tab.resize(360, 740)
  choose(tab, "Start a blank board")
  expect not tab.overflows_horizontally(css("dialog[open]"))
}

test "a printout has the pick list, and neither the shelf nor its controls" {
  tab = open_two_chips(70)
  controls: List<Text> = ["Use the shelf", "Record this build", "Add a lot", "Pieces now"]
  expect controls.all(it => tab.is_visible(it))
  tab.set_printing(true)
  expect pick_rows(tab).size == 2 and not controls.any(it => tab.is_visible(it))
}

test "a long part number on the shelf widens neither the paper, a phone's page nor its dialogs" {
  long = forty_capacitors()
  tab = open_board(10, wordy_board(), lots_of(long, [100_000_000]))
  tab.resize(720, 1000)
  tab.set_printing(true)
  expect tab.bounding_box(css("#pick-list table")).width <= 720.0
  expect not tab.overflows_horizontally(css("html"))
  tab.set_printing(false)
  tab.resize(360, 740)
  expect not tab.overflows_horizontally(css("html"))
  expect tab.bounding_box(css("#shelf table")).width <= 360.0
  tab.click(each("Recount lot 1, {long}", "Open a shelf…", "Record this build"))
  expect not tab.overflows_horizontally(css("dialog[open]"))
}

test "clicking and typing at random never breaks the page" {
  set_time_limit(120s)
  tab = open_board(500, lots: lots_of("OWN", [15, 900]) + lots_of("ALT", [2500]))
  simulate(only: [], () => tab.run_random_steps(40))
}

test "a board of 150 lines is quoted and charted" {
  set_time_limit(120s)
  lines = List.filled_by(150, at => line_of(Part { ..own_part(), number: "P{at}" }, id: at + 1))
  tab = open_board(2000, Board { name: "Large", lines })
  expect totals(tab) == ["$6,600.00", "$3.30", "$240.00", "$240.00"]
  tab.click("100")
  expect total(tab) == "$720.00"
  expect becomes_true(10s, () => tab.count(css(".chart:not(.stale) polyline")) == 1)
}

test "a file of 1,000 lots is opened, picked from, printed and recorded" {
  set_time_limit(120s)
  tab = open_board(10_000, Board { name: "Large", lines: [line_of(own_part())] })
  tab.click("Open a shelf…")
  drop_file(tab, "Full.csv", shelf_file.write(lots_of("OWN", List.filled(1000, 30))))
  expect total(tab) == "$0.00"
  tab.set_printing(true)
  expect pick_rows(tab) == List.filled(1000, "R1 | OWN | 30 | 10 | 20 | 0")
  tab.set_printing(false)
  tab.click("Record this build")
  tab.click("Record")
  expect tab.has_text(css("#shelf"), "The shelf is empty.")
}
