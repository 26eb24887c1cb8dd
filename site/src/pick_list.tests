import test_tabs { BrowserTab, css }
import ./fixtures { board_of, lots_of }
import ./page_fixtures {
  add_lot, build, downloaded_rows, open_board, open_resistor, open_rivals, open_two_chips,
  order_rows, pick_rows, total, totals,
}

with test_tabs

fn without_shelf(tab: BrowserTab) -> List<Text> {
  tab.texts(css(".shelf-note")).map(it => {
    it.replace("This quote uses pieces from the shelf, which cost nothing. Without the shelf, ", "")
  })
}

test "a build that the shelf covers orders nothing, and no money figure counts its pieces" {
  tab = open_resistor(100)
  expect pick_rows(tab) == ["R1 | A | 300 | 100 | 5 | 195"]
  expect tab.is_visible("There's nothing to order.")
  expect totals(tab) == ["$0.00", "$0.000", "$0.00", "$0.00"]
  expect without_shelf(tab) == ["the total would be $10.50."]
}

test "with the switch off the shelf is left alone, and that's remembered" {
  tab = open_resistor(100)
  expect tab.is_checked("Use the shelf") and tab.count(css("#pick-list")) == 1
  tab.click("Use the shelf")
  tab.reload()
  expect not tab.is_checked("Use the shelf") and tab.count(css("#pick-list")) == 0
  expect order_rows(tab) == ["R1 | A | Cut tape | 100 | 5 | 0 | 105 | $0.10 | $10.50"]
  expect without_shelf(tab).is_empty() and tab.count(css(".from-shelf")) == 0
}

test "a larger build loads more lots, and then buys the rest" {
  tab = open_resistor(800)
  emptied: List<Text> = ["R1 | A | 500 | 495 | 5 | 0", "R1 | A | 300 | 295 | 5 | 0"]
  expect pick_rows(tab) == emptied + ["R1 | A | 40 | 10 | 5 | 25"]
  expect tab.is_visible("There's nothing to order.")
  build(tab, "900")
  expect pick_rows(tab) == emptied + ["R1 | A | 40 | 35 | 5 | 0"]
  expect order_rows(tab) == ["R1 | A | Cut tape | 75 | 5 | 0 | 80 | $0.10 | $8.00"]
  expect totals(tab) == ["$8.00", "$0.009", "$0.00", "$0.50"]
  expect tab.texts(css(".what")) == ["840 off the shelf from 3 lots", "80 on cut tape at $0.10"]
  expect tab.texts(css(".from-shelf .which")) == ["A · 825 placed, 15 wasted"]
}

test "a substitute's lot waits for approval, and the card says what that would save" {
  tab = open_board(60, board_of([
    "U1,,1,0,X,main,1,100000,1=1,,,",
    "U1,,,,Y,not approved,1,100000,1=2,,,",
  ]))
  add_lot(tab, "y", "100")
  expect order_rows(tab) == ["U1 | X | Cut tape | 60 | 0 | 0 | 60 | $1.00 | $60.00"]
  expect pick_rows(tab).is_empty() and without_shelf(tab).is_empty()
  expect tab.is_visible("Y isn't approved for this line. It would save $60.00 on the whole order.")
  tab.click("Approve Y for U1")
  expect total(tab) == "$0.00" and pick_rows(tab) == ["U1 | Y substitute | 100 | 60 | 0 | 40"]
}

test "two lines share a lot, which is on the printout and in neither order file" {
  tab = open_two_chips(70)
  saved = tab.stored(:local, "shelf")
  expect downloaded_rows(tab, "CSV for a spreadsheet") == ["U2,CHIP,Cut tape,100,0.40,40.00"]
  expect downloaded_rows(tab, "CSV for a supplier's upload") == ["U2,CHIP,Cut tape,100,0.40,40.00"]
  tab.set_printing(each(false, true))
  expect pick_rows(tab) == ["U1 | CHIP | 100 | 70 | 2 | 28", "U2 | CHIP | 28 | 26 | 2 | 0"]
  expect without_shelf(tab) == ["the total would be $80.00."]
  expect tab.stored(:local, "shelf") == saved
}

test "a line leaves a lot to one that can't do without it, unless that's short anyway" {
  tab = open_rivals(60)
  expect pick_rows(tab) == ["U2 | X | 60 | 60 | 0 | 0"]
  expect order_rows(tab) == ["U1 | Y substitute | Cut tape | 60 | 0 | 0 | 60 | $2.00 | $120.00"]
  expect without_shelf(tab) == ["the order would be incomplete."]
  build(tab, "61")
  expect pick_rows(tab) == ["U1 | X | 60 | 60 | 0 | 0"]
  expect order_rows(tab) == ["U1 | Y substitute | Cut tape | 1 | 0 | 0 | 1 | $2.00 | $2.00"]
  expect tab.is_visible("This order is incomplete. There isn't enough stock for U2.")
  expect not tab.has_text(css("body"), "might still")
}

test "a short line takes nothing from the shelf, though its card counts the lots" {
  tab = open_board(100, board_of(["U1,,1,2,X,main,1,22,1=1,,,"]), lots_of("X", [52, 2]))
  expect pick_rows(tab).is_empty() and without_shelf(tab).is_empty()
  expect tab.texts(css(".line .bad")) == [
    "Short by 30 pieces, so nothing is ordered or taken from the shelf. The approved stock and lots that are left cover 70 boards.",
  ]
}
