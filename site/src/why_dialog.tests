import test_tabs { BrowserTab, css, open_tab }
import ./board { Board }
import ./fixtures { board_of, line_of, lots_of, own_part, penny_substitute }
import ./page_fixtures { open_board, open_rivals, open_two_chips, order_rows, pick_rows, total }

with test_tabs

fn passes_through(tab: BrowserTab, way: Str, spot: Str) -> Bool {
  tab.attribute(css("polyline.way-{way}"), "points")?.contains(" {spot} ") == true
}

test "the mix is set beside tape alone and reels alone" {
  tab = open_board(500)
  tab.click("Compare ways to buy R1")
  expect tab.texts(css(".price")) == ["$44.00", "$60.60 +$16.60", "$60.00 +$16.00"]
  expect tab.texts(css(".contents"))
    == ["2 reels of 1,000 + 100 on cut tape", "2,020 on cut tape", "3 reels of 1,000"]
  expect tab.texts(css(".way > small"))
    == ["$1.60 in surplus", "$0.00 in surplus", "$18.80 in surplus"]

  // Tape for 2,000 boards is $240.60, so the chart goes up to $250.
  expect tab.texts(css(".staircase .rule")) == ["$50", "$100", "$150", "$200", "$250"]
  expect passes_through(tab, "mix", "25.00,82.40")
  expect passes_through(tab, "tape", "25.00,75.76")
  expect passes_through(tab, "reels", "25.00,76.00")
}

test "a way that can't supply the build has no price" {
  tab = open_board(500)
  tab.click("Compare ways to buy U1")
  expect tab.texts(css(".price")) == ["$404.00", "$404.00", "Not enough on offer"]
}

test "a comparison leaves out stock that an earlier line took" {
  shared = penny_substitute(true, stock: 30)
  lines = [line_of(own_part(), [shared]), line_of(own_part(), [shared], id: 2)]
  tab = open_board(10, Board { name: "Shared", lines })
  tab.click("Compare ways to buy R2")
  expect tab.texts(css(".price"))[0] == "$3.00"
}

test "a comparison leaves out stock that a later line needs" {
  shared = penny_substitute(true, stock: 30)
  lines = [line_of(own_part(), [shared]), line_of(shared.part, id: 2)]
  tab = open_board(10, Board { name: "Shared", lines })
  tab.click("Compare ways to buy R1")
  expect tab.texts(css(".price")) == ["$3.00", "$3.00", "$20.00 +$17.00"]
}

test "a comparison leaves out stock that a later line says isn't there" {
  lines = [
    line_of(own_part(), [penny_substitute(true)]),
    line_of(own_part(), [penny_substitute(true, stock: 29)], id: 2),
  ]
  tab = open_board(10, Board { name: "At odds", lines })
  tab.click("Compare ways to buy R1")
  expect tab.texts(css(".contents"))[0] == "21 on cut tape + 29 on cut tape"
}

test "a comparison closes for good if another tab removes its line" {
  tab = open_board(500)
  tab.click("Compare ways to buy U1")
  other = open_tab("/")
  other.click("Remove U1")
  other.click("Undo")
  expect tab.count(css(".price")) == 0 and tab.count(css(".line")) == 2
}

test "every way in a comparison uses the shelf first" {
  // The lot places 1,000 of the 2,000.
  tab = open_board(500, lots: lots_of("OWN", [1020]))
  tab.click("Compare ways to buy R1")
  expect tab.texts(css(".price")) == ["$24.00", "$30.60 +$6.60", "$40.00 +$16.00"]
  expect tab.texts(css(".contents")) == [
    "1,020 off the shelf + 1 reel of 1,000 + 40 on cut tape",
    "1,020 off the shelf + 1,020 on cut tape",
    "1,020 off the shelf + 2 reels of 1,000",
  ]
  expect passes_through(tab, each("mix", "tape", "reels"), "12.50,100.00")
}

test "a comparison uses only what earlier lines leave on the shelf" {
  tab = open_two_chips(70)
  tab.click("Compare ways to buy U2")
  expect tab.texts(css(".contents")) == List.filled(2, "28 off the shelf + 100 on cut tape")
}

test "a comparison leaves out a lot that a later line takes" {
  tab = open_rivals(60)
  tab.click("Compare ways to buy U1")
  expect tab.texts(css(".price")) == ["$120.00", "$120.00", "Not enough on offer"]
}

test "a line that keeps its lot and gives way on the stock is compared without that stock" {
  rows: List<Text> = [
    "U1,,1,0,X,main,1,100,1=1,,,",
    "U1,,,,Y,approved,1,100000,1=2,50,100000,50=1.50",
    "U2,,1,0,X,main,1,100,1=1,,,",
  ]
  tab = open_board(100, board_of(rows), lots_of("X", [40]))
  expect pick_rows(tab) == ["U1 | X | 40 | 40 | 0 | 0"]
  expect order_rows(tab) == [
    "U1 | Y substitute | 1 reel of 50 | 50 | 0 | 0 | 50 | $1.50 | $75.00",
    "U1 | Y substitute | Cut tape | 10 | 0 | 0 | 10 | $2.00 | $20.00",
    "U2 | X | Cut tape | 100 | 0 | 0 | 100 | $1.00 | $100.00",
  ]
  expect total(tab) == "$195.00"
  expect tab.has_text(css(".shelf-note"), "the total would be $250.00.")

  tab.click("Compare ways to buy U1")
  expect tab.texts(css(".price strong")) == ["$95.00", "$120.00", "$150.00"]
  expect tab.texts(css(".contents")).count(it => it.starts_with("40 off the shelf + ")) == 3
}
