import test_tabs { css }
import ./fixtures { board_of }
import ./page_fixtures {
  build, open_board, open_resistor, open_rivals, open_two_chips, total, totals,
}

with test_tabs

test "the surplus is offered as extra boards, which cost nothing more" {
  tab = open_board(90)
  expect tab.texts(css(".tips span")) == ["This same order has the parts for 98 boards."]
  expect total(tab) == "$95.00"
  tab.click("Build 98")
  expect total(tab) == "$95.00" and tab.count(css(".tips .good")) == 0
}

test "whole reels leave no surplus and get no tip, and one board more gets both" {
  tab = open_board(30_000, board_of(["U1,,1,0,X,main,,,,1000,1000000,1000=15"]))
  expect totals(tab) == ["$450,000.00", "$15.00", "$0.00", "$0.00"]
  expect tab.texts(css(".tips span")).is_empty()
  build(tab, "30001")
  expect tab.texts(css(".what")) == ["31 reels of 1,000 at $15.00"]
  expect totals(tab) == ["$465,000.00", "$15.50", "$14,985.00", "$0.00"]
  expect tab.texts(css(".tips span")) == ["This same order has the parts for 31,000 boards."]
}

test "a slightly larger build is offered when it's cheaper by the board" {
  // Twenty boards cost $29, and 23 cost $29.48.
  tab = open_board(20)
  expect tab.texts(css(".tips span")) == ["For $0.48 more, 23 boards come to $1.28 each."]
  tab.click("Build 23")
  expect totals(tab)[..2] == ["$29.48", "$1.28"]
}

test "a larger build isn't offered when its cost per board reads the same" {
  tab = open_board(250, board_of(["R1,,1,0,RES,main,1,100000,1=0.0124; 300=0.0118,,,"]))
  expect totals(tab)[..2] == ["$3.10", "$0.012"] and tab.texts(css(".tips span")).is_empty()
}

test "a larger build that reaches a price break is offered when the saving shows" {
  tab = open_board(250, board_of(["R1,,1,0,RES,main,1,100000,1=1.24; 300=1.18,,,"]))
  expect total(tab) == "$310.00"
  expect tab.texts(css(".tips span")) == ["For $44.00 more, 300 boards come to $1.18 each."]
}

test "a short build offers the largest that the stock allows" {
  tab = open_board(5000)
  expect tab.texts(css(".tips span")) == ["Short of stock: U1"]
  tab.click("Build 2,998")
  expect total(tab) == "$2,590.08"
}

test "what's left on the shelf is offered as extra boards" {
  tab = open_resistor(100)
  expect tab.texts(css(".tips span")) == ["The shelf has the parts for 825 boards."]
  tab.click("Build 825")
  expect total(tab) == "$0.00" and tab.count(css(".tips .good")) == 0
}

test "a lot that two lines share is counted once toward extra boards" {
  expect open_two_chips(20).texts(css(".tips .good span"))
    == ["The shelf has the parts for 48 boards."]

  // U1 could have all of the lot, since U2 buys 100.
  tab = open_two_chips(70)
  expect tab.texts(css(".tips .good span"))
    == ["This same order and the shelf have the parts for 98 boards."]
  tab.click("Build 98")
  expect total(tab) == "$40.00"
}

test "the largest build that's offered counts on the shelf" {
  tab = open_rivals(61)
  tab.click("Build 60")
  expect total(tab) == "$120.00"
}
