import csv
import random
import test_tabs { css }
import ./board { Board }
import ./fixtures { board_of }
import ./page_fixtures { downloaded_rows, open_board, order_rows }
import ./random_boards { Limits, random_board }

with test_tabs

// At 100 boards there's a whole order, which takes every piece. The search stops before it finds
// it.
const tight_rows: List<Text> = [
  "R1,,1,5,P0,main,10,310,1=0.70,,,",
  "R2,,2,0,P0,main,10,310,1=0.70,,,",
  "R2,,,,P1,approved,1,300,1=0.70,,,",
  "R3,,3,10,P0,main,10,310,1=0.70,,,",
  "R3,,,,P1,approved,1,300,1=0.70,,,",
  "R3,,,,P2,approved,1,715,1=0.50,,,",
  "R4,,3,0,P2,main,1,715,1=0.50,,,",
  "R4,,,,P0,approved,10,310,1=0.70,,,",
  "R4,,,,P1,approved,1,300,1=0.70,,,",
  "R5,,4,5,P2,main,1,715,1=0.50,,,",
]

const downloads: List<Text> = ["CSV for a spreadsheet", "CSV for a supplier's upload"]
const doubt = "the stock might still cover it if shared out another way"

test "a shortage that the page hasn't settled isn't stated as fact" {
  tab = open_board(100, board_of(tight_rows))
  expect tab.has_text(css("[aria-label=R5]"), doubt)
  expect tab.has_text(css(".tips"), doubt)
  expect downloaded_rows(tab, each(downloads)).last() == "R5,P2,SHORT: {doubt},0,,"
  expect not order_rows(tab).any(row => row.starts_with("R5"))
  expect tab.has_text(css(".order-total"), "Total so far")

  tab.set_printing(each(false, true))
  expect tab.texts(css("#order .alert")) == ["This order is incomplete. R5 is short, but {doubt}."]
}

test "a line's comparison doesn't state an unsettled shortage as fact" {
  tab = open_board(100, board_of(tight_rows))
  tab.click("Compare ways to buy R5")
  expect tab.has_text(css("dialog[open]"), doubt)
}

test "a certain shortage is stated as fact, with no note that the stock might cover it" {
  (boards, short, rows) = each(
    (60, "U2", "U1,CHIP,Cut tape,60,1.00,60.00 U2,CHIP,NOT ENOUGH STOCK,0,,"),
    (101, "U1; U2", "U1,CHIP,NOT ENOUGH STOCK,0,, U2,CHIP,NOT ENOUGH STOCK,0,,"),
  )
  tab = open_board(boards, board_of([
    "U1,,1,0,CHIP,main,1,100,1=1,,,", "U2,,1,0,CHIP,main,1,100,1=1,,,",
  ]))
  expect tab.is_visible("This order is incomplete. There isn't enough stock for {short}.")
  expect downloaded_rows(tab, each(downloads)).join(" ") == rows
  tab.click("Compare ways to buy U2")
  expect not tab.has_text(css("body"), "might still")
}

test "a board with a certain shortage and an unsettled one tells them apart" {
  tab = open_board(100, board_of(["U1,,1,0,CHIP,main,1,99,1=1,,,"] + tight_rows))
  expect tab.texts(css("#order .alert"))
    == ["This order is incomplete. There isn't enough stock for U1. R5 is short, but {doubt}."]
  expect tab.texts(css(".tips span")) == ["Short of stock: U1. R5 is short, but {doubt}."]
  expect not tab.has_text(css("[aria-label=U1]"), doubt)
  expect downloaded_rows(tab, each(downloads)).filter(row => row.ends_with(",0,,"))
    == ["U1,CHIP,NOT ENOUGH STOCK,0,,", "R5,P2,SHORT: {doubt},0,,"]
}

test "several unsettled lines share one sentence" {
  twins = tight_rows.map(row => row.replace("R", "C").replace("P", "Q"))
  tab = open_board(100, board_of(tight_rows + twins))
  expect tab.texts(css("#order .alert"))
    == ["This order is incomplete. Each of R5; C5 is short, but {doubt}."]
}

test "the supplier's file has the part numbers that the supplier lists" {
  tab = open_board(10, board_of([
    "J1,,1,0,0022232021,main,1,1000,1=0.20,,,",
    "J2,,1,0,1-1734248-5,main,1,1000,1=0.20,,,",
  ]))

  expect downloaded_rows(tab, "CSV for a spreadsheet") == [
    `"J1","'0022232021","Cut tape","10","0.20","2.00"`,
    `"J2","'1-1734248-5","Cut tape","10","0.20","2.00"`,
  ]
  expect downloaded_rows(tab, "CSV for a supplier's upload")
    == ["J1,0022232021,Cut tape,10,0.20,2.00", "J2,1-1734248-5,Cut tape,10,0.20,2.00"]
  expect tab.downloads().map(it => it.name)
    == ["Listed order for 10.csv", "Listed order for 10 to upload.csv"]
  expect tab.downloads()[1].body
    .starts_with("Reference,Part number,Packaging,Quantity,Unit price,Amount\r\n")
}

test "both order files have the page's rows, and then one for each short line" {
  var rng = random.new(each(0..8))
  lines = random_board(edit rng, Limits { stock: 600, price: 0.20, per_board: 3 })
  tab = open_board(1 + rng.below(250), Board { name: "Drawn", lines })
  ordered = tab.texts(css("#order tbody td")).chunks(9).filter(it => it.size == 9).map(it => {
    "{it[0]} {it[1].replace(" substitute", "")} {it[2]} {it[6]} {it[7]} {it[8]}"
  })

  short = tab.texts(css(".line.short .reference"))
  for button in downloads {
    written = csv.rows(downloaded_rows(tab, button).join("\n"), ',')
    expect written[..ordered.size].map(it => "{it[..4].join(" ")} ${it[4]} ${it[5]}") == ordered
    expect written[ordered.size..].map(it => "{it[0]} {it[3]}") == short.map(it => "{it} 0")
  }
}

test "the printout says why an unapproved substitute's figure leaves a line short" {
  tab = open_board(25, board_of([
    "U1,,1,0,X,main,1,50,1=1,,,",
    "U1,,,,Y,not approved,1,0,1=1,,,",
    "U2,,1,0,Y,main,1,1000,1=1,,,",
  ]))

  expect tab.texts(css("#order .overruled")).is_empty()
  tab.set_printing(true)
  expect order_rows(tab) == ["U1 | X | Cut tape | 25 | 0 | 0 | 25 | $1.00 | $25.00"]
  expect tab.texts(css("#order .alert"))
    == ["This order is incomplete. There isn't enough stock for U2."]
  expect tab.texts(css(".overruled"))
    == ["U2 states 1,000 of Y in stock on tape, but U1 states 0. The lower figure is used."]
}

test "the printout has all of the cards' warnings about stock, even when the order is whole" {
  var rng = random.new(each(0..3))
  lines = random_board(edit rng, Limits { stock: 600, price: 0.20, per_board: 3 })
  tab = open_board(1, Board { name: "Drawn", lines })
  on_cards = lines.flat_map(line => {
    tab.texts(css("[aria-label={line.reference}] .overruled"))
      .map(it => it.replace("This line", line.reference))
  })

  expect tab.is_visible("Order total") and not on_cards.is_empty()
  tab.set_printing(true)
  expect tab.texts(css(".overruled")) == on_cards
}
