import random
import test_tabs { BrowserTab, becomes_true, css, role }
import ./board { Board, Line, Part, Substitute }
import ./fixtures {
  board_of, line_of, lots_of, offer_of, own_part, penny_substitute, reel_offer, tape_offer,
}
import ./money { Usd, dollars }
import ./offer { Quantity }
import ./page_fixtures { build, open_board, order_rows, store_unheard_change, total }
import ./random_boards { crowded_board, random_lots }

with test_tabs

test "each card gives its packages, its cost and its surplus" {
  tab = open_board(500)
  expect tab.texts(css(".line hgroup p")) == [
    "4 a board, 2,000 in all · 20 lost per loading",
    "1 a board, 500 in all · 2 lost per loading",
  ]
  expect tab.texts(css(".what"))
    == ["2 reels of 1,000 at $0.02", "100 on cut tape at $0.04", "505 on cut tape at $0.80"]
  expect tab.texts(css(".cost strong")) == ["$44.00", "$404.00"]
  expect tab.texts(css(".cost small")) == ["$1.60 surplus", "$2.40 surplus"]
}

test "a card says when it ordered more to pay less, and only then" {
  tab = open_board(85)
  expect tab.texts(css(".line .good"))
    == ["More costs less. 90 on tape would do, for $90.00, but these 100 cost $80.00."]
  build(tab, "200")
  expect tab.texts(css(".line .good"))
    == ["More costs less. 820 on tape would do, for $24.60, but these 1,000 cost $20.00."]
  build(tab, "900")
  expect tab.texts(css(".line .good"))
    == ["More costs less. 4,000 on reels would do, for $80.00, but these 5,000 cost $75.00."]
  build(tab, "75")
  expect tab.count(css(".line .good")) == 0
}

test "a reel is drawn in the shares that are wasted, placed and left" {
  tab = open_board(200)
  expect tab.is_visible(role(:img, "Reel: 800 placed, 20 wasted, 180 surplus"))
  expect tab.attribute(css(".line .wound.wasted"), "stroke-dasharray") == "2.0 100"
  expect tab.attribute(css(".line .wound.placed"), "stroke-dasharray") == "80.0 100"
  expect tab.attribute(css(".line .wound.placed"), "stroke-dashoffset") == "-2"
  expect tab.attribute(css(".line .wound.surplus"), "stroke-dasharray") == "18.0 100"
}

test "a strip is drawn in the shares that are wasted, placed and left" {
  tab = open_board(1)
  expect tab.is_visible(role(:img, "Strip: 1 placed, 2 wasted, 2 surplus"))
  expect tab.attribute(css("[aria-label=U1] .carrier.placed"), "x") == "16"
  expect tab.attribute(css("[aria-label=U1] .carrier.placed"), "width") == "8"
}

test "a short line says how far its stock goes" {
  tab = open_board(50_000)
  expect tab.texts(css(".line .bad")) == [
    "Short by 2,020 pieces, so nothing is ordered. The approved stock that's left covers 49,495 boards.",
    "Short by 47,002 pieces, so nothing is ordered. The approved stock that's left covers 2,998 boards.",
  ]
}

test "a cheaper substitute is pointed out, and is bought only once it's approved" {
  tab = open_board(500)
  expect tab.texts(css(".line .idea > span"))
    == ["ALT isn't approved for this line. It would save $23.80 on the whole order."]
  expect not tab.has_text(css("#order"), "ALT")
  tab.click("Approve ALT for R1")
  expect order_rows(tab)[0]
    == "R1 | ALT substitute | Cut tape | 2,000 | 20 | 0 | 2,020 | $0.01 | $20.20"
  expect tab.count(css(".line .idea")) == 0
}

test "reels that end up alike are drawn once, with their count" {
  expect open_board(500).texts(css(".batch .count")) == ["×2"]
}

test "a line says when another states less stock, until they agree" {
  first = line_of(Part { number: "OWN", tape: tape_offer(stock: 50) })
  second = line_of(Part { number: "OWN", tape: tape_offer(stock: 1000) }, id: 2)
  tab = open_board(40, Board {
    name: "At odds",
    lines: [first, second].map(it => Line { ..it, waste: 0 }),
  })

  expect order_rows(tab) == ["R1 | OWN | Cut tape | 40 | 0 | 0 | 40 | $0.10 | $4.00"]
  expect tab.is_visible("This order is incomplete. There isn't enough stock for R2.")
  expect tab.count(css("[aria-label=R1] .note")) == 0
  expect tab.texts(css("[aria-label=R2] .note")) == [
    "Short by 30 pieces, so nothing is ordered. The approved stock that's left covers 10 boards.",
    "This line states 1,000 of OWN in stock on tape, but R1 states 50. The lower figure is used.",
  ]

  tab.click("Edit R1")
  tab.type("Pieces in stock", "1000")
  tab.click("Save line")
  expect order_rows(tab).size == 2 and tab.count(css(".line .note")) == 0
}

test "each overruled figure names the line that states the least" {
  lines = [
    line_of(own_part(), [penny_substitute(true, stock: 900)]),
    line_of(
      Part { number: "OWN", reel: reel_offer(stock: 5000) },
      [penny_substitute(false, stock: 70)],
      id: 2,
    ),
    line_of(Part { number: "OWN", reel: reel_offer(stock: 2000) }, id: 3),
  ]
  expect open_board(10, Board { name: "At odds", lines }).texts(css(".overruled")) == [
    "This line states 100,000 of OWN in stock on reels, but R3 states 2,000. The lower figure is used.",
    "This line states 900 of ALT in stock on tape, but R2 states 70. The lower figure is used.",
    "This line states 5,000 of OWN in stock on reels, but R3 states 2,000. The lower figure is used.",
  ]
}

test "approving a substitute on one line doesn't approve it on another" {
  lines = List.filled_by(2, at => line_of(own_part(), [penny_substitute(false)], id: at + 1))
  tab = open_board(10, Board { name: "Twins", lines })
  tab.click("Approve ALT for R2")
  expect tab.texts(css("#order .part-number")) == ["OWN", "ALT"]
}

test "a line says when the search stopped early, and only then" {
  by_twos = offer_of(2, 40, [(1, 0.01)])
  substitutes = List.filled_by(3, at => Substitute {
    part: Part { number: "ALT{at}", tape: by_twos },
    is_approved: true,
  })

  line = Line { ..line_of(Part { number: "OWN", tape: by_twos }, substitutes), waste: 0 }
  tab = open_board(61, Board { name: "All alike", lines: [line] })
  expect tab.texts(css(".line .note"))
    == ["There are too many mixes to try them all, so there may be a cheaper one."]
  expect tab.texts(css(".cost strong")) == ["$0.62"]
  build(tab, "60")
  expect tab.count(css(".line .note")) == 0
}

fn advice_on(tab: BrowserTab) -> List<Text> { tab.texts(css(".line .note:has(> button) > span")) }

fn short_lines(tab: BrowserTab) -> List<Text> { tab.texts(css(".short .reference")) }

// U1 would like Y, of which there are 100. U2 has it now, and falls back on Z.
fn open_scarce_y(boards: Int, z_price: Str) -> BrowserTab {
  open_board(boards, board_of([
    "U1,,1,0,X,main,1,100000,1=1,,,",
    "U1,,,,Y,not approved,1,100,1=0.90,,,",
    "U2,,1,0,Y,main,1,100,1=0.90,,,",
    "U2,,,,Z,approved,1,100000,1={z_price},,,",
  ]))
}

test "there's no advice to approve a part that a later line would pay more to do without" {
  tab = open_scarce_y(60, "10")
  expect total(tab) == "$114.00" and advice_on(tab).is_empty()
  build(tab, "50")
  expect total(tab) == "$95.00"
  expect advice_on(tab)
    == ["Y isn't approved for this line. It would save $5.00 on the whole order."]
  tab.click("Approve Y for U1")
  expect total(tab) == "$90.00"
}

test "the saving in advice to approve is the whole order's" {
  tab = open_scarce_y(60, "0.95")
  expect total(tab) == "$114.00"
  expect advice_on(tab)
    == ["Y isn't approved for this line. It would save $5.00 on the whole order."]
  tab.click("Approve Y for U1")
  expect total(tab) == "$109.00"
    and order_rows(tab) == [
      "U1 | Y substitute | Cut tape | 60 | 0 | 0 | 60 | $0.90 | $54.00",
      "U2 | Y | Cut tape | 40 | 0 | 0 | 40 | $0.90 | $36.00",
      "U2 | Z substitute | Cut tape | 20 | 0 | 0 | 20 | $0.95 | $19.00",
    ]
}

// U2 takes Y from the shelf, and wastes 20 on each loading.
fn open_shelved_y(price: Str, lots: [Quantity]) -> BrowserTab {
  rows: List<Text> = [
    "U1,,1,0,X,main,1,100000,1=1,,,",
    "U1,,,,Y,not approved,1,100000,1={price},,,",
    "U2,,1,20,Y,main,1,100000,1={price},,,",
  ]
  open_board(60, board_of(rows), lots_of("Y", lots))
}

test "there's no advice to take a lot that's worth more to a later line" {
  tab = open_shelved_y("10", [80, 30, 30])
  expect total(tab) == "$60.00" and advice_on(tab).is_empty()
}

test "a cheaper part that would take a later line's lot is advised only with the shelf off" {
  tab = open_shelved_y("0.90", [80])
  expect total(tab) == "$60.00" and advice_on(tab).is_empty()
  tab.click("Use the shelf")
  expect total(tab) == "$132.00"
  expect advice_on(tab)
    == ["Y isn't approved for this line. It would save $6.00 on the whole order."]
  tab.click("Approve Y for U1")
  expect total(tab) == "$126.00"
}

// U1 and U2 both take X, and there's enough for one of them. Y isn't approved for U1.
fn open_scarce_x(y_price: Str) -> BrowserTab {
  open_board(60, board_of([
    "U1,,1,0,X,main,1,100,1=1,,,",
    "U1,,,,Y,not approved,1,100000,1={y_price},,,",
    "U2,,1,0,X,main,1,100,1=1,,,",
  ]))
}

test "advice names the other line whose shortage a cheaper substitute would end" {
  tab = open_scarce_x("0.90")
  expect short_lines(tab) == ["U2"] and tab.texts(css(".order-total")) == ["Total so far $60.00"]
  expect advice_on(tab) == ["Y isn't approved for this line. It would end the shortage on U2."]
  tab.click("Approve Y for U1")
  expect tab.texts(css(".order-total")) == ["Total $114.00"]
}

test "a dearer substitute that would help only another line gets no advice, but can be approved" {
  tab = open_scarce_x("1.10")
  expect short_lines(tab) == ["U2"] and advice_on(tab).is_empty()
  tab.click("Edit U1")
  tab.click(role(:tab, "Y"))
  tab.click("Approved for this line")
  tab.click("Save line")
  expect tab.texts(css(".order-total")) == ["Total $122.00"]
  expect order_rows(tab) == [
    "U1 | X | Cut tape | 40 | 0 | 0 | 40 | $1.00 | $40.00",
    "U1 | Y substitute | Cut tape | 20 | 0 | 0 | 20 | $1.10 | $22.00",
    "U2 | X | Cut tape | 60 | 0 | 0 | 60 | $1.00 | $60.00",
  ]
}

test "while another line stays short, a saving is in the total so far" {
  tab = open_board(60, board_of([
    "U1,,1,0,X,main,1,100000,1=1,,,",
    "U1,,,,Y,not approved,1,100000,1=0.90,,,",
    "U2,,1,0,Z,main,1,10,1=1,,,",
  ]))

  expect short_lines(tab) == ["U2"] and tab.texts(css(".order-total")) == ["Total so far $60.00"]
  expect advice_on(tab)
    == ["Y isn't approved for this line. It would save $6.00 on the whole order."]
  tab.click("Approve Y for U1")
  expect short_lines(tab) == ["U2"] and tab.texts(css(".order-total")) == ["Total so far $54.00"]
}

test "a double click approves one substitute, or removes one line" {
  tab = open_board(100, board_of([
    "U1,,1,0,X,main,1,100000,1=1,,,",
    "U1,,,,Y,not approved,1,100000,1=0.90,,,",
    "U1,,,,Z,not approved,1,100000,1=0.80,,,",
    "U2,,1,0,W,main,1,100000,1=1,,,",
  ]))

  expect total(tab) == "$200.00"
  expect advice_on(tab) == [
    "Y isn't approved for this line. It would save $10.00 on the whole order.",
    "Z isn't approved for this line. It would save $20.00 on the whole order.",
  ]
  tab.double_click("Approve Y for U1")
  expect total(tab) == "$190.00"
  expect advice_on(tab)
    == ["Z isn't approved for this line. It would save $10.00 on the whole order."]
  tab.double_click("Remove U1")
  expect tab.texts(css(".reference")) == ["U2"] and total(tab) == "$100.00"
}

fn total_on(tab: BrowserTab) -> Usd {
  Usd.read(total(tab).replace("$", "").replace(",", "")) else panic("it's an amount")
}

// Presses one line's first Approve, and checks the page against what its tip said.
fn expect_true_tip(tab: BrowserTab, reference: Str) {
  said = tab.texts(css("[aria-label={reference}] .note:has(> button) > span"))[0]
  (before, short) = (total_on(tab), short_lines(tab))
  tab.press_in("Approve {said.cut(' ').0} for {reference}", "enter")
  expect short_lines(tab).all(it => short.has(it))
  covered = short.filter(it => not short_lines(tab).has(it))
  if covered.has(reference) {
    expect said.ends_with("It would end the shortage.")
  } else if not covered.is_empty() {
    expect said.ends_with("It would end the shortage on {covered.join("; ")}.")
  } else {
    expect total_on(tab) < before
      and said.contains("It would save {dollars(before - total_on(tab))} ")
  }
}

test "pressing any Approve does what its tip said" {
  set_time_limit(120s)
  var rng = random.new(u64(each(0..30)))
  var lines = crowded_board(edit rng)
  for edit line in lines {
    for edit it in line.substitutes { it.is_approved = rng.below(3) == 0 }
  }

  tab = open_board(1, Board { name: "Drawn", lines }, random_lots(edit rng, 3, 4))
  if rng.below(3) == 0 { tab.click("Use the shelf") }
  while not advice_on(tab).is_empty() {
    cards = tab.texts(css(".line:has(.note > button) .reference"))
    expect_true_tip(tab, cards[rng.below(cards.size)])
  }
}

test "Approve does nothing but say so if another tab has just changed the quote" {
  tab = open_scarce_y(50, "10")
  board = tab.stored(:local, "board") else panic("it was stored")
  (key, value) = store_unheard_change(tab, (1, 2), 60, lots_of("X", [50]))
  tab.click("Approve Y for U1")
  expect tab.has_text(css(".toasts"), "Another tab has changed the quote")
  expect tab.stored(:local, "board") == if key == "board" { value } else { board }
}

test "a large board's advice takes a moment, and no earlier figure is shown meanwhile" {
  set_time_limit(120s)
  rows = List.filled_by(120, at => {
    "R{at},,1,0,P{at},main,1,100000,1=1,,,\nR{at},,,,S,not approved,1,100000,1=0.90,,,"
  })

  tab = open_board(100, board_of(rows))
  (earlier, later) = ("It would save $10.00 on", "It would save $1.00 on")
  expect becomes_true(10s, () => advice_on(tab).count(it => it.contains(earlier)) == 120)
  always(
    () => total(tab) == "$12,000.00" or not tab.has_text(css(".parts"), earlier),
    () => {
      tab.click("10")
      expect becomes_true(10s, () => advice_on(tab).count(it => it.contains(later)) == 120)
    },
  )
}
