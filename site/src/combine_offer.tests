import random
import test_tabs { BrowserTab, becomes_true, css, open_tab }
import ./board { Board }
import ./fixtures { board_of, lots_of }
import ./page_fixtures {
  build, choose, drop_file, open_board, order_rows, shelf_rows, store_unheard_change, total,
}
import ./random_boards { Limits, random_board, random_lots }

with test_tabs

const button = "Combine these lines"

fn references(tab: BrowserTab) -> List<Text> { tab.texts(css(".reference")) }
fn outcomes(tab: BrowserTab) -> List<Text> { tab.texts(css(".combine-offer .outcome")) }

// What the cards say, apart from their buttons and totals.
fn remarks(tab: BrowserTab) -> List<Text> { tab.texts(css(".combine-offer > p:not(.action)")) }

// The rows of the parts list that the page saves, without their quotation marks.
fn saved_rows(tab: BrowserTab) -> List<Text> {
  tab.click("Board")
  page_fixtures.downloaded_rows(tab, "Save the parts list").map(row => row.replace("\"", ""))
}

fn open_capacitors() -> BrowserTab {
  rows: List<Text> = [
    "C1,,2,50,CAP,main,,,,10000,100000,10000=0.0021",
    "R1,,1,0,RES,main,1,100000,1=0.01,,,",
    "C2,100 nF,3,50,CAP,main,,,,10000,100000,10000=0.0021",
    "C3,Bypass,2,50,CAP,main,,,,10000,100000,10000=0.0021",
  ]
  open_board(400, board_of(rows))
}

test "three lines of one capacitor become one, which buys one reel and can be saved" {
  tab = open_capacitors()
  expect total(tab) == "$67.00" and tab.count(button) == 1
  expect tab.texts(css("[aria-label=C1] .combine-offer button")) == [button]
  expect remarks(tab) == ["CAP is also on C2; C3."]
  expect outcomes(tab) == ["The order's total would be $25.00."]
  tab.click(button)
  expect tab.count(css("dialog[open]")) == 0 and tab.count(css(".combine-offer")) == 0
  cards: List<Text> = [
    "C1, C2, C3 100 nF",
    "7 a board, 2,800 in all · 50 lost per loading",
    "R1",
    "1 a board, 400 in all · 0 lost per loading",
  ]
  expect tab.texts(css(".line hgroup > *")) == cards and total(tab) == "$25.00"

  choose(tab, "Save the parts list")
  saved = tab.downloads()[0]
  choose(tab, "Start a blank board")
  tab.click("Replace")
  choose(tab, "Open a parts list…")
  drop_file(tab, saved.name, saved.body)
  expect tab.texts(css(".line hgroup > *")) == cards and total(tab) == "$25.00"
}

test "combining is one step of Undo" {
  tab = open_capacitors()
  before = tab.stored(:local, "board")
  tab.click(button)
  if each(false, true) { tab.click("Undo") } else { tab.press("ctrl+z") }
  expect tab.stored(:local, "board") == before and tab.is_disabled("Undo")
  expect references(tab) == ["C1", "R1", "C2", "C3"] and total(tab) == "$67.00"
  tab.click("Redo")
  expect references(tab) == ["C1, C2, C3", "R1"] and total(tab) == "$25.00"
}

test "the combined line can be edited, and is there after a reload" {
  tab = open_capacitors()
  tab.click(button)
  tab.click("Edit C1, C2, C3")
  tab.type("Pieces per board", "25")
  tab.click("Save line")
  tab.reload()
  expect references(tab) == ["C1, C2, C3", "R1"] and total(tab) == "$46.00"
}

test "a combined line has the most waste, the first prices, the least stock and every packaging" {
  rows: List<Text> = [
    "U1,,1,2,CHIP,main,1,500,1=1,,,",
    "U2,,1,5,CHIP,main,1,400,1=0.90,100,100000,100=0.80",
  ]
  tab = open_board(60, board_of(rows))
  expect total(tab) == "$120.50" and outcomes(tab) == ["The order's total would be $110.00."]
  tab.click(button)
  expect saved_rows(tab) == ["U1, U2,,2,5,CHIP,main,1,400,1=1.00,100,100000,100=0.80"]
  expect tab.texts(css(".what")) == ["1 reel of 100 at $0.80", "30 on cut tape at $1.00"]
  expect total(tab) == "$110.00"
}

test "a combined line lists each substitute once, and is offered even if it saves nothing" {
  rows: List<Text> = [
    "U1,,1,0,X,main,1,50,1=1,,,",
    "U1,,,,Y,approved,1,100000,1=2,,,",
    "U2,,1,0,X,main,1,50,1=1,,,",
    "U2,,,,Z,not approved,1,100000,1=0.50,,,",
    "U2,,,,Y,approved,1,100000,1=2,,,",
  ]
  tab = open_board(40, board_of(rows))
  expect total(tab) == "$110.00" and outcomes(tab) == ["The order's total would be $110.00."]
  expect remarks(tab) == ["X is also on U2."]
  tab.click(button)
  expect saved_rows(tab)[1..]
    == ["U1, U2,,,,Y,approved,1,100000,1=2.00,,,", "U1, U2,,,,Z,not approved,1,100000,1=0.50,,,"]
  expect order_rows(tab) == [
    "U1, U2 | X | Cut tape | 50 | 0 | 0 | 50 | $1.00 | $50.00",
    "U1, U2 | Y substitute | Cut tape | 30 | 0 | 0 | 30 | $2.00 | $60.00",
  ]
}

test "a substitute that only one line approves isn't used for both until it's approved again" {
  rows: List<Text> = [
    "U1,,1,0,X,main,1,100000,1=1,,,",
    "U1,,,,Y,approved,1,100000,1=0.50,,,",
    "U2,,1,0,X,main,1,100000,1=1,,,",
    each("", "U2,,,,Y,not approved,1,100000,1=0.50,,,"),
  ]
  tab = open_board(10, board_of(rows), lots_of("Y", [4]))
  expect total(tab) == "$13.00" and outcomes(tab) == ["The order's total would be $20.00."]
  expect remarks(tab)[1]
    == "The combined line wouldn't approve Y, which only some of these lines approve."
  tab.click(button)
  expect order_rows(tab) == ["U1, U2 | X | Cut tape | 20 | 0 | 0 | 20 | $1.00 | $20.00"]
  tab.click("Approve Y for U1, U2")
  expect total(tab) == "$8.00"
}

test "the total for combining follows the shelf's switch, and the shelf is left alone" {
  rows = ["R1", "R2"].map(it => "{it},,1,5,A,main,1,100000,1=0.10,,,")
  tab = open_board(50, board_of(rows), lots_of("A", [105]))
  expect total(tab) == "$1.00" and outcomes(tab) == ["The order's total would be $0.00."]
  tab.click("Use the shelf")
  expect total(tab) == "$11.00" and outcomes(tab) == ["The order's total would be $10.50."]
  is_shelf_on = each(false, true)
  if is_shelf_on { tab.click("Use the shelf") }
  tab.click(button)
  expect total(tab) == if is_shelf_on { "$0.00" } else { "$10.50" }
  expect shelf_rows(tab) == ["A 105"]
}

test "combining may end a shortage, and works even if it doesn't" {
  tab = open_board(50, board_of(["U1", "U2"].map(it => "{it},,1,10,X,main,1,110,1=1,,,")))
  expect tab.texts(css(".short .reference")) == ["U2"]
  expect outcomes(tab) == ["The order's total would be $110.00."]
  build(tab, "51")
  expect outcomes(tab) == ["The order would be incomplete."]
  tab.click(button)
  expect tab.texts(css(".short .reference")) == ["U1, U2"]
}

test "there's no total for combining while some other line would be short" {
  tab = open_capacitors()
  tab.click("Edit R1")
  tab.type("Pieces in stock", "399")
  tab.click("Save line")
  expect outcomes(tab) == ["The order would be incomplete."]
}

// U1 takes 5,000 a board, and lists the substitutes from S0 to S14. U2's begin at S5.
fn open_large(per_board: Int, substitutes: Size) -> BrowserTab {
  var rows: List<Text> = [
    "U1,,5000,0,A,main,1,100000,1=1,,,",
    "U2,,{per_board},0,A,main,1,100000,1=1,,,",
  ]
  for at in 0..substitutes {
    if at < 15 { rows.push("U1,,,,S{at},not approved,1,10,1=2,,,") }
    if at >= 5 { rows.push("U2,,,,S{at},not approved,1,10,1=2,,,") }
  }

  open_board(1, board_of(rows))
}

test "lines can be combined right up to the limits" {
  tab = open_large(5000, each(0, 20))
  tab.click(button)
  expect references(tab) == ["U1, U2"] and total(tab) == "$10,000.00"
}

test "if combining would pass a limit, the card says which, in place of the button and the total" {
  pieces = "A line takes 10,000 a board at most, and they take 10,001."
  parts = "A line has 20 substitutes at most, and they list 21."
  (tab, words) = match each(0..3) {
    0 => (open_large(5001, 0), "{pieces}")
    1 => (open_large(5000, 21), "{parts}")
    else => (open_large(5001, 21), "{pieces} {parts}")
  }

  expect remarks(tab) == ["A is also on U2.", "These lines can't be combined. {words}"]
  expect tab.count(button) == 0 and outcomes(tab).is_empty()
}

test "there's no offer to combine for a part that's merely a substitute, or on the sample" {
  rows: List<Text> = [
    "U1,,1,0,X,main,1,100000,1=1,,,",
    "U1,,,,Y,approved,1,100000,1=1,,,",
    "U2,,1,0,Y,main,1,100000,1=1,,,",
  ]
  tab = if each(false, true) { open_board(10, board_of(rows)) } else { open_tab("/") }
  expect references(tab).size >= 2 and tab.count(css(".combine-offer")) == 0
}

test "each of a large board's offers to combine has its own total, which follows the size" {
  set_time_limit(120s)
  rows = List.filled_by(100, at => "R{at},,1,{1 + at % 50},P{at % 50},main,1,100000,1=1,,,")
  tab = open_board(1, board_of(rows))
  tab.click("10")

  // The lines place 1,000 pieces and waste 2,550, and combining two saves one of their loadings.
  expected = List.filled_by(50, at => "The order's total would be ${(3549 - at).with_commas()}.00.")
  expect becomes_true(10s, () => outcomes(tab) == expected)
}

// Each run takes a couple of seconds, so it has twenty seeds.
test "the total beside any button to combine is the one that pressing it gives" {
  set_time_limit(120s)
  var rng = random.new(u64(each(0..20)))
  most = Limits { stock: 300, price: 0.20, per_board: 4 }
  var lines = random_board(edit rng, most) + random_board(edit rng, most)
  for at, edit line in lines { (line.id, line.reference) = (at, "R{at}") }
  tab = open_board(1, Board { name: "Drawn", lines }, random_lots(edit rng, 4, 60))
  build(tab, "{1 + rng.below(30)}")
  if rng.below(3) == 0 { tab.click("Use the shelf") }
  lots = shelf_rows(tab)
  while tab.count(button) > 0 {
    cards = tab.texts(css(".line:has(.combine-offer) .reference"))
    at = rng.below(cards.size)
    said = outcomes(tab)[at]
    tab.press_in(css("[aria-label={cards[at]}] .combine-offer button"), "enter")
    if tab.is_visible("Order total") {
      expect said == "The order's total would be {total(tab)}."
    } else {
      expect said == "The order would be incomplete."
    }
  }

  expect references(tab).size <= 3 and shelf_rows(tab) == lots
}

test "the total for combining follows another tab, and so do the lines once they're combined" {
  (first, second) = (open_capacitors(), open_tab("/"))
  second.click("Remove R1")
  expect outcomes(first) == ["The order's total would be $21.00."]
  first.click(button)
  expect references(second) == ["C1, C2, C3"] and total(second) == "$21.00"
  expect second.count(button) == 0 and second.is_disabled("Undo")
}

test "combining does nothing but say so if another tab has just changed the quote" {
  tab = open_capacitors()
  (key, value) = store_unheard_change(tab, (3, 30), 4000, lots_of("CAP", [5000]))
  tab.click(button)
  expect tab.has_text(css(".toasts"), "Another tab has changed the quote")
  expect references(tab).size == 4 and tab.stored(:local, key) == value
  said = outcomes(tab)
  tab.click(button)
  expect references(tab).size == 2 and said == ["The order's total would be {total(tab)}."]
}

test "lines are combined when the browser has no room to save" {
  tab = open_capacitors()
  tab.set_storage_full(true)
  tab.click("Remove R1")
  tab.click(button)
  expect references(tab) == ["C1, C2, C3"] and total(tab) == "$21.00"
}

test "a double click combines one set of lines" {
  rows = List.filled_by(4, at => "R{at},,1,0,P{at % 2},main,1,100000,1=1,,,")
  tab = open_board(10, board_of(rows))
  tab.double_click(css("[aria-label=R0] .combine-offer button"))
  expect references(tab) == ["R0, R2", "R1", "R3"]
}

test "an offer to combine isn't printed" {
  tab = open_capacitors()
  expect tab.is_visible(css(".combine-offer"))
  tab.set_printing(true)
  expect not tab.is_visible(css(".combine-offer"))
}
