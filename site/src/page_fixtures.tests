// A two-line board for the page tests, and ways to read the page back.
import json
import test_tabs { BrowserTab, css, open_blank_tab }
import ./board { Board, Line, Part }
import ./fixtures { board_of, line_of, lots_of, offer_of, own_part, penny_substitute }
import ./shelf { Lot, Shelf }

// R1 takes 4 a board and wastes 20 a loading. Its tape is 10¢, or 4¢ from 100 and 3¢ from 500, and
// its reels of 1,000 are 2¢, or 1.5¢ from 5,000. Its substitute is 1¢, but isn't approved.
// U1 takes 1 a board and wastes 2. It's cut in fives at $1, or 80¢ from 100, with 3,000 in stock.
pub fn test_board() -> Board {
  chip = Part { number: "CHIP", tape: offer_of(5, 3000, [(5, 1.00), (100, 0.80)]) }
  Board {
    name: "Test board",
    lines: [
      Line { ..line_of(own_part(), [penny_substitute(false)]), per_board: 4 },
      Line { id: 2, reference: "U1", description: "Chip", per_board: 1, waste: 2, part: chip },
    ],
  }
}

pub fn open_board(boards: Int, shown: Board = test_board(), lots: [Lot] = []) -> BrowserTab {
  tab = open_blank_tab()
  tab.store(:local, "board", json.encode(shown))
  tab.store(:local, "boards", "{boards}")
  if not lots.is_empty() { tab.store(:local, "shelf", json.encode(Shelf { lots })) }
  tab.visit("/")
  tab
}

pub fn build(tab: BrowserTab, boards: Str) {
  tab.type("Boards to build", boards)
  tab.press("enter")
}

pub fn choose(tab: BrowserTab, item: Str) {
  tab.click("Board")
  tab.click(item)
}

pub fn drop_file(tab: BrowserTab, name: Str, contents: [u8]) {
  tab.add_file(name, "text/csv", contents)
  tab.drop_files(css(".drop-zone"), [name])
}

// The total, the cost per board, the surplus and the waste.
pub fn totals(tab: BrowserTab) -> List<Text> { tab.texts(css(".totals dd")) }

pub fn total(tab: BrowserTab) -> Text { totals(tab)[0] }

// The titles of the dialogs that are open.
pub fn questions(tab: BrowserTab) -> List<Text> { tab.texts(css("dialog[open] h2")) }

pub fn order_rows(tab: BrowserTab) -> List<Text> {
  tab.texts(css("#order tbody td")).chunks(9).map(row => row.join(" | "))
}

pub fn pick_rows(tab: BrowserTab) -> List<Text> {
  tab.texts(css("#pick-list tbody td")).chunks(6).map(row => row.join(" | "))
}

pub fn add_lot(tab: BrowserTab, number: Str, pieces: Str) {
  tab.click("Add a lot")
  tab.type("Part number", number)
  tab.type("Pieces", pieces)
  tab.click("Save lot")
}

// Each lot's part number and pieces.
pub fn shelf_rows(tab: BrowserTab) -> List<Text> {
  tab.texts(css("#shelf tbody td"))
    .chunks(3)
    .filter(row => row.size == 3)
    .map(row => row[..2].join(" "))
}

// Presses a download's button, and returns the file's rows without its headings.
pub fn downloaded_rows(tab: BrowserTab, button: Str) -> List<Text> {
  tab.click(button)
  files = tab.downloads()
  files[files.size - 1].body.utf8_lossy().lines()[1..].map(row => "{row}")
}

// Another tab changes one of the four things that a quote depends on, and this one hasn't yet
// heard. The test runs once for each. `per_board` has a line's figure and what it becomes. Returns
// the key that was stored, and its value.
pub fn store_unheard_change(
  tab: BrowserTab,
  per_board: (Int, Int),
  boards: Int,
  lots: [Lot],
) -> (Text, Text) {
  saved = tab.stored(:local, "board") else panic("it was stored")
  (key, value) = each(
    ("board", saved.replace("\"per_board\":{per_board.0}", "\"per_board\":{per_board.1}")),
    ("boards", "{boards}"),
    ("shelf", json.encode(Shelf { lots })),
    ("use-shelf", "false"),
  )
  tab.store(:local, key, value, is_heard: false)
  (key, value)
}

// R1 takes A at 10¢, and wastes 5.
pub fn open_resistor(boards: Int) -> BrowserTab {
  open_board(
    boards,
    board_of(["R1,,1,5,A,main,1,100000,1=0.10,,,"]),
    lots_of("A", [5, 40, 300, 500]),
  )
}

// U1 and U2 each take CHIP and waste 2. It's $1, or 40¢ from 100, and there's one lot of 100.
pub fn open_two_chips(boards: Int) -> BrowserTab {
  rows = ["U1", "U2"].map(it => "{it},,1,2,CHIP,main,1,100000,1=1; 100=0.40,,,")
  open_board(boards, board_of(rows), lots_of("CHIP", [100]))
}

// U1 and U2 both take X, which is sold out but for a lot of 60. U1 may have Y at $2 instead.
pub fn open_rivals(boards: Int) -> BrowserTab {
  rows: List<Text> = [
    "U1,,1,0,X,main,1,0,1=1,,,",
    "U1,,,,Y,approved,1,100000,1=2,,,",
    "U2,,1,0,X,main,1,0,1=1,,,",
  ]
  open_board(boards, board_of(rows), lots_of("X", [60]))
}
