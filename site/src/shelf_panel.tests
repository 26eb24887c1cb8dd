import test_tabs { BrowserTab, css, open_blank_tab, open_tab }
import ./fixtures { lots_of }
import ./page_fixtures { add_lot, choose, drop_file, open_board, questions, shelf_rows }

with test_tabs

test "lots are added, recounted and removed, and never merge" {
  tab = open_board(500)
  expect tab.has_text(css("#shelf"), "The shelf is empty.")
  add_lot(tab, " ab–1\u{200b} ", "1,500")
  add_lot(tab, "AB-1", "1500")
  add_lot(tab, "c", "100000000")
  expect shelf_rows(tab) == ["AB-1 1,500", "AB-1 1,500", "C 100,000,000"]
  tab.click("Recount lot 2, AB-1")
  tab.type("Pieces", "1")
  tab.click("Save lot")
  tab.double_click("Remove lot 1, AB-1")
  tab.reload()
  expect shelf_rows(tab) == ["AB-1 1", "C 100,000,000"]
}

test "a button reaches its own lot once the table is sorted or searched" {
  tab = open_board(500, lots: lots_of("B", [30, 10]) + lots_of("A", [20]))
  tab.click("Pieces now")
  tab.click("Remove lot 2, B")
  tab.type("Find a part", "a")
  tab.click("Recount lot 2, A")
  expect tab.value("Pieces") == "20"
  tab.click("Cancel")
  tab.reload()
  expect shelf_rows(tab) == ["B 30", "A 20"]
}

test "a lot needs a part number, and from 1 to 100,000,000 pieces" {
  tab = open_board(500)
  add_lot(tab, " ", "5")
  expect tab.texts(css("dialog [role=alert]")) == ["Enter the part number."]
  tab.type("Part number", "A")
  tab.type("Pieces", each("0", "2.5", "", "100000001"))
  tab.click("Save lot")
  expect tab.texts(css("dialog [role=alert]"))
    == ["Pieces has to be a whole number from 1 to 100,000,000."]
  expect tab.stored(:local, "shelf") is none
}

test "the shelf takes a thousandth lot, and no more" {
  tab = open_board(500, lots: lots_of("A", List.filled(999, 7)))
  add_lot(tab, "B", "1")
  add_lot(tab, "C", "1")
  expect tab.texts(css("dialog [role=alert]"))
    == ["The shelf is full. It holds 1,000 lots at most."]
  expect tab.texts(css("#shelf h2")) == ["Shelf 1,000 lots"]
}

test "a half-typed lot isn't lost without a question" {
  tab = open_board(500)
  tab.click("Add a lot")
  tab.type(each("Part number", "Pieces"), "77")
  tab.press("escape")
  tab.click("Keep editing")
  tab.reload()
  expect tab.browser_messages() == ["Leave site?"]
}

test "Undo goes back through the shelf's changes and the board's, in one sequence" {
  tab = open_board(500)
  add_lot(tab, "A", "5")
  choose(tab, "Start a blank board")
  tab.click("Replace")
  expect shelf_rows(tab) == ["A 5"]
  add_lot(tab, "B", "6")

  var seen = List<Text>()
  for step in ["Undo", "Undo", "Undo", "Redo", "Redo", "Redo"] {
    tab.click(step)
    seen.push("{tab.count(css(".line"))} lines, {shelf_rows(tab).size} lots")
  }

  expect seen == [
    "0 lines, 1 lots", "2 lines, 1 lots", "2 lines, 0 lots",
    "2 lines, 1 lots", "0 lines, 1 lots", "0 lines, 2 lots",
  ]
}

test "two tabs share the shelf, and neither a recount nor Undo erases the other's work" {
  tab = open_board(500, lots: lots_of("A", [5, 6]))
  tab.click("Remove U1")
  tab.click("Recount lot 1, A")
  tab.type("Pieces", "9")
  open_tab("/").click("Remove lot 1, A")
  tab.click("Save lot")
  expect tab.has_text(css("dialog [role=alert]"), "The shelf has changed")
  tab.click("Cancel")
  expect shelf_rows(tab) == ["A 6"] and tab.is_disabled("Undo")
}

test "a saved shelf that can't be read is reported, and undoing a board's change leaves it be" {
  saved =
    each("no shelf", `{"lots":[{"number":"A","pieces":0}]}`, `{"lots":[{"number":"a","pieces":1}]}`)
  tab = open_blank_tab()
  tab.store(:local, "shelf", saved)
  tab.visit("/")
  tab.click("Remove U2")
  tab.click("Undo")
  expect tab.is_visible("The shelf that this browser saved couldn't be read, so this one is empty.")
  expect tab.stored(:local, "shelf") == saved
}

fn open_file(tab: BrowserTab, contents: [u8]) {
  tab.click("Open a shelf…")
  drop_file(tab, "Mine.csv", contents)
}

test "a file fills an empty shelf without a question, and a bad one changes nothing" {
  three: List<Text> = ["0022232021 40", "A 300", "A 300"]
  tab = open_tab("/")
  open_file(tab, "Part number,Pieces\n0022232021,40\nA,300\nA,300\n")
  expect questions(tab).is_empty() and shelf_rows(tab) == three

  tab.click("Save the shelf")
  tab.click("Remove lot 3, A")
  open_file(tab, tab.downloads()[0].body)
  tab.click("Replace")
  choose(tab, "Start a blank board")
  tab.reload()
  expect tab.is_visible("No parts yet") and shelf_rows(tab) == three

  open_file(tab, "Part number,Pieces\nB,5\n{each("A,0", "A,2.5")}\n")
  expect tab.texts(css("dialog [role=alert]"))
    == ["Mine.csv wasn't opened. Row 3: Pieces has to be a whole number from 1 to 100,000,000."]
  tab.click("Cancel")
  expect shelf_rows(tab) == three
}

test "a shelf that has lots is replaced only after a yes, which can be undone" {
  tab = open_board(500, lots: lots_of("A", [5, 6]))
  open_file(tab, "Part number,Pieces\nB,7\n")
  expect questions(tab) == ["Replace the shelf's 2 lots?"]
  tab.click("Cancel")
  expect shelf_rows(tab) == ["A 5", "A 6"] and tab.is_disabled("Undo")
  open_file(tab, "Part number,Pieces\nB,7\n")
  tab.click("Replace")
  expect shelf_rows(tab) == ["B 7"]
  tab.click("Undo")
  expect shelf_rows(tab) == ["A 5", "A 6"]
}

test "a yes to replacing the shelf doesn't cover a lot that another tab added meanwhile" {
  tab = open_board(500, lots: lots_of("A", [5]))
  open_file(tab, "Part number,Pieces\nB,7\n")
  add_lot(open_tab("/"), "C", "8")
  tab.click("Replace")
  expect questions(tab) == ["Replace the shelf's 2 lots?"]
  tab.click("Cancel")
  expect shelf_rows(tab) == ["A 5", "C 8"]
}
