import json
import test_tabs { BrowserTab, css, open_blank_tab, open_tab }
import ./fixtures { board_of, lots_of }
import ./page_fixtures {
  build, open_board, open_resistor, open_rivals, open_two_chips, pick_rows, questions, shelf_rows,
  test_board, total,
}
import ./sample

with test_tabs

test "removing a line can be undone and redone" {
  tab = open_board(500)
  expect tab.is_disabled("Undo")
  tab.click("Remove R1")
  expect total(tab) == "$404.00"
  tab.click("Undo")
  expect tab.texts(css(".reference")) == ["R1", "U1"]
  tab.press("ctrl+shift+z")
  expect tab.texts(css(".reference")) == ["U1"]
  tab.press("ctrl+z")
  expect total(tab) == "$448.00"
}

test "Undo keeps 100 steps" {
  set_time_limit(120s)
  references = List.filled_by(103, at => "R{at + 1}")
  tab = open_board(1, board_of(references.map(it => "{it},,1,0,P{it},main,1,10,1=1,,,")))
  for it in references { tab.press_in("Remove {it}", "enter") }
  for _ in 0..100 { tab.click("Undo") }
  expect tab.texts(css(".reference")) == references[3..] and tab.is_disabled("Undo")
}

test "an approval can be undone, and the chart follows it both ways" {
  tab = open_board(500)
  at_first = tab.texts(css(".plots h3 small"))
  tab.click("Approve ALT for R1")
  expect tab.texts(css(".plots h3 small")) == ["highest shown: $14.40"]
  tab.click("Undo")
  expect tab.texts(css(".plots h3 small")) == at_first
}

test "a blank board says what to do, and doesn't lose the old one" {
  tab = open_board(500)
  tab.click("Board")
  tab.click("Start a blank board")
  tab.click("Replace")
  expect tab.is_visible("No parts yet") and tab.is_visible("There's nothing to order.")
  tab.click("Undo")
  expect tab.value("Board name") == "Test board"
}

test "a new name is kept, and a blank one is turned down" {
  tab = open_board(500)
  tab.type("Board name", " Rev B ")
  tab.press("enter")
  tab.type("Board name", "  ")
  tab.press("enter")
  tab.reload()
  expect tab.value("Board name") == "Rev B"
}

test "a reload asks first while a new name is being typed" {
  tab = open_board(500)
  tab.type("Board name", "Rev B")
  tab.reload()
  expect tab.browser_messages() == ["Leave site?"]
}

test "a finished name is one step of Undo, and leaves nothing to ask about" {
  tab = open_board(500)
  tab.type("Board name", "Rev B")
  tab.press(each("enter", "tab"))
  tab.click("Undo")
  expect tab.value("Board name") == "Test board" and tab.is_disabled("Undo")
  tab.click("Redo")
  tab.reload()
  expect tab.value("Board name") == "Rev B" and tab.browser_messages().is_empty()
}

test "a name that's typed back as it was leaves nothing to ask about, and follows another tab's" {
  tab = open_board(500)
  tab.type("Board name", "Test board")
  tab.press("tab")
  other = open_tab("/")
  other.type("Board name", "Rev C")
  other.press("enter")
  expect tab.value("Board name") == "Rev C"
  tab.reload()
  expect tab.browser_messages().is_empty()
}

test "two tabs share the board, and one's Undo can't erase the other's work" {
  first = open_board(500)
  second = open_tab("/")
  first.click("Approve ALT for R1")
  second.click("Remove U1")
  expect total(first) == "$20.20" and total(second) == "$20.20"
  expect first.is_disabled("Undo")
}

test "a saved board that can't be read is reported" {
  tab = open_blank_tab()
  tab.store(:local, "board", "not a board")
  tab.visit("/")
  expect tab.is_visible(
    "The board that this browser saved couldn't be read, so this is the sample."
  )
}

// The proofs take these for granted, so they have to be checked on the way in.
test "a saved board is reported if it lists a part twice on a line, or its terms make no sense" {
  (good, bad) = each(
    (`"ALT"`, `"OWN"`),
    (`"ALT"`, `"own"`),
    (`"from":500,`, `"from":100,`),
    (`"multiple":5,`, `"multiple":0,`),
    (`"stock":3000,`, `"stock":-1,`),
  )
  tab = open_blank_tab()
  tab.store(:local, "board", json.encode(test_board()).replace(good, bad))
  tab.visit("/")
  expect tab.is_visible(
    "The board that this browser saved couldn't be read, so this is the sample."
  )
}

fn record(tab: BrowserTab) {
  tab.click("Record this build")
  tab.click("Record")
}

test "recording asks first, and then drops the emptied lots and leaves the board as typed" {
  tab = open_resistor(900)
  typed = tab.stored(:local, "board")
  tab.click("Record this build")
  expect questions(tab) == ["Record 900 boards of “Listed”?"]
  tab.click("Cancel")
  expect shelf_rows(tab).size == 4 and tab.is_disabled("Undo")
  record(tab)
  tab.reload()
  expect shelf_rows(tab) == ["A 5"] and tab.stored(:local, "board") == typed
}

fn open_capacitor() -> BrowserTab {
  open_board(400, board_of(["C1,,7,50,CAP,main,,,,10000,100000,10000=0.0021"]))
}

test "a reel lasts for several builds, and each is one step of Undo" {
  tab = open_capacitor()
  var seen = List<Text>()
  for _ in 0..3 {
    cost = total(tab)
    record(tab)
    seen.push("{cost} leaves {shelf_rows(tab).join(", ")}")
  }

  expect seen == ["$21.00 leaves CAP 7,150", "$0.00 leaves CAP 4,300", "$0.00 leaves CAP 1,450"]
  expect pick_rows(tab) == ["C1 | CAP | 1,450 | 1,400 | 50 | 0"] and total(tab) == "$21.00"
  record(tab)
  expect shelf_rows(tab) == ["CAP 8,550"]
  tab.click("Undo")
  expect shelf_rows(tab) == ["CAP 1,450"]
}

test "two lines empty a lot, and what's left of a strip takes its place" {
  tab = open_two_chips(70)
  record(tab)
  expect shelf_rows(tab) == ["CHIP 54"]
}

test "a board that was saved before there was a shelf opens with one that's empty, and can fill it" {
  tab = open_board(250, sample.firefly_badge())
  expect tab.has_text(css("#shelf"), "The shelf is empty.") and total(tab) == "$880.61"
  record(tab)
  expect total(tab) == "$719.71"
  expect tab.has_text(css(".shelf-note"), "Without the shelf, the total would be $880.61.")
}

test "a build with a short line isn't recorded" {
  tab = open_rivals(61)
  tab.click("Record this build")
  expect tab.has_text(
    css(".toasts"),
    "can't be recorded while a line is short. There isn't enough stock for U2.",
  )
  expect questions(tab).is_empty() and shelf_rows(tab) == ["X 60"]
}

test "a build that would overfill the shelf isn't recorded" {
  tab = open_board(500, lots: lots_of("OTHER", List.filled(999, 1)))
  tab.click("Record this build")
  expect tab.has_text(
    css(".toasts"),
    "The shelf would have 1,001 lots, and it holds 1,000 at most.",
  )
  expect questions(tab).is_empty() and tab.is_disabled("Undo")
}

test "double clicks record one build" {
  tab = open_capacitor()
  tab.double_click("Record this build")
  tab.double_click("Record")
  expect questions(tab).is_empty() and shelf_rows(tab) == ["CAP 7,150"]
}

test "recording a build is a step of Undo even if it leaves the shelf as it was" {
  tab = open_board(3)
  tab.click("Remove R1")
  record(tab)
  tab.click("Undo")
  expect shelf_rows(tab).is_empty() and tab.texts(css(".reference")) == ["U1"]
}

test "recording asks again if another tab changes the board, the size, the switch or the shelf" {
  tab = open_board(500)
  tab.click("Record this build")
  other = open_tab("/")
  match each(0..4) {
    0 => other.click("Approve ALT for R1")
    1 => build(other, "501")
    2 => other.click("Use the shelf")
    else => page_fixtures.add_lot(other, "Z", "1")
  }

  saved = tab.stored(:local, "shelf")
  tab.click("Record")
  expect questions(tab) == ["Record {other.value("Boards to build")} boards of “Test board”?"]
  expect tab.stored(:local, "shelf") == saved
  tab.click("Record")
  expect questions(tab).is_empty() and tab.stored(:local, "shelf") != saved
}

test "when two tabs ask at once, the second yes is asked for again and is a second build" {
  (first, second) = (open_capacitor(), open_tab("/"))
  for tab in [first, second] { tab.click("Record this build") }
  for tab in [first, second] { tab.click("Record") }
  expect questions(second).size == 1 and shelf_rows(first) == ["CAP 7,150"]
  second.click("Record")
  expect shelf_rows(first) == ["CAP 4,300"] and first.is_disabled("Undo")
}

test "one yes records a build when the browser has no room to save" {
  tab = open_board(500)
  tab.set_storage_full(true)
  tab.click("Remove R1")
  build(tab, "501")
  record(tab)
  expect questions(tab).is_empty() and shelf_rows(tab) == ["CHIP 2"]
}
