import json
import test_tabs { css, open_blank_tab, open_tab }
import ./page_fixtures { open_board, test_board, totals }

with test_tabs

test "removing a line can be undone and redone" {
  tab = open_board(500)
  expect tab.is_disabled("Undo")
  tab.click("Remove R1")
  expect totals(tab)[0] == "$404.00"
  tab.click("Undo")
  expect tab.texts(css(".reference")) == ["R1", "U1"]
  tab.press("ctrl+shift+z")
  expect tab.texts(css(".reference")) == ["U1"]
  tab.press("ctrl+z")
  expect totals(tab)[0] == "$448.00"
}

test "an approval can be undone, and the chart follows it both ways" {
  tab = open_board(500)
  at_first = tab.texts(css(".plots h3 small"))
  tab.click("Approve ALT for R1")
  expect tab.texts(css(".plots h3 small")) == ["highest shown: $14.40"]
  tab.click("Undo")
  expect tab.texts(css(".plots h3 small")) == at_first
}

test "a blank board says what to do, and doesn't lose the old one" {
  tab = open_board(500)
  tab.click("Board")
  tab.click("Start a blank board")
  tab.click("Replace")
  expect tab.is_visible("No parts yet") and tab.is_visible("There's nothing to order.")
  tab.click("Undo")
  expect tab.value("Board name") == "Test board"
}

test "a new name is kept, and a blank one is turned down" {
  tab = open_board(500)
  tab.type("Board name", " Rev B ")
  tab.press("enter")
  tab.type("Board name", "  ")
  tab.press("enter")
  tab.reload()
  expect tab.value("Board name") == "Rev B"
}

test "a reload asks first while a new name is being typed" {
  tab = open_board(500)
  tab.type("Board name", "Rev B")
  tab.reload()
  expect tab.browser_messages() == ["Leave site?"]
}

test "a finished name is one step of Undo, and leaves nothing to ask about" {
  tab = open_board(500)
  tab.type("Board name", "Rev B")
  tab.press(each("enter", "tab"))
  tab.click("Undo")
  expect tab.value("Board name") == "Test board" and tab.is_disabled("Undo")
  tab.click("Redo")
  tab.reload()
  expect tab.value("Board name") == "Rev B" and tab.browser_messages().is_empty()
}

test "nor does a name that's typed back as it was, which then follows another tab's" {
  tab = open_board(500)
  tab.type("Board name", "Test board")
  tab.press("tab")
  other = open_tab("/")
  other.type("Board name", "Rev C")
  other.press("enter")
  expect tab.value("Board name") == "Rev C"
  tab.reload()
  expect tab.browser_messages().is_empty()
}

test "two tabs share the board, and one's Undo can't erase the other's work" {
  first = open_board(500)
  second = open_tab("/")
  first.click("Approve ALT for R1")
  second.click("Remove U1")
  expect totals(first)[0] == "$20.20" and totals(second)[0] == "$20.20"
  expect first.is_disabled("Undo")
}

test "a saved board that can't be read is reported" {
  tab = open_blank_tab()
  tab.store(:local, "board", "not a board")
  tab.visit("/")
  expect tab.is_visible(
    "The board that this browser saved couldn't be read, so this is the sample."
  )
}

// The proofs take these for granted, so they have to be checked on the way in.
test "so is one that lists a part twice on a line, or whose terms make no sense" {
  (good, bad) = each(
    (`"ALT"`, `"OWN"`),
    (`"ALT"`, `"own"`),
    (`"from":500,`, `"from":100,`),
    (`"multiple":5,`, `"multiple":0,`),
    (`"stock":3000,`, `"stock":-1,`),
  )
  tab = open_blank_tab()
  tab.store(:local, "board", json.encode(test_board()).replace(good, bad))
  tab.visit("/")
  expect tab.is_visible(
    "The board that this browser saved couldn't be read, so this is the sample."
  )
}
