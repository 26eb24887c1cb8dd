import test_tabs { BrowserTab, css, open_tab }
import ./fixtures { parts_list }
import ./page_fixtures { choose, drop_file, open_board, questions, test_board }

with test_tabs

const ways: List<Text> = ["Start a blank board", "Open the sample board", "Open a parts list…"]

// The parts list is called Mine.
fn start_replacing(tab: BrowserTab, way: Str) {
  choose(tab, way)
  if way == "Open a parts list…" {
    drop_file(tab, "Mine.csv", parts_list(["J9,,1,0,A,main,1,1000,1=0.10,,,"]))
  }
}

test "an opened list takes the sample's place at once, and then isn't replaced without a yes" {
  tab = open_tab("/")
  start_replacing(tab, "Open a parts list…")
  expect questions(tab).is_empty() and tab.value("Board name") == "Mine"
  choose(tab, "Start a blank board")
  expect questions(tab) == ["Replace “Mine”?"]
  tab.click("Cancel")
  tab.reload()
  expect tab.value("Board name") == "Mine" and tab.texts(css(".reference")) == ["J9"]
  choose(tab, "Start a blank board")
  tab.click("Replace")
  expect tab.is_visible("No parts yet")
  tab.click("Undo")
  expect tab.value("Board name") == "Mine" and tab.texts(css(".reference")) == ["J9"]
}

test "every way of replacing the board asks, and only a yes changes anything" {
  set_time_limit(120s)
  (way, name) =
    each((ways[0], "Untitled board"), (ways[1], sample.firefly_badge().name), (ways[2], "Mine"))
  tab = open_board(500)
  saved = tab.stored(:local, "board")
  start_replacing(tab, way)
  expect questions(tab) == ["Replace “Test board”?"]
  if each(true, false) { tab.click("Cancel") } else { tab.press("escape") }
  expect questions(tab).is_empty()
  expect tab.stored(:local, "board") == saved and tab.is_disabled("Undo")

  start_replacing(tab, way)
  tab.click("Replace")
  expect tab.value("Board name") == name
  tab.click("Undo")
  expect tab.stored(:local, "board") == saved and tab.is_disabled("Undo")
}

test "a board with no lines is replaced without a question" {
  tab = open_board(500, Board { name: "Named, but empty" })
  start_replacing(tab, each(ways))
  expect questions(tab).is_empty() and tab.value("Board name") != "Named, but empty"
}

test "any change to the sample is work, even a name that's still being typed" {
  tab = open_tab("/")
  if each(true, false) { tab.type("Board name", "Rev B") } else { tab.click("Remove U2") }
  choose(tab, each(ways[..2]))
  expect questions(tab) == ["Replace “{tab.value("Board name")}”?"]
}

test "the board's own parts list changes nothing, though it numbers the lines afresh" {
  tab = open_board(500, Board { ..test_board(), lines: test_board().lines.reversed() })
  choose(tab, "Save the parts list")
  saved = tab.downloads()[0]
  choose(tab, "Open a parts list…")
  drop_file(tab, saved.name, saved.body)
  expect questions(tab).is_empty() and tab.is_disabled("Undo")
}

test "a yes to replacing the board doesn't cover what another tab did while the question was open" {
  tab = open_board(500)
  choose(tab, "Start a blank board")
  other = open_tab("/")
  other.type("Board name", "Rev B")
  other.press("enter")
  tab.click("Replace")
  expect questions(tab) == ["Replace “Rev B”?"] and other.count(css(".line")) == 2
  tab.click("Replace")
  expect other.is_visible("No parts yet")
  tab.click("Undo")
  expect other.value("Board name") == "Rev B"
}

test "one yes replaces the board when the browser has no room to save" {
  tab = open_board(500)
  tab.set_storage_full(true)
  tab.click("Remove U1")
  choose(tab, "Open the sample board")
  tab.click("Replace")
  expect questions(tab).is_empty() and tab.value("Board name") == sample.firefly_badge().name
}
