import test_tabs { BrowserTab, css }
import ./page_fixtures { open_board, totals }

with test_tabs

fn choose(tab: BrowserTab, item: Str) {
  tab.click("Board")
  tab.click(item)
}

fn drop_file(tab: BrowserTab, name: Str, contents: [u8]) {
  tab.add_file(name, "text/csv", contents)
  tab.drop_files(css(".drop-zone"), [name])
}

test "a saved parts list opens again as the same quote" {
  tab = open_board(500)
  choose(tab, "Save the parts list")
  saved = tab.downloads()[0]
  choose(tab, "Start a blank board")
  choose(tab, "Open a parts list…")
  drop_file(tab, saved.name, saved.body)
  expect totals(tab)[0] == "$448.00" and tab.value("Board name") == "Test board"
  expect tab.count(css(".drop-zone")) == 0
}

test "a file that can't be read changes nothing, and the dialog says why" {
  tab = open_board(500)
  choose(tab, "Open a parts list…")
  drop_file(tab, "other.csv", "Part,Qty\nA,1")
  expect tab.is_visible("other.csv wasn't opened. It has no column called “Reference”.")
  drop_file(tab, "book.xlsx", [0xff, 0xc0])
  expect tab.has_text(css("dialog [role=alert]"), "book.xlsx isn't UTF-8 text.")
  tab.click("Cancel")
  expect totals(tab)[0] == "$448.00" and tab.is_disabled("Undo")
}
