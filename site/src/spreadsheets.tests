import test_tabs { css }
import ./board { Board }
import ./page_fixtures { choose, drop_file, open_board, order_rows, parts_list, totals }

with test_tabs

test "a saved parts list opens again as the same quote" {
  tab = open_board(500)
  choose(tab, "Save the parts list")
  saved = tab.downloads()[0]
  choose(tab, "Start a blank board")
  tab.click("Replace")
  choose(tab, "Open a parts list…")
  drop_file(tab, saved.name, saved.body)
  expect totals(tab)[0] == "$448.00" and tab.value("Board name") == "Test board"
  expect tab.count(css(".drop-zone")) == 0
}

test "a file that can't be read changes nothing, and the dialog says why" {
  tab = open_board(500)
  choose(tab, "Open a parts list…")
  drop_file(tab, "other.csv", "Part,Qty\nA,1")
  expect tab.is_visible("other.csv wasn't opened. It has no column called “Reference”.")
  drop_file(tab, "book.xlsx", [0xff, 0xc0])
  expect tab.has_text(css("dialog [role=alert]"), "book.xlsx isn't UTF-8 text.")
  tab.click("Cancel")
  expect totals(tab)[0] == "$448.00" and tab.is_disabled("Undo")
}

fn list_with_substitute(per_board: Str, waste: Str) -> Text {
  parts_list([
    "R1,,1,5,A,main,1,1000,1=0.10,,,",
    "R1,,{per_board},{waste},B,approved,1,1000,1=0.08,,,",
  ])
}

test "a list is refused if a substitute has its own waste or pieces per board" {
  (per_board, waste, figure) =
    each(("", "50", "waste per loading, which is 5"), ("2", "", "pieces per board, which is 1"))
  tab = open_board(500)
  choose(tab, "Open a parts list…")
  drop_file(tab, "Mine.csv", list_with_substitute(per_board, waste))
  expect tab.texts(css("dialog [role=alert]")) == [
    "Mine.csv wasn't opened. Row 3: A substitute uses its line's {figure}. Give the same number, or leave the cell blank.",
  ]

  tab.click("Cancel")
  expect totals(tab)[0] == "$448.00" and tab.is_disabled("Undo")
}

test "a substitute may repeat its line's figures" {
  tab = open_board(100, Board { name: "Blank" })
  choose(tab, "Open a parts list…")
  drop_file(tab, "Mine.csv", list_with_substitute("1", "5"))
  expect order_rows(tab) == ["R1 | B substitute | Cut tape | 100 | 5 | 0 | 105 | $0.08 | $8.40"]
}
