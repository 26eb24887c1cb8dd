import test_tabs { css }
import ./board { Board }
import ./fixtures { parts_list }
import ./page_fixtures { choose, drop_file, open_board, order_rows, total }

with test_tabs

test "a saved parts list opens again as the same quote" {
  tab = open_board(500)
  choose(tab, "Save the parts list")
  saved = tab.downloads()[0]
  choose(tab, "Start a blank board")
  tab.click("Replace")
  choose(tab, "Open a parts list…")
  drop_file(tab, saved.name, saved.body)
  expect total(tab) == "$448.00" and tab.value("Board name") == "Test board"
  expect tab.count(css(".drop-zone")) == 0
}

test "a file that can't be read changes nothing, and the dialog says why" {
  tab = open_board(500)
  choose(tab, "Open a parts list…")
  drop_file(tab, "other.csv", "Part,Qty\nA,1")
  expect tab.is_visible("other.csv wasn't opened. It has no column called “Reference”.")
  drop_file(tab, "book.xlsx", [0xff, 0xc0])
  expect tab.has_text(css("dialog [role=alert]"), "book.xlsx isn't UTF-8 text.")
  tab.click("Cancel")
  expect total(tab) == "$448.00" and tab.is_disabled("Undo")
}

test "a parts list is refused for an unclosed quote or a missing heading" {
  tab = open_board(500)
  choose(tab, "Open a parts list…")
  drop_file(tab, "Mine.csv", parts_list(["U1,,1,0,X,main,1,10,1=1,,,", `U2,"open`]))
  expect tab.texts(css("dialog [role=alert]"))
    == ["Mine.csv wasn't opened. a quote isn't closed, on line 3"]
  drop_file(tab, "Mine.csv", parts_list([]).replace("Role", "Kind"))
  expect tab.texts(css("dialog [role=alert]"))
    == ["Mine.csv wasn't opened. It has no column called “Role”."]
}

test "a shelf's file is refused for an unclosed quote or a missing heading, naming the row" {
  tab = open_board(500)
  tab.click("Open a shelf…")
  drop_file(tab, "Mine.csv", "Part number,Pieces\nA,1\n\"B,5")
  expect tab.texts(css("dialog [role=alert]"))
    == ["Mine.csv wasn't opened. Row 3: It can't be read as CSV, since a quote isn't closed."]
  drop_file(tab, "Mine.csv", "Part number,Qty\nA,1")
  expect tab.texts(css("dialog [role=alert]"))
    == ["Mine.csv wasn't opened. Row 1: It has no column called “Pieces”."]
}

fn list_with_substitute(per_board: Str, waste: Str) -> Text {
  parts_list([
    "R1,,1,5,A,main,1,1000,1=0.10,,,",
    "R1,,{per_board},{waste},B,approved,1,1000,1=0.08,,,",
  ])
}

test "a list is refused if a substitute has its own waste or pieces per board" {
  (per_board, waste, figure) =
    each(("", "50", "waste per loading, which is 5"), ("2", "", "pieces per board, which is 1"))
  tab = open_board(500)
  choose(tab, "Open a parts list…")
  drop_file(tab, "Mine.csv", list_with_substitute(per_board, waste))
  expect tab.texts(css("dialog [role=alert]")) == [
    "Mine.csv wasn't opened. Row 3: A substitute uses its line's {figure}. Give the same number, or leave the cell blank.",
  ]

  tab.click("Cancel")
  expect total(tab) == "$448.00" and tab.is_disabled("Undo")
}

test "a substitute may repeat its line's figures" {
  tab = open_board(100, Board { name: "Blank" })
  choose(tab, "Open a parts list…")
  drop_file(tab, "Mine.csv", list_with_substitute("1", "5"))
  expect order_rows(tab) == ["R1 | B substitute | Cut tape | 100 | 5 | 0 | 105 | $0.08 | $8.40"]
}
