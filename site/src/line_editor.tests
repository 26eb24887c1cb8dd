import test_tabs { BrowserTab, css, open_tab, role }
import ./fixtures { board_of, parts_list }
import ./page_fixtures { choose, drop_file, open_board, order_rows, total }

with test_tabs

fn fill(tab: BrowserTab, entries: [(Text, Text)]) {
  for (target, text) in entries { tab.type(target, text) }
}

test "a new line is typed in, with a row appearing for each next price" {
  tab = open_board(100)
  tab.click("Add a line")
  tab.click("Full reel")
  fill(tab, [
    ("Reference", "C1-C3"), ("Pieces per board", "3"), ("Waste per loading", "10"),
    ("Part number", "cap-1"), (css("#stock-tape"), "5,000"),
    ("Cut tape quantity 1", "1"), ("Cut tape price 1", "$0.50"),
    ("Cut tape quantity 2", "100"), ("Cut tape price 2", ".2"),
    ("Pieces per reel", "250"), (css("#stock-reel"), "1000"),
    ("Full reel quantity 1", "250"), ("Full reel price 1", "0.1"),
  ])
  tab.click("Save line")
  tab.reload()
  expect order_rows(tab)[2..] == [
    "C1-C3 | CAP-1 | 1 reel of 250 | 240 | 10 | 0 | 250 | $0.10 | $25.00",
    "C1-C3 | CAP-1 | Cut tape | 60 | 10 | ($6.00) 30 | 100 | $0.20 | $20.00",
  ]
}

test "a part number that's pasted with an invisible character is still the same part" {
  tab = open_board(2000)
  tab.click("Add a line")
  fill(tab, [
    ("Reference", "U2"), ("Waste per loading", "2"), ("Part number", "CHIP\u{200b}"),
    ("Pieces in stock", "3000"), ("Cut tape quantity 1", "1"), ("Cut tape price 1", "1"),
  ])
  tab.click("Save line")
  expect tab.is_visible("This order is incomplete. There isn't enough stock for U2.")
}

test "a changed line keeps its place, and the change can be undone" {
  tab = open_board(500)
  tab.click("Edit R1")
  tab.type("Waste per loading", "0")
  tab.press("enter")
  expect tab.texts(css(".cost strong")) == ["$40.00", "$404.00"]
  tab.click("Undo")
  expect tab.texts(css(".cost strong")) == ["$44.00", "$404.00"]
}

test "a new substitute isn't bought until it's approved, nor after that's withdrawn" {
  tab = open_board(500)
  tab.click("Edit U1")
  tab.click("Add a substitute")
  fill(tab, [
    ("Part number", "CLONE"),
    ("Pieces in stock", "900"),
    ("Cut tape quantity 1", "1"),
    ("Cut tape price 1", "0.5"),
  ])
  tab.click("Save line")
  expect total(tab) == "$448.00"
  for expected in ["$295.00", "$448.00"] {
    tab.click("Edit U1")
    tab.click(role(:tab, "CLONE"))
    tab.click("Approved for this line")
    tab.click("Save line")
    expect total(tab) == expected
  }
}

test "a substitute keeps its approval when its number is retyped" {
  tab = open_board(60, board_of([
    "U1,,1,0,X,main,1,100000,1=1,,,",
    "U1,,,,Y,approved,1,100000,1=0.50,,,",
  ]))

  tab.click("Edit U1")
  tab.click(role(:tab, "Y"))
  tab.type("Part number", "Z")
  tab.click("Save line")
  expect order_rows(tab) == ["U1 | Z substitute | Cut tape | 60 | 0 | 0 | 60 | $0.50 | $30.00"]
}

test "a half-filled substitute stops the save, and the focus goes to what's missing" {
  tab = open_board(500)
  tab.click("Edit U1")
  tab.click("Add a substitute")
  tab.type("Part number", "CLONE")
  tab.click(role(:tab, "CHIP"))
  tab.click("Save line")
  expect tab.texts(css("form [role=alert]"))
    == ["Stock has to be a whole number from 0 to 100,000,000."]
  expect tab.value("Part number") == "CLONE" and tab.is_focused("Pieces in stock")

  tab.click("Remove substitute")
  expect tab.count(css("form [role=alert]")) == 0
  tab.click("Save line")
  expect tab.count(css("form")) == 0 and tab.is_disabled("Undo")
}

test "Escape asks before it throws away a form's changes" {
  tab = open_board(500)
  tab.click("Edit R1")
  tab.type("Pieces per board", "9")
  tab.press("escape")
  tab.click("Keep editing")
  expect tab.value("Pieces per board") == "9"
  tab.press("escape")
  tab.click("Discard")
  tab.click("Edit R1")
  expect tab.value("Pieces per board") == "4"
  tab.press("escape")
  expect tab.count(css("form")) == 0
}

test "a reload asks first while a line's form has changes to lose, and only then" {
  tab = open_board(500)
  tab.click("Edit R1")
  tab.reload()
  tab.click("Edit R1")
  tab.type("Pieces per board", "9")
  tab.click("Save line")
  tab.reload()
  expect tab.browser_messages().is_empty()
  tab.click(each("Edit R1", "Add a line"))
  tab.type("Cut tape price 1", "0.07")
  tab.reload()
  expect tab.browser_messages() == ["Leave site?"]
}

test "a form that was opened earlier doesn't bring back an approval that another tab withdrew" {
  tab = open_board(500)
  tab.click("Approve ALT for R1")
  tab.click("Edit R1")
  tab.type("Description", "Pull-ups")
  other = open_tab("/")
  other.click("Edit R1")
  other.click(role(:tab, "ALT"))
  other.click("Approved for this line")
  other.click("Save line")
  tab.press_in("Description", "enter")
  expect other.texts(css("#order .part-number")) == ["OWN", "OWN", "CHIP"]
  expect tab.value("Description") == "Pull-ups"
}

test "an open form doesn't order a line twice once another tab has changed its reference" {
  tab = open_board(500)
  tab.click("Edit R1")
  other = open_tab("/")
  other.click("Edit R1")
  other.type("Reference", "R1-R4")
  other.click("Save line")
  tab.press_in("Description", "enter")
  expect other.texts(css(".reference")) == ["R1-R4", "U1"]
}

test "a form says that its line has changed, and can replace that or be added beside it" {
  (choice, references) = each(("Replace R1-R4", "R9 U1"), ("Add as a new line", "R1-R4 U1 R9"))
  tab = open_board(500)
  tab.click("Edit R1")
  tab.type("Reference", "R9")
  other = open_tab("/")
  other.click("Edit R1")
  other.type("Reference", "R1-R4")
  other.click("Save line")
  expect tab.texts(css("form [role=alert]"))
    == ["Another tab has changed this line since you opened it."]
  tab.click(choice)
  expect other.texts(css(".reference")).join(" ") == references and tab.count(css("form")) == 0
}

const gone = "This line is no longer on the board."

fn capacitor(reference: Str, per_board: Int) -> Text {
  "{reference},,{per_board},50,CAP,main,,,,10000,100000,10000=0.0021"
}

// The second tab has one line's form open, with a waste of 60 typed in it.
fn edit_capacitor(reference: Str) -> (BrowserTab, BrowserTab) {
  first = open_board(400, board_of([capacitor("C1", 2), capacitor("C2", 3)]))
  second = open_tab("/")
  second.click("Edit {reference}")
  second.type("Waste per loading", "60")
  (first, second)
}

test "a line that another tab has combined comes back only if that's chosen" {
  (first, second) = edit_capacitor("C2")
  first.click("Combine these lines")
  second.press_in("Waste per loading", "enter")
  expect first.texts(css(".reference")) == ["C1, C2"]
  expect second.texts(css("form [role=alert]")) == [gone]
  expect second.value("Waste per loading") == "60"
  if each(true, false) {
    second.click("Cancel")
    expect first.texts(css(".reference")) == ["C1, C2"] and total(first) == "$21.00"
  } else {
    second.click("Add as a new line")
    expect first.texts(css(".reference")) == ["C1, C2", "C2"] and total(first) == "$42.00"
    expect first.texts(css("[aria-label=C2] hgroup p"))
      == ["3 a board, 1,200 in all · 60 lost per loading"]
  }

  expect second.count(css("form")) == 0
}

fn replace_board(tab: BrowserTab, item: Str, rows: [Text] = []) {
  choose(tab, item)
  if not rows.is_empty() { drop_file(tab, "Other.csv", parts_list(rows)) }
  tab.click("Replace")
}

// Several of these leave some other line where the one at `reference` was.
fn take_away(tab: BrowserTab, reference: Str, way: Int) {
  match way {
    0 => tab.click("Combine these lines")
    1 => tab.click("Remove {reference}")
    2 => replace_board(tab, "Start a blank board")
    3 => replace_board(tab, "Open the sample board")
    4 => replace_board(tab, "Open a parts list…", [capacitor("J1", 1)])
    5 => replace_board(tab, "Open a parts list…", [capacitor("J1", 1), capacitor("J2", 1)])
    else => {
      tab.click("Remove C2")
      tab.click("Remove C1")
      for added in ["J1", "J2"] {
        tab.click("Add a line")
        fill(tab, [
          ("Reference", added), ("Waste per loading", "0"), ("Part number", added),
          ("Pieces in stock", "1000"), ("Cut tape quantity 1", "1"), ("Cut tape price 1", "1"),
        ])
        tab.click("Save line")
      }
    }
  }
}

test "however a line goes, its form says so, and saves nothing until it's added as a new line" {
  set_time_limit(120s)
  reference = each("C2", "C1")
  (first, second) = edit_capacitor(reference)
  take_away(first, reference, each(0..7))
  (saved, left) = (first.stored(:local, "board"), first.texts(css(".reference")))
  expect second.texts(css("form [role=alert]")) == [gone]
  expect second.texts(css("form footer button")) == ["Cancel", "Add as a new line"]
  second.press_in("Waste per loading", "enter")
  expect first.stored(:local, "board") == saved and second.value("Waste per loading") == "60"
  second.click("Add as a new line")
  expect first.texts(css(".reference")) == left + ["{reference}"]
}

test "a form saves nothing for a line that has gone, even if it hasn't yet heard of that" {
  tab = open_board(500)
  tab.click("Edit R1")
  emptied = `{"name":"Emptied","lines":[]}`
  tab.store(:local, "board", emptied, is_heard: false)
  if each(true, false) { tab.press_in("Save line", "enter") } else { tab.press("enter") }
  tab.press("enter")
  expect tab.stored(:local, "board") == emptied and tab.texts(css("form [role=alert]")) == [gone]
}

test "once Undo has brought the line back, its form saves in its place" {
  (first, second) = edit_capacitor("C2")
  take_away(first, "C2", each(0..3))
  first.click("Undo")
  expect second.count(css("form [role=alert]")) == 0
  second.click("Save line")
  expect first.texts(css(".reference")) == ["C1", "C2"]
  expect first.has_text(css("[aria-label=C2]"), "60 lost per loading")
}
