# Reviews

Bugs 1 to 5 below have since been fixed, and the owner has left the other points as they are.
README.md says what holds today.

## 2027-01-08, of 82e7713

I read the code and drove the built page in Chromium. I found four bugs, and changed no code.

**Tried, and found right:**

- 370 drawn boards of 2 to 7 lines, about half with a shelf. A separate checker read the page's order
  and pick list for enough pieces, stock, multiples, prices, approvals, cheaper quantities and totals.
  It pressed each "Combine these lines" and undid it (392), and recorded each whole build (317).
- Odd text through saving and opening a parts list, and in the supplier's file. Ragged, unclosed and
  empty CSV files, and mistyped prices and build sizes.
- Recording twice and undoing, storage that's full or cut short, and the print layout of 300 lines.
- 20 substitutes on a line, whose comparison takes 7 s to open. And 1,000 lines with 1,000 lots, which
  take 9 s to open and 7 s to resize.

The rows below go under a parts list's headings, and the shelf is empty.

    Reference,Description,Per board,Waste per loading,Part number,Role,Tape multiple,Tape stock,Tape prices,Reel size,Reel stock,Reel prices

### Bugs, worst first

**1. A line loses its turn at the stock, though that helps no short line.** Build 100 of:

    U1,,1,0,A,main,1,100000,1=10,,,
    U1,,,,S,approved,1,100,1=1,,,
    U2,,1,0,S,main,1,100,1=1,,,
    U2,,,,T,approved,1,100000,1=1.10,,,
    U2,,,,R,approved,1,250,1=5,,,
    R1,,1,0,R,main,1,250,1=0.10; 250=0.02,,,
    R2,,1,0,R,main,1,250,1=0.10,,,

- Right: **$230.00**, with S for U1 ($100), T for U2 ($110), and 100 of R each for R1 and R2. README.md
  has lines share stock in the order listed, and pass up a cheaper substitute if a line would otherwise
  be short. R2 is covered once R1 passes up its price break, and nothing that U1 buys affects R2.
- Seen: **$1,120.00**, with no warning. U1 buys A for $1,000, and U2 gets the S. Mark U2's R as
  `not approved`, and the page gives $230.00, though U2 buys no R either way.

**2. "It would save $4.00 here", and pressing Approve costs $176.00 more.** Build 60 of:

    U1,,1,0,X,main,1,100000,1=1,,,
    U1,,,,Y,not approved,1,100,1=0.90,,,
    U2,,1,0,Y,main,1,100,1=0.90,,,
    U2,,,,Z,approved,1,100000,1=10,,,

- Right: no advice to approve Y, or a warning that the order would cost more. README.md says that the
  page "says when approving it would help", and it already holds back such advice for the shelf's lots.
- Seen: the total is **$114.00**, and U1's card offers the saving. After Approve it's **$290.00**, as
  U1 takes 60 of Y and U2 has to buy 20 of Z. The $4.00 isn't U1's own saving either, which is $6.00.
  Of 324 such tips on the drawn boards, 3 raised the total.

**3. Saving a form brings back a line that another tab has combined, and its pieces are bought twice.**
Build 400 of the list below. In a second tab, open "Edit C2" and change its waste to 60. In the first,
press "Combine these lines". In the second, press "Save line".

    C1,,2,50,CAP,main,,,,10000,100000,10000=0.0021
    C2,,3,50,CAP,main,,,,10000,100000,10000=0.0021

- Right: the form says that the line has changed, and offers a choice. README.md says "If another tab
  changes a line while its form is open, you choose whether to replace that."
- Seen: the form says nothing. The board has "C1, C2" and "C2", so it takes 8 a board in place of 5,
  and costs $42.00 in place of $21.00. The only sign is the card's new offer to combine them.
- Likewise, if the first tab opens another parts list, of one line, C2 is added to that board unasked.

**4. A large board's printout can have the previous board's chart.** On the sample, open a list of 200
lines, and show the print layout at once. Each of mine had 1 to 8 a board, an approved substitute that
other lines use too, and 20,000 in stock on tape and on reels.

- Right: this board's chart, as SPEC.md asks, or words saying that it isn't ready.
- Seen: the new board's title, totals and order, around the sample's curve and its "highest shown:
  $483.88" (this board's is $427.64). The chart is paler, but nothing says why. That lasted 11 s. Similar
  boards with 1,000 lots took 47 s to chart for 200 lines, and 92 s for 1,000.

### For the owner to decide

These look deliberate, but could hurt a user.

- **An earlier line's small saving can cost a later line far more.** That's what happens in bug 2 once
  Y is approved: the order is $290.00 where $114.00 would do, and the page doesn't say so. Should it?
- **Part numbers that differ only in case are one part.** RES-10m and RES-10M are both ordered as
  RES-10M, and the page offers to combine them. Should it warn when it changes a part number's case?
- **Undo keeps 100 steps,** though README.md gives no limit. After I removed 103 lines, three couldn't
  be brought back, and nor could the board before that one. Should it keep more, or say so?
- **The chart states an unsettled shortage as fact, on paper too.** It reads "100 boards: not enough
  stock" above a warning that the stock might still cover the line. The five lines that I tried, from
  the ticket in 1c43053, can be bought whole.
- **A search that stops early can miss the cheapest mix.** The card says so, but the cards aren't
  printed. With 6 to 20 substitutes at close prices, 8 of 12 lines stopped early, and the worst paid
  $104.72 where $102.80 would do.

## 2027-01-08, second review, of ddc4094

I drove the built page in Chromium, looking where the review above didn't. I found one more bug, and
changed no code. The four above are still open.

**Tried, and found right:**

- About 9,500 drawn boards of 1 to 5 lines, most with a shelf, against a separate checker. On 6,500, each
  line's mix was the cheapest from the stock that the others left it. On the other 3,000, each
  whole order's lines kept their turns at the shelf wherever the stock allowed (two boards were too hard
  to check), and adding two unrelated lines that compete for stock changed no row.
- Of about 2,700 shortages stated as fact, 2,300 were certain, and the checker gave up on the rest.
  Over 4,300 presses of a tip's "Build" button, and 590 of "It would end the shortage", did as they said.
- Real PDFs: in dark mode, from a phone's width, with long text and large amounts, and of 47 pages.
- Undo after another tab's change, in a tab that was frozen or brought back by Back. Ctrl+Z inside a
  form, a held Enter on Record and Remove, and recounting and removing on a sorted, searched shelf.
- A $38 trillion order. And 500 lines with 500 lots and 375 unapproved substitutes, which take 7 s to
  resize.

The rows below go under the same headings as above.

### Bug

**5. "It would save $60.00 here", and Approve takes a later line's lot and costs $540.00 more.** This
is like bug 2, but on the shelf, where README.md promises to catch it. With lots of 80, 30 and 30 of Y,
build 60 of:

    U1,,1,0,X,main,1,100000,1=1,,,
    U1,,,,Y,not approved,1,100000,1=10,,,
    U2,,1,20,Y,main,1,100000,1=10,,,

- Right: no advice to approve Y. README.md says "If approving a substitute would take the last of its
  lots from a later line, the saving shown is the whole order's, and there's no advice if that's
  nothing." The shelf's ticket, in 10ed15e, has the advice allow for the shelf.
- Seen: the total is **$60.00**, and U1's card offers the saving. After Approve it's **$600.00**, as U1
  loads the lot of 80, and U2 uses up the other two and buys 60. With lots of 80, 30 and 29, the page
  rightly gives no advice.
- It also happens when the later line has the only lot. Make Y $0.90 on both lines, and leave just the
  lot of 80. The card says "It would save $6.00 here", and Approve takes the total from **$60.00** to
  **$72.00**.

### For the owner to decide

These look deliberate, but could hurt a user.

- **No tip says that an approval would end another line's shortage.** U1 and U2 each take X at $1, with
  100 in stock, and U1 has an unapproved Y at $1.10. At 60 boards U2 is short and no card mentions Y,
  though approving it makes the order whole, for $122.00. With U2 listed first, the tip appears. Should
  it appear either way? README.md says that the page "says when approving it would help".
- **An approved substitute stays approved when its part number is retyped.** In the line's form, change
  an approved Y to Z and save, and the order buys Z. The switch is in sight, but nobody pressed it for Z.
  Should a new number start out unapproved, as a new substitute does?
- **The surplus chart can miss far more than "a narrow step".** With one piece a board and no waste, on
  reels of 1,000 at $15 a piece, it's flat at $0 from 21,000 boards to 100,000, on round sizes alone. Yet
  30,001 boards leave $14,985.00. Should it chart the peaks too, or say that it's a sample?
