# Reels and Cut Tape

This web page works out what to order for a run of circuit boards. You give it a board's parts and
their prices, and say how many boards you'll build. It buys each part as a mix of full reels and cut
tape, notices when ordering more costs less, and shows the money that's left sitting in surplus.

It helps to know these words first:

- A **line** is one entry on the board, such as "R1-R4, four of this resistor". It has its own part,
  and may list **substitutes**, which are other parts that it can use once you approve them.
- A **loading** is putting one reel, or one strip of cut tape, into the assembly machine. Each loading
  wastes some pieces. What's bought but neither placed on a board nor wasted is **surplus**.
- The **stock** is what the supplier has for sale. A **lot** is one reel or strip that you already
  have, and the **shelf** is your list of lots. The page uses the shelf before it buys.
- The lines take **turns** at the shelf and the stock, in the order that they're listed. A line that
  gets enough is **covered**, and one that can't is **short**.
- **Giving way** is when a line passes up what would be best for itself, so that another line isn't
  left short.

## Quoting your first board

The page has no server, and is written in Stet. Stet's pages are experimental, and this one has been
tried only in Chromium. To start it, run this with Node 22.15 or later, and open
http://127.0.0.1:8080:

    stet run --watch

It opens on a sample board, whose prices are made up. To quote another, save this **parts list** as
Timer.csv:

    Reference,Description,Per board,Waste per loading,Part number,Role,Tape multiple,Tape stock,Tape prices,Reel size,Reel stock,Reel prices
    R1-R4,Resistor,4,20,RES-A,main,1,100000,1=0.10; 100=0.04,1000,100000,1000=0.02
    R1-R4,,,,RES-B,not approved,1,100000,1=0.01,,,
    U1,Timer,1,2,NE555,main,5,3000,5=1.00; 100=0.80,,,

Each row is one part. The role `main` begins a line. A substitute's row has the role `approved` or
`not approved`, and the reference of a line above it. Tape is cut in steps of its multiple, and a
packaging that isn't sold is left blank. The prices `1=0.10; 100=0.04` are two **price breaks**: a
piece costs 10¢, or 4¢ if you order at least 100.

Choose "Open a parts list…" from the Board menu, pick the file, and type **500** under "Boards to
build". With an empty shelf, this is the order, and its total is **$448.00**:

| Line | Part | Packaging | Placed | Waste | Surplus | Order | Each | Amount |
|-|-|-|-|-|-|-|-|-|
| R1-R4 | RES-A | 2 reels of 1,000 | 1,960 | 40 | 0 | 2,000 | $0.02 | $40.00 |
| R1-R4 | RES-A | Cut tape | 40 | 20 | ($1.60) 40 | 100 | $0.04 | $4.00 |
| U1 | NE555 | Cut tape | 500 | 2 | ($2.40) 3 | 505 | $0.80 | $404.00 |

The boards take 2,000 resistors. Two reels place 1,960, since each loading wastes 20. The last 40
need a strip of 60, which would cost $6.00, so the page orders 100 for $4.00. It buys no RES-B, but
the card for R1-R4 says that approving it would save $23.80.

From there, you can do these things:

- **Change the build size** by typing, dragging the slider or clicking the chart. Each reel and strip
  is colored by what's placed, what's lost in loading and what's left over.
- **Add or edit a line** in a form, which has the same things as a parts list.
- **Press a line's chart button** to compare its mix with tape alone and reels alone.
- **Press "Combine these lines"** where several lines take one part, to buy for them together.
- **Print** the chart, the order and the pick list, which says what to fetch from the shelf. You can
  also download the order as CSV, for a spreadsheet or for a supplier's upload.
- **Keep a shelf** at the foot of the page, where you add, recount and remove lots, or save and open
  them as CSV. "Use the shelf" is above the totals, and "Record this build" is above the order.
- **Use the Board menu** to start a blank board, open the sample or save the parts list.

## The rules

### Buying for a line

- **A line buys enough for the build, and for the waste of each loading.** Each reel is one loading,
  and so is each strip, however long. Splicing isn't assumed. A spare reel stays sealed, and is all
  surplus.
- **A break's price applies to the whole row,** and the first break is the minimum order. Reels and
  tape don't count toward each other's breaks. A larger quantity is ordered whenever it costs less.
- **Prices are in dollars,** with no shipping or tax. Mixes are compared exactly, and each row is then
  rounded to the cent. Surplus is valued at the price paid.
- **A line may mix its own part with approved substitutes.** On a tie, it keeps to its own part.
- **A substitute uses its line's waste and pieces per board.** A new one starts out unapproved, and
  an approved one keeps its approval when its number is retyped.
- **Part numbers are read in capitals,** with plain dashes and spaces and no invisible characters.
  Letters of different alphabets that look alike are still different.

### Sharing the stock

- **Lines that name the same part aren't pooled.** They take turns at its stock. Each buys what's
  cheapest for itself, and its surplus serves no other line of the build. To pool a part, put it on
  one line, as "Combine these lines" does.
- **Where lines state different stock for a part, the lowest figure holds** for all of them, even
  if it's on a substitute that isn't approved. A line whose figure is overruled says so, and names
  the other line. The printout carries each of those warnings. Each line keeps its own prices and
  multiples.

### Using the shelf

- **The shelf starts empty, and stays when the board is replaced.** A lot has a part number and a
  count of pieces. Lots never merge, and new ones go at the end.
- **A quote uses the shelf first,** even where that saves nothing. On its turn, a line uses lots of its
  own part, and then of its approved substitutes as listed, and buys only what it still needs. Among
  one part's lots, it loads the smallest that would finish the line, or else the largest, and repeats.
  Of two equal lots, it loads the one that's first on the shelf.
- **Each lot that a line loads is one loading,** and loses that line's waste. A lot no larger than
  the waste is passed over. No lot gives more than it holds, and what remains is there for later lines.
- **Shelf pieces cost nothing,** and count in none of the money figures. They're on the cards and the
  pick list, and in neither order file. Whenever the shelf is used, the screen and the printout say
  so, and give the total without it or say that the order would then be incomplete.
- **With "Use the shelf" off, a quote is as it would be with an empty shelf.** The switch starts on,
  and is remembered.

### Giving way

- **Buying enough comes before paying less.** A line passes up a larger, cheaper quantity, a cheaper
  substitute, or all or part of a lot, if a line would otherwise be short. It never goes short itself
  to make room.
- **A line gives way only when it has to.** It keeps what it would take and buy on its turn, if the
  earlier lines can buy as they do and the same lines can still be covered. One that has to give way
  may give up more than the least that would do.
- **Giving way on the shelf is the last resort,** so lines first try to share out the stock alone. The
  exception is that an earlier line's turn comes first, even if it's only at the stock.
- **The search for a way to cover short lines can stop early.** It looks at about 20,000 offers and
  lots, divided equally among the short lines that would have enough on their own. If it stops without
  settling a line, it's run once more without the shelf, and the lines keep to that sharing of the
  stock if it covers more of them.
- **The search for a way to keep a line's turn can stop early too.** It looks at about 20,000 offers
  and lots. Once an order's searches have looked at 100,000 in all, the rest stop after 200. The order
  is gone over ten times at most. Where any of those limits is reached, a line may give way
  needlessly, and the page doesn't say so. No line goes short by it.

### Shortages

- **A short line orders nothing, and takes nothing from the shelf.** The order is marked incomplete,
  and has no cost per board.
- **A shortage is stated as fact only if no order could cover the line** together with the lines that
  are covered. Where the search stops without settling that, the page says that the stock might still
  cover it if shared out another way. That's on the line's card and its comparison, under the chart, in
  the order's warning on screen and on paper, and in the line's row in both order files. The line is
  short all the same, and the chart marks both kinds of shortage alike.

### Advice

- **A card advises approving a substitute only if that helps the whole order.** Pressing Approve would
  end a shortage or lower the order's total, and would leave no other line newly short. An approval
  that would help only another line may get no tip.
- **The saving shown is the whole order's,** for stock and shelf alike, and Approve lowers the total by
  exactly that. While the same lines would stay short, it's a saving in the total so far. Advice that
  would end a shortage gives no figure, and names the lines if they're not its own.
- **A line's comparison, and its "more costs less", use only the stock and the lots that the other
  lines leave it.** A lot has no packaging, so all three ways in the comparison use the shelf first.
- **No tip offers a larger build whose cost per board reads the same** as the one that's shown.
- **On a large board, the advice and the totals for combining take a moment,** and an earlier figure
  is never shown meanwhile. A card says when its total isn't ready, and its button still works.

### Combining lines

- **Where lines have the same own part, the first one's card offers to combine them.** It names the
  others, and gives the total that pressing the button would give at this build size, or says that the
  order would be incomplete. It's there even if nothing would be saved, and isn't printed. A part
  that's merely another line's substitute doesn't count.
- **One line takes their place, where the first one was.** Its reference is theirs, joined by ", ",
  and its description is the first that isn't blank. Its pieces per board are their sum, and its waste
  is the largest of theirs. It lists each of their substitutes once, in the order that they first
  appear. For each part and packaging, it has the prices and multiple of the first of them that offers
  it, and the lowest stock that any of them states. No other line changes, and nor does the shelf.
- **A combined line approves a substitute only if every one of its lines did.** The card says
  beforehand which would lose their approval, and its total allows for that.
- **Lines are combined only by that button.** Nothing is asked, and the result is an ordinary line. If
  it would pass the limit on pieces per board or on substitutes, the card says which, in place of the
  button and the total.

### Recording a build

- **"Record this build" asks first,** naming the board and the build size, and one yes records one
  build. Quoting, printing and downloading never change the shelf.
- **No piece appears or vanishes.** A yes takes the pick list's placed and wasted pieces out of their
  lots, drops empty lots, and shelves the order's surplus. That makes a lot for each sealed reel, and
  one for what's left of each opened reel and each strip. The suppliers' stock stays as typed.
- **A build can be recorded with "Use the shelf" off.** Its surplus is shelved, and no lot is touched.
- **Recording is refused, saying why,** while a line is short or if the shelf would have too many lots.

### The charts

- **The charts join a few hundred quoted sizes,** so they can miss a step in the cost, or a high peak
  in the surplus, between two of them. Sizes that cost nothing run along a line for $0.00, under the
  logarithmic axis.
- **A printout has the chart for the board and shelf that it quotes,** or says in its place that the
  chart isn't ready. The screen keeps a paler, earlier chart meanwhile.

### Files

- **A parts list is refused if a substitute's row has its own waste or pieces per board.** The message
  names the row and the line's figure. A blank cell, or the line's number, is fine.
- **A shelf's file has the columns `Part number,Pieces`,** and any others are ignored. Opening one
  replaces the shelf, and asks first unless that's empty. A file with no lots empties the shelf. A bad
  file is refused whole, naming the row.
- **Both order files have the page's rows, quantities and amounts,** and a row for each short line.
- **The supplier's file has each part number and reference exactly as the page shows it,** except that
  one beginning with `=`, `+`, `-` or `@` has a `'` before it, so that a spreadsheet can't run it. It's
  plain UTF-8, with no byte order mark.
- **The other three files mark text as text.** A part number or reference that a spreadsheet would
  take for a number, such as 0022232021, has a `'` before it. One that looks like a date, such as
  MAR-6, hasn't.

### Saving and Undo

- **Your changes are saved in the browser.** The page asks before you leave with a line, a lot or the
  board's name half typed.
- **Undo covers changes to the board and the shelf, in one sequence,** until the page is reloaded or
  another tab changes either. Combining lines is one step. So is recording a build, even if that leaves
  the shelf as it was. Switching "Use the shelf" isn't a step.
- **Replacing the board asks first,** and names the board that would go. That's so for a blank board,
  the sample and an opened parts list. Cancel changes nothing, and Undo still works after a yes.
  Nothing is asked if the present board has no lines or is the untouched sample, if nothing would
  change, or if the file is refused.

### Other tabs

- **A yes covers only what was asked about.** If another tab first changes the board or the shelf that
  would be replaced, or the quote or the shelf of a build that would be recorded, the page asks again.
- **If another tab has changed the quote just before Approve or "Combine these lines" is pressed,**
  nothing is approved or combined. The page says so, and shows the new figures.
- **If another tab changes a line while its form is open,** you choose whether to replace that.
- **A line that has left the board never comes back from an open form unless you choose that.**
  However it went, the form says that it's no longer on the board, keeps what you typed, and offers
  "Add as a new line" and "Cancel". Nothing is saved until you choose, even by Enter. If Undo brings
  the line back, its form saves as usual.
- **Every line that's combined counts as gone,** even the first. So does every line of a board that's
  replaced, even if the new one has a line just like it.

### Limits

| What | Limit |
|-|-|
| Boards in a build | 1,000,000 |
| Pieces of a line's part on one board | 10,000 |
| Substitutes on a line | 20 |
| Pieces in stock | 100,000,000 |
| Price of a piece | $10,000, to five decimal places |
| Lots on the shelf | 1,000 |
| Pieces in a lot | 1 to 100,000,000 |
| Steps of Undo | 100 |

## What's proved, and what's tested

Stet's compiler proves the claims that are written in the code, so those hold for every input. A test
covers only the cases that it tries.

### Proved

These hold for every board and build size that gets a quote:

- **A line that isn't marked short has enough** for the whole build, from the shelf and the order
  together, plus the waste of each loading. A strip or a lot is loaded once, and reels as few times as
  will supply the row's pieces.
- **A line is marked short only if it couldn't be covered on its turn,** from the stock and the lots
  that earlier lines left when each took its turn for itself. That counts its own part and its
  approved substitutes, in either packaging.
- **A short line is left out, and named.** It buys nothing and takes nothing from the shelf, and the
  order counts as incomplete.
- **The shelf comes first.** On its turn, a line buys only what its approved lots can't place.
- **No lot gives more than it holds.** The pick list has a row for each loading, with just the pieces
  that earlier lines left in that lot, and its placed, wasted and left add up to those.
- **No piece appears or vanishes.** The shelf that's worked out for a recorded build has, of each
  part, what it had, plus what was bought, less what was placed and wasted. None is worked out while
  a line is short.
- **The order never has more of a part and packaging than any line states is in stock.** The stock
  that the lines share is exactly the lowest of those figures.
- **Each row meets its minimum and its order multiple,** and a line has one row at most for each part
  and packaging.
- **A row pays the price of the last break that it reaches.** Its amount is that price times its
  quantity, to the nearest cent, and half a cent rounds up.
- **A row orders the cheapest quantity** of its part and packaging that supplies its pieces, within
  the stock that's left for its line. On a tie, it orders the smaller.
- **A line uses only its own part or a substitute that's approved on that line,** whether it buys that
  or takes it from the shelf. Approving one of a line's substitutes changes nothing else on it.
- **The money adds up.** A row's money in placed parts, waste and surplus adds up to its amount, none
  of it is negative, and its surplus is valued at the price paid. The order has a row for each
  purchase, and its total and its money in surplus are the sums of theirs.
- **The advice to approve is true.** With that substitute approved, no line would be newly short, and
  either the shortage that it names would end or the total would fall by exactly its saving. Each
  substitute that's tried gets advice if that's so. Choosing which to try, and that the card and its
  button go by the build on the screen, are only tested.

These are proved of changes to the board and the shelf:

- **Saving an edit replaces only the line that you saw, and never adds one.** If another tab has
  changed or removed that line meanwhile, nothing is saved. What the form then says and offers is
  only tested.
- **Adding, recounting or removing a lot changes no other lot.**
- **It asks first.** Replacing the board, replacing the shelf and recording a build each need a yes to
  a question about that board, shelf or build. An empty board, the untouched sample and an empty shelf
  need none. This proof rests on Stet's experimental model of a page.
- **Combining leaves one line for the part,** where the first one was. The other lines are unchanged
  and in order, the board takes as many pieces as before, and the shelf is the same.
- **The combined line is safe for each line that it replaces.** It may use no part that any of them
  couldn't, and allows for no less waste. That it keeps their substitutes, and the approvals that they
  share, is proved of steps along the way, and only tested of the finished board.
- **Lines are too large to combine** exactly when they'd pass 10,000 pieces a board or 20 substitutes.
- **The total for combining is the combined board's,** and there's none if a line would be short.

The proofs stop in these places:

- **They don't say that the order is the cheapest.** The board might cost much less, or a shortage be
  avoided, if an earlier line bought differently.
- **They don't say which lines give way to a short one, or how much.** That's only tested. Where lines
  give way, a row's quantity is the cheapest only within the stock that isn't kept for later lines,
  and it's only tested that the shelf comes first. The other rules hold in full.
- **They cover the working out, and not the page around it.** It's only tested that the page quotes
  the board, size and shelf that you chose, obeys "Use the shelf", and shows the figures that were
  worked out. So is that each button does what it says, what each question says, and that one yes
  records one build.
- **They don't say that every board gets a quote.** One whose total passed $92 quadrillion wouldn't.

### Only tested

Here a model is a slow, plain way to get the same answer, and a drawn board is a random one.

- The mix of reels, tape and substitutes is the cheapest for its line. Single lines and whole boards
  are compared with a model that tries every order. Many substitutes or equal prices can make the
  search stop early, after 2,000 branches. The line then says so, and the proved rules still hold. Its
  mix may not be the cheapest, but costs no more than any one offer alone.
- Lines give way to a short line whenever that would cover it, and give up no more than the others
  buy. Small boards are compared with a model that tries every order of the whole board. This search
  can stop early too, where several lines compete for several parts.
- A line gives up its turn only if a later line would otherwise be short. That's compared with the
  same model, for the stock and the shelf, and tried on a board of 1,000 lines.
- A shortage that's stated as fact is certain. That's compared with the same model, wherever the
  search stops, and tried on boards of up to ten lines whose whole order takes every piece.
- A line picks its lots by the rule, and in the rule's order. That's compared with a model of the
  rule's wording.
- Lines give way on the shelf whenever that would cover a short line, and keep their turns at it if
  sharing out the stock would do, beside the earlier lines' turns. Both are compared with a model that
  tries every use of every lot, and both can be missed where the search stops early. A board that can
  be bought whole without the shelf is whole with it.
- A build's surplus is divided into lots as the rule says, and a whole build is refused only if the
  shelf would pass 1,000 of them.
- A combined line has the right reference, description, prices and stock, its substitutes are in
  order, and its waste is no more than the largest. Those are compared with a model that retypes the
  lines.
- The right cards offer to combine, and a press saves the very board whose total was beside the
  button. That's tried on drawn boards and shelves, and with two tabs.
- Approve saves the very board that its advice was worked out for, and every substitute that would
  help its own line is tried. Both are tried on drawn boards and shelves.
- A printout never has an earlier chart, nor a card earlier advice. Both are checked at each pause in
  the work on a large board.
- Boards with numbers up to the limits get a quote.
- What's typed or imported is read correctly, saving and Undo work, and an Approve button reaches only
  its line.
- All else that the page shows is only tested too. That includes the cost per board, the charts, the
  drawings, the tips, the comparison, the warnings about stock, a row's words for its packaging, the
  CSV files and the example above.

### Checked as the page runs

Whenever a line is entered, imported or loaded, it's checked that its numbers are within the limits,
that its breaks ascend, and that it names no part twice. A lot's pieces and the number of lots are
checked in the same way. The proofs rely on that. When lines give way, it's checked that the order as
a whole has fewer short lines, and no new one, and then that giving lines back their turns leaves none
newly short.

## The code

    stet test       # runs the tests
    stet prove      # proves the claims
    stet release    # writes the site to site/dist

It's all in site/src, and x.tests has the tests for x.stet. The rules have no vars or views, and are
best read in this order:

| Files | What they do |
|-|-|
| `money`, `offer`, `board`, `shelf`, `build` | They define what you enter. A `Build` is all that a quote depends on. |
| `source`, `purchase`, `stock`, `supply`, `search`, `plan`, `picking` | They work out what one line may buy, its cheapest mix, and the lots that it loads. |
| `leftovers`, `reserving` | They hold what earlier lines have left to a line, and what it must leave for later ones. |
| `quoting/line_quote`, `quoting/quote`, `quoting/in_turn` | They quote one line, and then each line in turn. |
| `quoting/stages` | Its `quote_build` makes the page's quote, and goes through the stages of giving way. `quoting/soundness` has the rules that each stage is proved to keep, and `quoting/doubts` marks the shortages that are unsettled. |
| `demand`, `sharing`, `outline`, `branching` | They share out the stock and the shelf to cover a short line, or show that there's no way. |
| `turns` | It finds the lines that needn't give way after all. |
| `room`, `advice`, `comparison`, `approving`, `combining`, `curve` | They quote what else you might do. A `Room` is what the other lines leave to one line. |
| `order`, `recording`, `replacing` | They give the order's rows and files, the shelf after a build, and when a board may be replaced. |
| `entry`, `parts_file`, `shelf_file`, `csv_file` | They read what's typed or imported. |

`search`, `sharing` and `turns` aren't proved, and only make suggestions. `plan` and `quoting` turn any
suggestion into an order that keeps the rules. They do take `sharing`'s word that a shortage is
certain, and the comments at the top of `sharing` and `branching` say why it is.

`desk` holds the board, the shelf and Undo. `tracer` keeps the chart up to date, and `previews` the
advice and the totals for combining. Those two do their work in `slices`. The views start at `app`.

The tests share their boards in `fixtures` and `random_boards`, and their ways to drive the page in
`page_fixtures`. `slow_model` and the spec functions may look like copies of the code that they check.
Keep them separate from it, or one slip would change both.

The page uses Stet's look, data table, undo, uploads, icons, dialogs, tabs, menus, toasts, tooltips
and shortcuts. It leaves the data table's editable grid, which might have held the price breaks. That
refuses a cell as soon as it's wrong, where this form keeps half-typed rows until Save. It
leaves the grid for the shelf too, since adding a lot needs a form anyway, and a recount shares that.
The charts are drawn by hand, since Stet has no part for them here.
