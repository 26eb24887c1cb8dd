# Reels and Cut Tape

A parts quote for a circuit board. It buys each part as a mix of full reels and cut tape, notices
when ordering more costs less, and shows the money that's left sitting in surplus. It keeps a shelf
of the parts that you have, and uses those before it buys.

It's a web page with no server, written in Stet. Stet's pages are experimental, and this one has
been tried only in Chromium.

    stet run --watch    # serves the page, and needs Node 22.15 or later
    stet test           # runs the tests
    stet prove          # proves the claims
    stet release        # writes the site to site/dist

## Using it

It opens on a sample board, whose prices are made up. Your changes are saved in the browser,
and it asks before you leave with a line, a lot or the board's name half typed.

- **Choose a build size** by typing, dragging the slider or clicking the chart. Each reel and strip
  is colored by what's placed, what's lost in loading and what's left over.
- **Add a line** for each part, with its waste per loading, stock, order multiples, price breaks and
  substitutes. A substitute starts out unapproved, and its line's card may advise approving it.
  If another tab changes a line while its form is open, you choose whether to replace that.
  If the line has gone, you choose whether to add it again.
- **Press a line's chart button** to compare its mix with tape alone and reels alone.
- **Press "Combine these lines"** where several lines take one part, to buy for them together.
- **Print** the chart, the order and the pick list, or download the order as CSV, for a spreadsheet
  or for a supplier's upload.
- **The shelf** is at the foot of the page. Add, recount and remove its lots there, or save and open
  it as CSV. "Use the shelf" is above the totals, and "Record this build" is above the order.
- **The Board menu** starts a blank board, and saves or opens a parts list as CSV. Changes to the
  board and the shelf can be undone until the page is reloaded or another tab changes either. Undo
  keeps 100 steps.

## The rules

The owner has settled these:

- **Buying enough comes before paying less.** A line passes up a larger, cheaper quantity, or a
  cheaper substitute, if a line would otherwise be short. It never goes short itself to make room.
- **A line gives way only when it has to.** It keeps what it would take and buy on its turn, if the
  earlier lines can buy as they do and the same lines can still be covered. One that has to give way
  may give up more than the least that would do. The search for a way to keep a line's turn stops
  after looking at about 20,000 offers and lots. Once an order's searches have looked at 100,000 in
  all, the rest stop after 200. The order is gone over ten times at most. Where any of those limits
  is reached, a line may give way needlessly, and the page doesn't say so. No line goes short by it.
- **Each reel is one loading, and so is each strip,** however long. Splicing isn't assumed. A spare
  reel stays sealed, and is all surplus.
- **A short line orders nothing.** The order is marked incomplete, and has no cost per board.
- **A shortage is stated as fact only if no order could cover the line** together with the lines that
  are covered. The search for a way to share out the stock stops after looking at about 20,000 offers
  and lots, divided equally among the short lines that would have enough on their own. Where it
  stops without settling a line, the page says that the stock might still cover it if shared out
  another way. That's on the line's card and its comparison, under the chart, in the order's warning
  on screen and on paper, and in the line's row in both order files. The line is short all the same.
  The chart marks both kinds of shortage alike.
- **Lines that name the same part aren't pooled.** They share its stock, in the order that they're
  listed. Each buys what's cheapest for itself and keeps its surplus. To pool a part, put it on one
  line, as "Combine these lines" does.
- **Where lines state different stock for a part, the lowest figure holds** for all of them, even
  if it's on a substitute that isn't approved. A line whose figure is overruled says so, and names
  the other line. The printout carries each of those warnings. Each line keeps its own prices and
  multiples.
- **A substitute uses its line's waste and pieces per board.** A parts list is refused if a
  substitute's row gives anything else for either, and the message names the row and the line's
  figure. A blank cell, or the same number, is fine.
- **A card advises approving a substitute only if that helps the whole order.** Pressing Approve would
  end a shortage or lower the order's total, and would leave no other line newly short. The saving
  shown is the whole order's, for stock and shelf alike, and Approve lowers the total by exactly that.
  On a large board the advice takes a moment, and an earlier figure is never shown meanwhile.
- **An approval that would help only another line may get no tip.**
- **A substitute keeps its approval when its number is retyped.**
- **A line that has left the board never comes back from an open form unless you choose that.**
  However it went, the form says that it's no longer on the board, keeps what you typed, and offers
  "Add as a new line" and "Cancel". Nothing is saved until you choose, even by Enter.
- **A printout has the chart for the board and shelf that it quotes,** or says in its place that the
  chart isn't ready. The screen keeps a paler, earlier chart meanwhile.
- **The surplus chart shows only the quoted sizes, and can miss high peaks between them.**
- **No tip offers a larger build whose cost per board reads the same** as the one that's shown.
- **Both order files have the page's rows, quantities and amounts,** and a row for each short line.
  The supplier's has each part number and reference exactly as the page shows it, except that one
  beginning with `=`, `+`, `-` or `@` has a `'` before it, so that a spreadsheet can't run it.
- **Replacing the board asks first,** and names the board that would go. That's so for a blank board,
  the sample and an opened parts list. Cancel changes nothing, and Undo still works after a yes.
  Nothing is asked if the present board has no lines or is the untouched sample, if nothing would
  change, or if the file is refused. If another tab changes the board before the yes, it asks again.

And these, for the shelf:

- **The shelf is a list of up to 1,000 lots.** A lot is one reel or strip: a part number, and 1 to
  100,000,000 pieces. Lots never merge. The shelf starts empty, is saved in the browser, and stays
  when the board is replaced. Undo covers its changes and the board's, in one sequence.
- **Its CSV file has the columns `Part number,Pieces`.** Opening one replaces the shelf, and asks
  first unless that's empty. A bad file is refused whole, naming the row.
- **A quote uses the shelf first,** even where that saves nothing. Lines take turns as listed. Each
  uses lots of its own part, and then of its approved substitutes as listed. Among one part's lots,
  it loads the smallest that would finish the line, or else the largest, and repeats. It buys only
  what it still needs, and that purchase's surplus serves no other line of the build.
- **Each lot that a line loads is one loading,** and loses that line's waste. A lot no larger than
  the waste is passed over. What remains is there for later lines.
- **Lines give way on the shelf as they do on stock.** A short line takes nothing from it.
- **Shelf pieces cost nothing,** and count in none of the money figures. They're on the cards and the
  pick list, and in neither order file. Whenever the shelf is used, the screen and the printout say
  so, and give the total without it or say that the order would then be incomplete.
- **With "Use the shelf" off, a quote is as it would be with an empty shelf.** The switch starts on,
  and is remembered.
- **"Record this build" asks first,** naming the board and the build size. A yes takes the pick list's
  placed and wasted pieces out of their lots, drops empty lots, and shelves the order's surplus: a lot
  for each sealed reel, and one for what's left of each opened reel and each strip. The suppliers'
  stock stays as typed. It's one step of Undo, and one yes records one build. If another tab changes
  the quote or the shelf before the yes, it asks again.
- **Recording is refused, saying why,** while a line is short or if the shelf would pass 1,000 lots.
  Quoting, printing and downloading never change the shelf.
- **No piece appears or vanishes.** No lot gives more than it holds, or serves a line that its part
  isn't approved for. Every covered line has enough, from shelf and order together.

And these, for combining lines:

- **Where lines have the same own part, the first one's card offers to combine them.** It names the
  others, and gives the order's total as it would then be at this build size, or says that the order
  would be incomplete. It's there even if nothing would be saved, and isn't printed. A part that's
  merely another line's substitute doesn't count.
- **One line takes their place, where the first one was.** Its reference is theirs, joined by ", ",
  and its description is the first that isn't blank. Its pieces per board are their sum, and its waste
  is the largest of theirs. It lists each of their substitutes once, in the order that they first
  appear. For each part and packaging, it has the prices and multiple of the first of them that offers
  it, and the lowest stock that any of them states.
- **A combined line approves a substitute only if every one of its lines did.** The card says
  beforehand which would lose their approval, and its total allows for that.
- **Lines are combined only by that button.** Nothing is asked, it's one step of Undo, and the result
  is an ordinary line. If that would pass 10,000 pieces a board or 20 substitutes, the card says
  which, in place of the button and the total.
- **Combining changes no other line and nothing on the shelf,** and the board takes as many pieces as
  before. The total beside the button is the one that pressing it gives.

## What's proved, and what's tested

These are **proved**, for every board and build size that gets a quote:

- **Enough.** A line that isn't marked short has enough for the whole build, from the shelf and the
  order together, plus the waste of each loading. A strip or a lot is loaded once, and reels as few
  times as will supply the row's pieces.
- **Short only after trying every offer and lot.** The lines first take turns, each for itself. A line
  is marked short only if it couldn't be covered on its turn, from the stock and the lots that earlier
  lines left. That counts its own part and its approved substitutes, in either packaging.
- **A short line is left out, and named.** It buys nothing and takes nothing from the shelf, and the
  order counts as incomplete.
- **The shelf comes first.** On its turn, a line buys only what its approved lots can't place.
- **Within the shelf.** No lot gives more than it holds. The pick list has a row for each loading,
  with just the pieces that earlier lines left in that lot, and its placed, wasted and left add up
  to those.
- **No piece appears or vanishes.** The shelf that's worked out for a recorded build has, of each
  part, what it had, plus what was bought, less what was placed and wasted. None is worked out while
  a line is short.
- **Within the stock.** The whole order never has more of a part and packaging than any line states
  is in stock. The stock that the lines share is exactly the lowest of those figures.
- **On the supplier's terms.** Each row meets its minimum and its order multiple, and a line has one
  row at most for each part and packaging.
- **At the listed price.** A row pays the price of the last break that it reaches. Its amount is that
  price times its quantity, to the nearest cent, and half a cent rounds up.
- **More when it costs less.** A row orders the cheapest quantity of its part and packaging that
  supplies its pieces, within the stock that's left for its line. On a tie, it orders the smaller.
- **Approved parts only.** A line buys, or takes from the shelf, only its own part or a substitute
  that's approved on that line. Approving one of a line's substitutes changes nothing else on it.
- **The money adds up.** A row's money in placed parts, waste and surplus adds up to its amount, none
  of it is negative, and its surplus is valued at the price paid. The order has a row for each
  purchase, and its total and its money in surplus are the sums of theirs.
- **The advice to approve is true.** With that substitute approved, no line would be newly short, and
  either the shortage that it names would end or the total would fall by exactly its saving. Each
  substitute that's tried gets advice if that's so. Choosing which to try, and that the card and its
  button go by the build on the screen, are only tested.

These are proved of changes to the board and the shelf:

- **Saving an edit replaces only the line that you saw, and never adds one.** If another tab has
  changed or removed that line meanwhile, nothing is saved. What the form then says and offers is
  only tested.
- **Adding, recounting or removing a lot changes no other lot.**
- **It asks first.** Replacing the board, replacing the shelf and recording a build each need a yes to
  a question about that board, shelf or build. An empty board, the untouched sample and an empty shelf
  need none. This proof rests on Stet's experimental model of a page.
- **Combining leaves one line for the part,** where the first one was. The other lines are unchanged
  and in order, the board takes as many pieces as before, and the shelf is the same.
- **The combined line is safe for each line that it replaces.** It may use no part that any of them
  couldn't, and allows for no less waste. That it keeps their substitutes, and the approvals that they
  share, is proved of steps along the way, and only tested of the finished board.
- **Lines are too large to combine** exactly when they'd pass 10,000 pieces a board or 20 substitutes.
- **The total for combining is the combined board's,** and there's none if a line would be short.

The proofs stop in these places:

- **They don't say that the order is the cheapest.** The board might cost much less, or a shortage be
  avoided, if an earlier line bought differently.
- **They don't say which lines give way to a short one, or how much.** That's only tested. Where lines
  give way, "more when it costs less" holds only within the stock that isn't kept for later lines, and
  "the shelf comes first" is only tested. The other rules hold in full.
- **They cover the working out, and not the page around it.** It's only tested that the page quotes
  the board, size and shelf that you chose, obeys "Use the shelf", and shows the figures that were
  worked out. So is that each button does what it says, what each question says, and that one yes
  records one build.
- **They don't say that every board gets a quote.** One whose total passed $92 quadrillion wouldn't.

These are **only tested**:

- The mix of reels, tape and substitutes is the cheapest for its line. Single lines and whole boards
  are compared with a model that tries every order. Many substitutes or equal prices can make the
  search stop early, after 2,000 branches. The line then says so, and the proved rules still hold. Its
  mix may not be the cheapest, but costs no more than any one offer alone.
- Lines give way to a short line whenever that would cover it, and give up no more than the others
  buy. Small boards are compared with a model that tries every order of the whole board. This search
  can stop early too, where several lines compete for several parts.
- A line gives up its turn only if a later line would otherwise be short. That's compared with the
  same model, for the stock and the shelf, and tried on a board of 1,000 lines.
- A shortage that's stated as fact is certain. That's compared with the same model, wherever the
  search stops, and tried on boards of up to ten lines whose whole order takes every piece.
- Which lots a line picks, and in what order. That's compared with a model of the rule's wording.
- Lines give way on the shelf whenever that would cover a short line, and keep their turns at it if
  sharing out the stock would do, beside the earlier lines' turns. Both are compared with a model that
  tries every use of every lot, and both can be missed where the search stops early. A board that can
  be bought whole without the shelf is whole with it.
- How a build's surplus is divided into lots, and that a whole build is refused only if the shelf
  would pass 1,000 of them.
- A combined line's reference, description, prices and stock, the order of its substitutes, and that
  its waste is no more than the largest. Those are compared with a model that retypes the lines.
- Which cards offer to combine, and that a press saves the very board whose total was beside the
  button. That's tried on drawn boards and shelves, and with two tabs.
- That Approve saves the very board that its advice was worked out for, and that every substitute
  which would help its own line is tried. Both are tried on drawn boards and shelves.
- A printout never has an earlier chart, nor a card earlier advice. Both are checked at each pause in
  the work on a large board.
- Boards with numbers up to the limits get a quote.
- Reading what's typed or imported, saving, Undo, and that an Approve button reaches only its line.
- The cost per board, the charts, the drawings, the tips, the comparison, the warnings about stock, a
  row's words for its packaging, the CSV files, and all else that the page shows.

These are **checked as the page runs**, whenever a line is entered, imported or loaded: its numbers
are within the limits, its breaks ascend, and it names no part twice. A lot's pieces and the number
of lots are checked in the same way. The proofs rely on that. When lines give way, it's checked that
the order as a whole has fewer short lines, and no new one, and then that giving lines back their turns
leaves none newly short.

## Where the brief was silent

- **A line may mix its own part with approved substitutes.** On a tie, it keeps to its own part.
- **A line's comparison, and its "more costs less", use only the stock and the lots that the other
  lines leave it.** A lot has no packaging, so all three ways in the comparison use the shelf first.
- **Advice that would end a shortage gives no figure,** and names the lines if they're not its own.
  While the same lines would stay short, a saving is in the total so far.
- **Giving way on the shelf is the last resort,** except that an earlier line's turn comes first, even
  if it's only at the stock. Otherwise lines first try to share out the stock alone. A line may give up
  just part of a lot. If the search stops with a shortage unsettled, it's run once more without the
  shelf, and the lines keep to that sharing of the stock if it covers more of them.
- **Of two equal lots, the one that's first on the shelf is loaded.** New lots go at the end.
- **A build can be recorded with the switch off.** Its surplus is shelved, and no lot is touched. A
  recording is a step of Undo even if it leaves the shelf as it was. The switch isn't one.
- **A shelf's file may have no lots,** and then empties the shelf. Other columns are ignored.
- **On a large board, the totals for combining take a moment.** Until they're ready the cards say so,
  and never show an earlier one. The buttons work meanwhile.
- **If another tab has changed the quote just before Approve or "Combine these lines" is pressed,**
  nothing is approved or combined. The page says so, and shows the new figures.
- **All of the lines that are combined have gone,** even the first, as far as an open form is concerned.
  So have all those of a board that's replaced, even if the new one has a line just like it. If Undo
  brings the line back, its form saves as usual.
- **Part numbers are read in capitals,** with plain dashes and spaces and no invisible characters.
  Letters of different alphabets that look alike are still different.
- **A break's price applies to the whole row,** and the first break is the minimum order. Reels and
  tape don't count toward each other's breaks.
- **Prices are in dollars,** to five places, with no shipping or tax. Mixes are compared exactly, and
  each row is then rounded to the cent. Surplus is valued at the price paid.
- **The parts list, the shelf's file and the spreadsheet's order file mark text as text.** A part
  number or reference that a spreadsheet would take for a number, such as 0022232021, has a `'` before
  it. One that looks like a date, such as MAR-6, hasn't. The supplier's file is plain UTF-8, with no
  byte order mark.
- **The chart joins a few hundred quoted sizes,** so it can miss a step between two of them.
  Sizes that cost nothing run along a line for $0.00, under the logarithmic axis.
- **The limits** are 1,000,000 boards, 10,000 of a part on a board, 100,000,000 in stock, $10,000 a
  piece, and 20 substitutes on a line.

## The code

It's all in site/src. The rules have no vars or views, and build on each other in this order:
`offer`, `source`, `purchase`, `stock`, `supply`, `search`, `plan`, `shelf`, `picking`, `sharing`,
`turns`, `quote`, `recording`, `approving` and `combining`. `search` only suggests how to share out a
line, `sharing` how to share out the stock and the shelf, and `turns` which lines needn't give way.
`plan` and `quote` turn any suggestion into an order that keeps the rules, but take `sharing`'s word
that a shortage is certain. `desk`, `tracer` and `previews` hold the state, and the last two do their
work in `slices`. The views start at `app`.

The page uses Stet's look, data table, undo, uploads, icons, dialogs, tabs, menus, toasts, tooltips
and shortcuts. It leaves the data table's editable grid, which might have held the price breaks. That
refuses a cell as soon as it's wrong, where this form keeps half-typed rows until Save. It
leaves the grid for the shelf too, since adding a lot needs a form anyway, and a recount shares that.
The charts are drawn by hand, since Stet has no part for them here.
