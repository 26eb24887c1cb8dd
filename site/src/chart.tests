import json
import test_tabs { BrowserTab, becomes_true, css, open_tab }
import ./board { Board }
import ./fixtures { board_of, lots_of }
import ./page_fixtures { build, open_board, open_resistor, total }
import ./shelf { Shelf }
import ./sizes

with test_tabs

fn corners_of(tab: BrowserTab, selector: Str) -> List<Text> {
  written = tab.attribute(css(selector), "points") else ""
  written.split(' ').list().map(it => "{it}")
}

// The test board's axis runs from three quarters of $0.86, its least for placed parts, to a tenth
// over $7.40, which is what one board costs.
fn spot_for(boards: F64, cost: F64) -> Text {
  up = 100.0 * (cost / (0.86 * 0.75)).ln() / (7.40 * 1.1 / (0.86 * 0.75)).ln()
  "{(25.0 * boards.log10()).to_fixed(2)},{(100.0 - up).to_fixed(2)}"
}

test "the curve and its bands go through costs that were worked out by hand" {
  tab = open_board(20)
  line = corners_of(tab, ".costs polyline")
  expect line.first() == spot_for(1.0, 7.40) and line.has(spot_for(500.0, 0.896))
  expect corners_of(tab, ".costs .wasted").has(spot_for(500.0, 0.888))
  expect corners_of(tab, ".costs .placed").has(spot_for(500.0, 0.8816))
  expect tab.texts(css(".rule")) == ["$1", "$2", "$3", "$5"]
  expect tab.texts(css(".size-tick")) == ["1", "10", "100", "1,000", "10,000"]
}

test "the curve stops where the stock does" {
  tab = open_board(5000)
  expect corners_of(tab, ".costs polyline").last() == spot_for(2998.0, 2590.08 / 2998.0)
  expect tab.is_visible("Not enough stock")
  expect tab.texts(css(".readout")) == ["5,000 boards: not enough stock"]
}

test "the surplus is drawn as a share of the most that any size leaves" {
  // At 860 boards, five reels leave 1,480 pieces at 1.5¢, and there are 3 spare chips at 80¢.
  tab = open_board(20)
  expect tab.texts(css(".plots h3 small")) == ["highest shown: $24.60"]
  expect corners_of(tab, ".surpluses polygon").has("67.47,83.74")
}

test "the axis grows for a large build" {
  tab = open_board(20)
  build(tab, "1000000")
  expect tab.texts(css(".size-tick")).last() == "1,000,000"
}

test "pointing reads off a size, and clicking builds it" {
  tab = open_board(500)
  expect tab.texts(css(".readout")) == ["500 boards: $0.896 each, $448.00 in all, $4.00 in surplus"]
  tab.hover(css(".plots"))
  expect tab.texts(css(".readout")) == ["100 boards: $0.990 each, $99.00 in all, $4.80 in surplus"]
  expect tab.value("Boards to build") == "500"
  tab.click(css(".plots"))
  expect tab.value("Boards to build") == "100"
}

test "the dots and the dashed line mark the build" {
  tab = open_board(500)
  expect spot_for(500.0, 0.896) == "67.47,87.04"
  expect tab.attribute(css(".plots .cursor"), "style")?.contains("left: 67.47") == true
  expect tab.attribute(css(".costs .dot"), "style")?.contains("bottom: 12.96") == true
  expect tab.attribute(css(".surpluses .dot"), "style")?.contains("bottom: 16.26") == true
}

test "sizes that the shelf covers run along a line for $0.00, clear of all that cost something" {
  tab = open_resistor(100)
  expect tab.texts(css(".readout")) == ["100 boards: $0.000 each, $0.00 in all, $0.00 in surplus"]
  expect tab.texts(css(".rule")).first() == "$0.00"

  // The lots cover 825 boards.
  heights = corners_of(tab, ".costs polyline").filter_map(it => it.cut(',').1?.to_float())
  free = sizes.up_to(10_000).count(size => size <= 825)
  expect heights[..free].all(it => it == 100.0) and heights[free..].all(it => it < 88.0)

  tab.click("Use the shelf")
  expect not tab.texts(css(".rule")).has("$0.00")
  expect not corners_of(tab, ".costs polyline").any(it => it.ends_with(",100.00"))
}

test "the chart has only the line for $0.00 if every size is free" {
  tab = open_board(100, lots: lots_of("OWN", [1_000_000]) + lots_of("CHIP", [1_000_000]))
  expect tab.texts(css(".rule")) == ["$0.00"]
  line = corners_of(tab, ".costs polyline")
  expect (line.first(), line.last()) == (some("0.00,100.00"), some("100.00,100.00"))
}

const not_ready = "The chart isn't ready yet. To include it, print again in a moment."

// Its curve takes several slices to trace.
fn large_board(line_count: Size) -> Board {
  board_of(List.filled_by(line_count, at => at + 1).flat_map(n => [
    "R{n},,1,0,P{n},main,1,100000,1=1,5000,100000,5000=0.90",
    "R{n},,,,S,approved,1,20000,1=2,,,",
  ]))
}

fn highest_shown(tab: BrowserTab) -> List<Text> { tab.texts(css(".plots h3 small")) }

test "a large board that's printed at once doesn't have the last board's chart" {
  set_time_limit(120s)
  tab = open_tab("/")
  tab.set_printing(true)
  samples: List<Text> = ["highest shown: $483.88"]
  expect highest_shown(tab) == samples
  always(
    () => total(tab) == "$880.61" or highest_shown(tab) != samples,
    () => {
      tab.store(:local, "board", json.encode(large_board(200)))
      expect total(tab) == "$50,000.00"
      expect becomes_true(10s, () => highest_shown(tab) == ["highest shown: $90,000.00"])
    },
  )

  expect not tab.has_text(css(".chart"), not_ready)
}

// The curve and the words around it, or none if the chart isn't on the page.
fn plotted(tab: BrowserTab) -> List<Text>? {
  if not tab.is_visible(css(".plots")) { return none }
  tab.texts(css(".plots")) + corners_of(tab, ".costs polyline")
}

// Returns the chart that the page has when it's loaded afresh with this saved.
fn plotted_with(tab: BrowserTab, key: Str, value: Str?) -> List<Text>? {
  tab.store(:local, key, value)
  tab.reload()
  expect becomes_true(10s, () => tab.count(css(".chart.stale")) == 0)
  plotted(tab)
}

test "after any change, a printout has that very build's chart, or says that it isn't ready" {
  set_time_limit(120s)
  tab = open_board(250, large_board(50), lots_of("P1", [100]))
  tab.set_printing(true)
  (key, value) = each(
    ("board", json.encode(large_board(51))),
    ("shelf", json.encode(Shelf { lots: lots_of("P2", [200]) })),
    ("use-shelf", "false"),
    ("boards", "10001"),
  )
  (was, old_total) = (tab.stored(:local, key), total(tab))
  right = plotted_with(tab, key, value)
  expect right is not none and plotted_with(tab, key, was) != right
  always(
    () => {
      is_waiting = tab.has_text(css(".chart"), not_ready)
      total(tab) == old_total or plotted(tab) == if is_waiting { none } else { copy right }
    },
    () => {
      tab.store(:local, key, value)
      expect becomes_true(10s, () => plotted(tab) == right)
    },
  )
}
