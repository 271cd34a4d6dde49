import test_tabs { BrowserTab, css, role, wait }
import ./pages { open_with, press, rig_with }

with test_tabs

// In each box, the chosen build is in view, and is wide enough to read.
fn expect_in_view(tab: BrowserTab, within: Str, chosen: Str, count: Int) {
  wait(1s)
  boxes = tab.bounding_boxes(css("{within} .build-scroller"))
  cells = tab.bounding_boxes(css("{within} {chosen}"))
  expect boxes.size == count and cells.size == count
  for at, cell in cells {
    expect cell.width >= 21.0 and cell.x >= boxes[at].x
    expect cell.x + cell.width <= boxes[at].x + boxes[at].width
  }
}

test "with 40 builds, the chart and every strip show the chosen one, on a laptop and a phone" {
  set_time_limit(2m)
  tab = open_with(rig_with(List.filled_by(28, _ => ["math"])))
  tab.click(role(:tab, "Tests"))
  press(tab, "Thermal")
  for (width, height) in [(1366, 768), (360, 740)] {
    tab.resize(width, height)
    for choice in ["", "Build 1 · Oct 19", "Build 27 · Jan 9", "Build 40 · Jan 9"] {
      if not choice.is_empty() { tab.type("Build", choice) }
      expect_in_view(tab, ".charts", ".column[aria-pressed=true]", 1)
      expect_in_view(tab, ".tests", ".moment.chosen", 5)
      expect_in_view(tab, ".tests", ".scale .chosen", 5)
    }

    expect not tab.overflows_horizontally(css("html"))
      and not tab.overflows_horizontally(css(".tests"))
    press(tab, "THM-04, stale")
    expect_in_view(tab, "dialog", ".moment.chosen", 2)
    press(tab, "Close")
  }
}

test "choosing a build doesn't scroll the page to the chart" {
  tab = open_with(rig_with(List.filled_by(28, _ => ["math"])))
  tab.resize(360, 740)
  top = tab.bounding_box(css(".summary")).y
  tab.type("Build", "Build 1 · Oct 19")
  wait(1s)
  expect tab.bounding_box(css(".summary")).y == top
}

test "Kestrel's own builds fit without scrolling" {
  tab = test_tabs.open_tab("/")
  tab.resize(each(320, 1366), 740)
  tab.click(role(:tab, "Tests"))
  for box in [".charts", "tr:has([aria-label='T-01 passed'])"] {
    expect not tab.overflows_horizontally(css("{box} .build-scroller"))
  }
}

fn figures_of(tab: BrowserTab, build: Int) -> List<Text> {
  wait(1s)
  tab.texts(css("[aria-label='Build {build}'] :is(.proven-count, .build-number)"))
}

test "the chart's edge doesn't turn build 1's 12 into a 2, and choosing the build shows it whole" {
  tab = open_with(rig_with([["data_bus"], ["radio"]]))
  tab.resize(1280, 800)
  expect_in_view(tab, ".charts", ".column[aria-pressed=true]", 1)
  expect figures_of(tab, 14) == ["4", "14"]
  expect tab.bounding_box("Build 1").x < tab.bounding_box(css(".charts .build-scroller")).x - 5.0
  expect figures_of(tab, 1) == []

  tab.type("Build", "Build 1 · Oct 19")
  expect_in_view(tab, ".charts", ".column[aria-pressed=true]", 1)
  expect figures_of(tab, 1) == ["12", "1"]
}
