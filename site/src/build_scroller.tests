import random
import test_tabs { BoundingBox, BrowserTab, css, role, wait }
import ./pages { open_with, press, rig_with }

with test_tabs

// In each box, the chosen build is in view, and is wide enough to read.
fn expect_in_view(tab: BrowserTab, within: Str, chosen: Str, count: Int) {
  wait(1s)
  boxes = tab.bounding_boxes(css("{within} .build-scroller"))
  cells = tab.bounding_boxes(css("{within} {chosen}"))
  expect boxes.size == count and cells.size == count
  for at, cell in cells {
    expect cell.width >= 21.0 and cell.x >= boxes[at].x
    expect cell.x + cell.width <= boxes[at].x + boxes[at].width
  }
}

test "with 40 builds, the chart and every strip show the chosen one, on a laptop and a phone" {
  set_time_limit(2m)
  tab = open_with(rig_with(List.filled_by(28, _ => ["math"])))
  tab.click(role(:tab, "Tests"))
  press(tab, "Thermal")
  for (width, height) in [(1366, 768), (360, 740)] {
    tab.resize(width, height)
    for choice in ["", "Build 1 · Oct 19", "Build 27 · Jan 9", "Build 40 · Jan 9"] {
      if not choice.is_empty() { tab.type("Build", choice) }
      expect_in_view(tab, ".charts", ".column[aria-pressed=true]", 1)
      expect_in_view(tab, ".tests", ".moment.chosen", 5)
      expect_in_view(tab, ".tests", ".scale .chosen", 5)
    }

    expect not tab.overflows_horizontally(css("html"))
      and not tab.overflows_horizontally(css(".tests"))
    press(tab, "THM-04, stale")
    expect_in_view(tab, "dialog", ".moment.chosen", 2)
    press(tab, "Close")
  }
}

test "choosing a build doesn't scroll the page to the chart" {
  tab = open_with(rig_with(List.filled_by(28, _ => ["math"])))
  tab.resize(360, 740)
  top = tab.bounding_box(css(".summary")).y
  tab.type("Build", "Build 1 · Oct 19")
  wait(1s)
  expect tab.bounding_box(css(".summary")).y == top
}

test "Kestrel's own builds fit without scrolling" {
  tab = test_tabs.open_tab("/")
  tab.resize(each(320, 1366), 740)
  tab.click(role(:tab, "Tests"))
  for box in [".charts", "tr:has([aria-label='T-01 passed'])"] {
    expect not tab.overflows_horizontally(css("{box} .build-scroller"))
  }
}

fn figures_of(tab: BrowserTab, build: Int) -> List<Text> {
  wait(1s)
  tab.texts(css("[aria-label='Build {build}'] :is(.proven-count, .build-number)"))
}

test "the chart's edge doesn't turn build 1's 12 into a 2, and choosing the build shows it whole" {
  tab = open_with(rig_with([["data_bus"], ["radio"]]))
  tab.resize(1280, 800)
  expect_in_view(tab, ".charts", ".column[aria-pressed=true]", 1)
  expect figures_of(tab, 14) == ["4", "14"]
  expect tab.bounding_box("Build 1").x < tab.bounding_box(css(".charts .build-scroller")).x - 5.0
  expect figures_of(tab, 1) == []

  tab.type("Build", "Build 1 · Oct 19")
  expect_in_view(tab, ".charts", ".column[aria-pressed=true]", 1)
  expect figures_of(tab, 1) == ["12", "1"]
}

// This goes by width alone, so a strip's number counts as inside the cell below it.
fn is_inside(part: BoundingBox, box: BoundingBox, slack: F64 = 0.5) -> Bool {
  box.x - slack <= part.x and part.x + part.width <= box.x + box.width + slack
}

// No text that shows lies across the box's edge, and each build that's in view has its figures.
fn expect_whole_figures(tab: BrowserTab, scroller: Str, cells: Str, figures_each: Int) {
  wait(1s)
  box = tab.bounding_box(css(scroller))
  figures = tab.bounding_boxes(css("{scroller} span:not(:empty, :has(*))"))
  for figure in figures { expect is_inside(figure, box) or not figure.overlaps(box) }
  for cell in tab.bounding_boxes(css("{scroller} {cells}")) {
    if is_inside(cell, box, slack: 0.0) {
      expect figures.count(it => is_inside(it, cell)) == figures_each
    }
  }
}

// It scrolls to each end, and to some places between.
fn scroll_about(tab: BrowserTab, seed: Int, scroller: Str, cells: Str, figures_each: Int) {
  var dice = random.new(seed)
  expect_whole_figures(tab, scroller, cells, figures_each)
  for step in [-2000] + List.filled_by(3, _ => 5 + dice.below(40)) + [2000] {
    tab.scroll_by(css(scroller), F64(step), 0.0)
    expect_whole_figures(tab, scroller, cells, figures_each)
  }

  last = tab.bounding_box(css("{scroller} {cells}:last-child"))
  expect is_inside(last, tab.bounding_box(css(scroller)))
}

test "however the chart or a strip is scrolled, a figure shows whole or not at all" {
  set_time_limit(3m)
  (added, width) = each((2, 1280), (9, 390), (28, 1366), (28, 360))
  tab = open_with(rig_with(List.filled_by(added, _ => ["radio"])))
  tab.resize(width, 800)
  scroll_about(tab, added, ".charts .build-scroller", ".column", 2)
  press(tab, "COM-01, stale")
  scroll_about(tab, width, "dialog .build-scroller", ".moment", 1)
  press(tab, "Close")
  tab.click(role(:tab, "Tests"))
  scroll_about(tab, width, "tr:has([aria-label='T-01 passed']) .build-scroller", ".moment", 1)
}

test "the figures keep up as builds come and go, and as the window changes" {
  set_time_limit(2m)
  tab = test_tabs.open_tab("/")
  tab.resize(360, 800)
  pages.add_build(tab, ["radio"])
  pages.add_build(tab, ["radio"])
  for choice in ["1", "14"] {
    tab.type("Build", choice)
    for width in [1280, 1600, 360] {
      tab.resize(width, 800)
      expect_whole_figures(tab, ".charts .build-scroller", ".column", 2)
    }
  }

  for build in [14, 13] {
    press(tab, "Withdraw build {build}")
    press(tab, "Withdraw it")
    expect_whole_figures(tab, ".charts .build-scroller", ".column", 2)
  }
}

test "the keyboard brings each column of the chart into view, with its figures" {
  set_time_limit(2m)
  tab = open_with(rig_with([["data_bus"], ["radio"]]))
  tab.resize(1280, 800)
  tab.focus("Build 14")
  for build in reverse 1..=13 {
    tab.press("shift+tab")
    expect tab.is_focused("Build {build}") and figures_of(tab, build).size == 2
    expect_in_view(tab, ".charts", ".column:focus", 1)
  }
}
