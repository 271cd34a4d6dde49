// Takes the pictures for site/test/focus_ring.py, since a page test can't read colors.
import test_tabs { BrowserTab, css, wait }

// Returns the picture's name, the box of the control that has the focus, and that control's name.
fn picture_focus(tab: BrowserTab, number: Int) -> Text {
  wait(1s)
  tab.screenshot("ring-{number}")
  box = tab.bounding_box(css(":focus"))
  "ring-{number} {box.x} {box.y} {box.width} {box.height} {tab.name_of(css(":focus"))}"
}

// The first is of a tile that isn't faded, to compare the others with.
pub fn focus_rings(tab: BrowserTab) -> List<Text> {
  tab.resize(600, 400)
  tab.click("Power")
  var taken = List<Text>()
  for before in ["PWR-01, stale", "GNC-02, stale"] {
    tab.press_in(before, "tab")
    taken.push(picture_focus(tab, taken.size))
  }

  taken
}
