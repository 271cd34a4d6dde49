// Takes the pictures for site/test/focus_ring.py, since a page test can't read colors.
import test_tabs { BrowserTab, css, role, wait }
import ./pages

// Returns the picture's name, the box of the control that has the focus, and that control's name.
fn picture_focus(tab: BrowserTab, number: Int) -> Text {
  wait(1s)
  tab.screenshot("ring-{number}")
  box = tab.bounding_box(css(":focus"))
  "ring-{number} {box.x} {box.y} {box.width} {box.height} {tab.name_of(css(":focus"))}"
}

// Tabs through the filtered page, and pictures each kind of button, so one that's added later is
// tried too. The first picture is of a tile that isn't faded, to compare the others with.
pub fn focus_rings(tab: BrowserTab) -> List<Text> {
  tab.resize(600, 400)
  tab.click("T-03 failed")
  pages.mark(tab, "PWR-01")
  tab.click("Power")
  tab.click("CHG-119 Raise the low-battery threshold")
  wait(5s)  // The toast goes.
  tab.press_in("PWR-01, stale", "tab")
  var taken: List<Text> = [picture_focus(tab, 0)], kinds = Set<List<Text?>>()
  for name in ["Reruns", "Requirements", "Tests", "Modules"] {
    tab.click(role(:tab, name))
    tab.press_in(if name == "Reruns" { "Build" } else { role(:tab, name) }, "tab")
    while tab.count(css("main :focus")) > 0 {
      if tab.count(css("button:focus")) > 0 {
        kind = ["class", "data-status"].map(it => tab.attribute(css(":focus"), it))
        if not kinds.has(kind) { taken.push(picture_focus(tab, taken.size)) }
        kinds.add(kind)
      }

      tab.press("tab")
    }
  }

  taken
}
