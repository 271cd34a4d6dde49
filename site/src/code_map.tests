import test_tabs { BrowserTab, css, open_tab, role }
import ./pages { totals }

with test_tabs

fn open_map() -> BrowserTab {
  tab = open_tab("/")
  tab.click(role(:tab, "Modules"))
  tab
}

test "a change lights up the modules above it, and the wires between them" {
  tab = open_map()
  expect tab.count(css(".module")) == 26 and tab.count(css(".affected")) == 0
  tab.click("CHG-117 One-line fix for clock rollover")
  expect tab.texts(css(".touched .module-name")) == ["clock"]
  expect tab.texts(css(".affected .module-name")).sorted()
    == ["clock", "descent", "gyros", "nav_filter", "telemetry"]
  expect tab.count(css("path.lit")) == 4
  expect tab.is_visible("CHG-117 touches clock, and spreads to 4 other modules.")
}

test "a module takes the place of a change in the filter, and is given a price" {
  tab = open_map()
  tab.click("CHG-117 One-line fix for clock rollover")
  tab.click("Module data_bus")
  expect tab.texts(css(".scope")) == ["Requirements that depend on data_bus"]
  expect totals(tab) == "12 19 1 2"
  expect tab.texts(css(".map-caption")) == [
    "Changing data_bus now would turn 12 proven requirements stale, and take 25 h of reruns to make good.",
  ]
  tab.click("Thermal")
  expect tab.is_visible(
    "Changing data_bus now would turn 3 proven Thermal requirements stale, and take 6 h of reruns to make good."
  )
  tab.click("Thermal")
  tab.click("Module solar_array")
  expect tab.is_visible("Changing solar_array now would turn no proven requirement stale.")
  tab.click("Remove the filter solar_array")
  expect tab.count(css(".affected")) == 0
}

test "a module shows its last change up to the chosen build" {
  tab = open_map()
  battery = css("[aria-label='Module battery'] small")
  expect tab.texts(battery) == ["12"]
  tab.click("Build 11")
  expect tab.texts(battery) == ["2"]
}

test "a wire runs from a module to its user, whether or not it skips a column" {
  (used, user) = each(("nav_filter", "descent"), ("spectrometer", "science"))
  tab = open_map()
  tab.click("Module {used}")
  line = tab.bounding_box(css("path.lit"))
  (from, to) = (tab.bounding_box("Module {used}"), tab.bounding_box("Module {user}"))

  // The user is the higher of the two. The slack is for the width of the stroke.
  expect (line.x - (from.x + from.width)).abs() < 3.0 and (line.x + line.width - to.x).abs() < 3.0
  expect (line.y - (to.y + to.height / 2.0)).abs() < 3.0
}
