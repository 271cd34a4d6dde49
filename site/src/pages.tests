// Steps that the page tests share.
import json
import test_tabs { BrowserTab, css, open_blank_tab, open_tab, role, wait }
import ./rig { Rig }
import ./samples

const slot = "rig"

pub const hours_field = "Hours left on the rig"
pub const hours_slider = "Slide the hours left"

// A rig with a build for each list of modules, which its one change touches.
pub fn rig_with(touched: [List<Text>], stamp: Str = "first") -> Rig {
  builds = List.filled_by(touched.size, at => {
    samples.added(13 + at, [samples.touching(touched[at])], stamp: "{stamp} {at}")
  })

  Rig { builds }
}

// The page hears this as another tab's save, unless `is_heard` is false.
pub fn store_text(tab: BrowserTab, text: Str, is_heard: Bool = true) {
  tab.store(:local, slot, text, is_heard: is_heard)
}

pub fn store(tab: BrowserTab, saved: Rig, is_heard: Bool = true) {
  store_text(tab, json.encode(saved), is_heard: is_heard)
}

pub fn has_saved(tab: BrowserTab) -> Bool { tab.stored(:local, slot) is not none }

pub fn saved_text(tab: BrowserTab) -> Text {
  tab.stored(:local, slot) else panic("something has been saved")
}

pub fn saved_in(tab: BrowserTab) -> Rig {
  if has_saved(tab) { json.decode<Rig>(saved_text(tab)) } else { Rig {} }
}

pub fn open_on(text: Str) -> BrowserTab {
  tab = open_blank_tab()
  store_text(tab, text)
  tab.visit("/")
  tab
}

pub fn open_with(saved: Rig) -> BrowserTab { open_on(json.encode(saved)) }

pub fn open_phone(saved: Rig? = none, width: Int = 390, height: Int = 800) -> BrowserTab {
  tab = open_blank_tab()
  tab.add_touch_screen()
  tab.resize(width, height)
  if saved is some(it) { store(tab, it) }
  tab.visit("/")
  expect build_count(tab) == 12 + (saved?.builds.size else 0)
  tab
}

// The wait keeps the next click from being taken for half of a double click.
pub fn press(tab: BrowserTab, label: Str) {
  tab.click(label)
  wait(1s)
}

// How many requirements are proven, stale, failed and untested.
pub fn totals(tab: BrowserTab) -> Text { tab.texts(css(".total")).join(" ") }

// It leaves that build chosen.
pub fn totals_on(tab: BrowserTab, build: Int) -> Text {
  tab.click("Build {build}")
  totals(tab)
}

// The chosen build, and its totals.
pub fn standing(tab: BrowserTab) -> Text { "{tab.value("Build")}: {totals(tab)}" }

pub fn hours(tab: BrowserTab) -> Text { tab.value(hours_field) }

pub fn type_hours(tab: BrowserTab, typed: Str) {
  tab.type(hours_field, typed)
  tab.press("enter")
}

pub fn slide_hours(tab: BrowserTab, count: Int) { tab.type(hours_slider, "{count}") }

// The ids of the proposed reruns.
pub fn planned(tab: BrowserTab) -> Text {
  tab.texts(css(".rerun b")).map(it => Text(it[..4])).join(" ")
}

// The line that says what the plan would prove.
pub fn forecast_line(tab: BrowserTab) -> Text { tab.texts(css(".forecast")).join("") }

// The ids of the marked requirements.
pub fn marked(tab: BrowserTab) -> Text {
  tab.texts(css(".marked button")).map(it => Text(it[..6])).join(" ")
}

// Shows Reruns, Requirements, Tests or Modules.
pub fn show(tab: BrowserTab, name: Str) { tab.click(role(:tab, name)) }

pub fn open_tests() -> BrowserTab {
  tab = open_tab("/")
  show(tab, "Tests")
  tab
}

// The recorded results. It leaves Reruns showing.
pub fn entries(tab: BrowserTab) -> List<Text> {
  show(tab, "Reruns")
  tab.texts(css(".entry"))
}

// Scrolls the page until the control is this far down the window, or as near as it can be.
pub fn scroll_to(tab: BrowserTab, label: Str, y: F64) {
  tab.hover(label)
  tab.scroll_by(css(".top-bar"), 0.0, tab.bounding_box(label).y - y)
  wait(1s)
}

pub fn build_count(tab: BrowserTab) -> Int { tab.count(css(".build-picker option")) }

// Fills in the form's change at this place, which has to be there.
pub fn enter_change(tab: BrowserTab, place: Int, title: Str, modules: [Str]) {
  tab.type("Title of change {place}", title)
  for module in modules {
    tab.type("Modules of change {place}", module)
    tab.press("enter")
  }
}

pub fn add_build(tab: BrowserTab, modules: [Str]) {
  press(tab, "Add a build")
  enter_change(tab, 1, "Fix", modules)
  press(tab, "Add the build")
}

// Flips the switch on the requirement's evidence sheet.
pub fn mark(tab: BrowserTab, id: Str) {
  tab.click(css(".tile[aria-label^='{id}']"))
  for label in ["Must prove", "Close"] { press(tab, label) }
}
