// The rig's state, which is kept in the browser.
import storage
import ./kestrel
import ./mission { Test }
import ./rig { Hours, Rig }

live store = storage.slot("rig", Rig {})

pub live hours_left = @store.value.hours_left
pub live set_aside = kestrel.records.tests.filter(test => @store.value.is_set_aside(test))

pub fn set_hours(hours: Hours) { @store.change(rig => rig.hours_left = hours) }

pub fn put_aside(test: Test) { @store.change(rig => rig.set_aside.push_unique(test.number)) }

pub fn bring_back(test: Test) {
  @store.change(rig => rig.set_aside.retain(number => number != test.number))
}
