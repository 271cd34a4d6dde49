// What the board has said about the test rig.
import json { Json }
import ./mission { Test }

pub const most_hours = 999

pub type Hours = Int where 0 <= it <= most_hours, "Enter whole hours, from 0 to 999."

pub data Rig {
  hours_left: Hours = 24,
  // The numbers of the tests to plan without.
  set_aside: List<Int> = [],
}

pub Rig is Json

pub fn Rig.is_set_aside(self, test: Test) -> Bool { @set_aside.has(test.number) }
