// The made-up records of Kestrel, a lander bound for the Moon's south pole.
import ./mission {
  Build, Change, Mission, Outcome, Priority, Requirement, RigHours, Run, Subsystem, Test,
}

pub const first_change = 101
pub const latest_build = 12

// The board's builds come after all that these records have. That's checked as the page is built.
pub type OwnRecords = Mission
  where it.runs.all(run => run.build <= latest_build)
    and it.changes.all(entry => entry.build <= latest_build)

pub const records: OwnRecords = Mission {
  uses: Map.of(modules, ((name, used)) => (name, used)),
  tests,
  requirements: guidance + propulsion + power + thermal + comms + payload,
  changes,
  runs,
}

// There has been a build every Monday.
const build_days: List<Text> = [
  "Oct 19", "Oct 26", "Nov 2", "Nov 9", "Nov 16", "Nov 23",
  "Nov 30", "Dec 7", "Dec 14", "Dec 21", "Dec 28", "Jan 4",
]

pub fn day_of(build: Build) -> Text { build_days[build - 1] }

// The map of modules draws each column in this order.
const modules: List<(Text, List<Text>)> = [
  ("descent", ["nav_filter", "throttle"]),
  ("hazards", ["radar", "camera"]),
  ("safe_mode", ["load_shed", "commands"]),
  ("science", ["drill", "camera", "spectrometer"]),
  ("throttle", ["math", "valves"]),
  ("nav_filter", ["star_tracker", "gyros", "radar"]),
  ("load_shed", ["heaters", "battery"]),
  ("telemetry", ["clock", "radio", "files"]),
  ("camera", ["files"]),
  ("solar_array", ["math"]),
  ("valves", ["data_bus"]),
  ("star_tracker", ["math", "data_bus"]),
  ("gyros", ["data_bus", "clock"]),
  ("radar", ["data_bus"]),
  ("battery", ["math"]),
  ("heaters", ["data_bus"]),
  ("louvers", ["data_bus"]),
  ("commands", ["radio"]),
  ("files", ["flash"]),
  ("drill", ["data_bus"]),
  ("spectrometer", ["math"]),
  ("math", []),
  ("data_bus", []),
  ("clock", []),
  ("radio", []),
  ("flash", []),
]

const tests: List<Test> = [
  rig_test(1, "Powered descent", 8, ["descent"]),
  rig_test(2, "Hazard divert", 6, ["descent", "hazards"]),
  rig_test(3, "Filter convergence", 3, ["nav_filter"]),
  rig_test(4, "Gyro dropout", 2, ["gyros"]),
  rig_test(5, "Lost-in-space star fix", 2, ["star_tracker"]),
  rig_test(6, "Radar lock in dust", 3, ["radar"]),
  rig_test(7, "Boulder field imaging", 4, ["hazards"]),
  rig_test(8, "Throttle sweep", 3, ["throttle"]),
  rig_test(9, "Valve timing", 1, ["valves"]),
  rig_test(10, "Cutoff on contact", 2, ["throttle", "radar"]),
  rig_test(11, "Stuck thruster", 4, ["valves", "safe_mode"]),
  rig_test(12, "Propellant gauging", 2, ["throttle"]),
  rig_test(13, "Tank venting", 1, ["valves"]),
  rig_test(14, "Battery charge cycle", 5, ["battery"]),
  rig_test(15, "Load shedding ladder", 3, ["load_shed"]),
  rig_test(16, "Sun tracking", 2, ["solar_array"]),
  rig_test(17, "Brownout restart", 3, ["safe_mode", "files"]),
  rig_test(18, "Cell balancing", 1, ["battery"]),
  rig_test(19, "Lunar night survival", 12, ["load_shed", "clock"]),
  rig_test(20, "Heater thermostats", 2, ["heaters"]),
  rig_test(21, "Failed sensor voting", 1, ["heaters"]),
  rig_test(22, "Louver cycling", 3, ["louvers"]),
  rig_test(23, "Plume heat soak", 4, ["louvers", "throttle"]),
  rig_test(24, "Downlink rate switch", 2, ["radio"]),
  rig_test(25, "Forged commands", 1, ["commands"]),
  rig_test(26, "Blackout and replay", 5, ["telemetry"]),
  rig_test(27, "Loss of signal", 3, ["safe_mode"]),
  rig_test(28, "Timestamp accuracy", 1, ["telemetry"]),
  rig_test(29, "Patch upload", 4, ["commands", "files"]),
  rig_test(30, "Drill to one meter", 6, ["drill"]),
  rig_test(31, "Drill jam recovery", 3, ["drill"]),
  rig_test(32, "Panorama", 2, ["camera"]),
  rig_test(33, "Science day rehearsal", 7, ["science", "telemetry"]),
  rig_test(34, "Power cut while writing", 2, ["files"]),
  rig_test(35, "Spectrometer calibration", 2, ["spectrometer"]),
  rig_test(36, "Sample oven", 3, ["spectrometer", "heaters"]),
]

const guidance = requirements_of(:guidance, [
  (:critical, "Land within 100 m of the target", [1, 3]),
  (:critical, "Touch down slower than 2 m/s", [1, 10]),
  (:critical, "Divert from boulders and slopes", [2, 7]),
  (:major, "Know its position to 30 m", [3]),
  (:critical, "Ride out the loss of a gyro", [4]),
  (:major, "Find its attitude from the stars alone", [5]),
  (:major, "Measure altitude through dust", [6]),
  (:minor, "Map rocks 30 cm across", [7]),
  (:major, "Keep navigating if the radar drops out", [3, 6]),
  (:minor, "Point the antenna while coasting", [4, 5]),
])

const propulsion = requirements_of(:propulsion, [
  (:critical, "Throttle from 30% to full thrust", [8]),
  (:major, "Open each valve within 20 ms", [9]),
  (:critical, "Cut the engine on contact", [9, 10]),
  (:critical, "Isolate a stuck thruster", [11]),
  (:major, "Land with 5% of the propellant left", [1, 12]),
  (:minor, "Report the propellant to within 1%", [12]),
  (:minor, "Vent the tanks after landing", [13]),
  (:major, "Never fire in safe mode", [11, 27]),
])

const power = requirements_of(:power, [
  (:critical, "Never overcharge the battery", [14, 18]),
  (:major, "Shed loads in order of need", [15]),
  (:major, "Track the Sun along the horizon", [16]),
  (:critical, "Restart by itself after a brownout", [15, 17]),
  (:minor, "Keep the cells within 20 mV", [18]),
  (:major, "Wake after a lunar night", [17, 19]),
  (:minor, "Recharge within 10 hours of sunrise", [14, 16]),
  (:minor, "Cut power to a shorted heater", [20, 21]),
])

const thermal = requirements_of(:thermal, [
  (:critical, "Keep the propellant from freezing", [20]),
  (:major, "Outvote a failed temperature sensor", [21]),
  (:major, "Hold the avionics under 50 °C", [22]),
  (:major, "Withstand the engine's plume", [22, 23]),
  (:major, "Keep the battery warm overnight", [19, 20]),
  (:minor, "Shake dust off the radiator", []),
])

const comms = requirements_of(:comms, [
  (:major, "Drop to a slower rate on a weak link", [24]),
  (:critical, "Obey only signed commands", [25]),
  (:major, "Lose no telemetry in a blackout", [26, 34]),
  (:critical, "Call home after a day of silence", [24, 27]),
  (:minor, "Stamp each packet to the millisecond", [28]),
  (:major, "Take a software patch in flight", [25, 29]),
  (:minor, "Send the most urgent data first", [26]),
  (:minor, "Report the cause of a restart", [17, 28]),
])

const payload = requirements_of(:payload, [
  (:major, "Drill one meter into the ice", [30]),
  (:major, "Free a jammed drill", [30, 31]),
  (:minor, "Photograph the whole horizon", [32]),
  (:major, "Run a day of science unattended", [33]),
  (:major, "Keep its data through a power cut", [34]),
  (:major, "Detect water at 0.5% by weight", [35, 36]),
  (:minor, "Calibrate the spectrometer on site", [35]),
  (:minor, "Return a day's results in one pass", [26, 33]),
])

const changes: List<Change> = [
  change(101, 2, "Reject radar echoes from dust", ["radar"]),
  change(102, 2, "Taper the charge when cold", ["battery"]),
  change(103, 3, "Vote among three heat sensors", ["heaters"]),
  change(104, 3, "Journal every file write", ["files"]),
  change(105, 4, "Retune the throttle loop", ["throttle"]),
  change(106, 4, "Lengthen the command keys", ["commands"]),
  change(107, 5, "Retry dropped bus frames", ["data_bus"]),
  change(108, 6, "Update the star catalog", ["star_tracker"]),
  change(109, 6, "Limit the drill's torque", ["drill"]),
  change(110, 7, "Spread wear across the flash", ["flash"]),
  change(111, 7, "Shed the payload before heaters", ["load_shed"]),
  change(112, 8, "Compress images on board", ["camera"]),
  change(113, 9, "Stop the louvers chattering", ["louvers"]),
  change(114, 9, "Debounce the valve switches", ["valves"]),
  change(115, 10, "Sample the gyros faster", ["gyros"]),
  change(116, 10, "Back the drill off when it stalls", ["drill"]),
  change(117, 11, "One-line fix for clock rollover", ["clock"]),
  change(118, 11, "Follow a lower Sun", ["solar_array"]),
  change(119, 12, "Raise the low-battery threshold", ["battery", "load_shed"]),
  change(120, 12, "Treat deep shadow as a hazard", ["hazards"]),
]

const runs = [
  campaign(1, passes: [3, 4, 5, 8, 9, 14, 18, 20, 24, 32, 34], failures: [6]),
  campaign(2, passes: [6, 10, 14, 16, 18, 22, 25, 30], failures: [21]),
  campaign(3, passes: [1, 7, 12, 15, 20, 21, 26, 28, 32, 34, 35]),
  campaign(4, passes: [1, 2, 8, 10, 11, 12, 17, 23, 25, 27, 29, 31]),
  campaign(5, passes: [4, 9, 20, 21], failures: [3]),
  campaign(6, passes: [3, 5, 6, 8, 10, 12, 22, 23, 30, 31]),
  campaign(7, passes: [1, 11, 15, 17, 19, 26, 27, 28, 29, 34]),
  campaign(8, passes: [2, 7, 32, 33]),
  campaign(9, passes: [8, 9, 22], failures: [31]),
  campaign(10, passes: [3, 4, 10, 30]),
  campaign(11, passes: [4, 28], failures: [16]),
  campaign(12, passes: [18, 25]),
].flatten()

fn rig_test(number: Int, title: Str, hours: RigHours, exercises: List<Text>) -> Test {
  Test { number, title, hours, exercises }
}

// Each row has a priority, a title and the numbers of its tests.
fn requirements_of(subsystem: Subsystem, rows: [(Priority, Str, List<Int>)]) -> List<Requirement> {
  List.filled_by(rows.size, at => {
    (priority, title, numbers) = rows[at]
    id = "{subsystem.code}-{(at + 1).zero_pad(2)}"
    Requirement { id, title, subsystem, priority, tests: numbers.map(test_numbered) }
  })
}

fn test_numbered(number: Int) -> Test {
  tests.first_where(test => test.number == number) else panic("no test has this number")
}

fn change(number: Int, build: Build, title: Str, touches: List<Text>) -> Change {
  Change { id: "CHG-{number}", title, build, touches }
}

fn campaign(build: Build, passes: [Int], failures: [Int] = []) -> List<Run> {
  passes.map(test => Run { test, build, outcome: :passed })
    + failures.map(test => Run { test, build, outcome: :failed })
}
