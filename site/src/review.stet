// What the board is looking at.
import ./board
import ./builds { BuildId }
import ./focus { Focus, Source }
import ./logbook
import ./mission { Build, Requirement, Subsystem }

var chosen = logbook.id_of(logbook.latest)
var chosen_filter = Focus {}

// The build that brought the filter's change, if it has one.
var filter_build: BuildId? = none

var opened_id: Text? = none

// A build can be withdrawn at any time, by another tab too, and its changes go with it.
pub live build_id = if logbook.has_build(@chosen) { @chosen } else { logbook.id_of(logbook.latest) }
pub live build = @build_id.number

pub live filter = if @filter_build is some(it) and not logbook.has_build(it) {
  Focus { ..@chosen_filter, source: none }
} else {
  @chosen_filter
}

// A tab that has fallen back on the latest build stays there when another is added.
task keep_build {
  restart on @build_id

  @chosen = @build_id
}

// Every requirement's verdict, for each build from the first.
live history = List.filled_by(logbook.latest, at => board.judge(logbook.records, at + 1))

pub live verdicts = @history[@build - 1]
pub live opened = @verdicts.first_where(verdict => verdict.requirement.id == @opened_id)
pub live in_view = @filter.narrow(logbook.records, @verdicts)
pub live tally = board.tally(@in_view)
pub live trend = @history.map(verdicts => board.tally(@filter.narrow(logbook.records, verdicts)))

// A chart that sets one of the filters follows only the other, so its other choices stay useful.
pub live in_subsystem = Focus { subsystem: @filter.subsystem }.narrow(logbook.records, @verdicts)
pub live in_reach = Focus { ..@filter, subsystem: none }.narrow(logbook.records, @verdicts)

pub fn choose_build(number: Build) {
  if 1 <= number <= logbook.latest { @chosen = logbook.id_of(number) }
}

pub fn toggle_subsystem(subsystem: Subsystem) {
  @chosen_filter.subsystem = if @filter.subsystem == subsystem { none } else { subsystem }
}

pub fn toggle_source(source: Source) {
  @chosen_filter.source = if @filter.source == source { none } else { source }
  @filter_build = if source is :change(change) { logbook.id_of(change.build) } else { none }
}

pub fn clear_filter() { @chosen_filter = Focus {} }

pub fn open_requirement(requirement: Requirement) { @opened_id = requirement.id }

pub fn close_requirement() { @opened_id = none }
