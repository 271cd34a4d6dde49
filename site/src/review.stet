// What the board is looking at.
import ./board
import ./focus { Focus, Source }
import ./kestrel
import ./logbook
import ./mission { Build, Requirement, Subsystem }

pub var build: Build = kestrel.latest_build
pub var filter = Focus {}
var opened_id: Text? = none

// Every requirement's verdict, for each build from the first.
live history = kestrel.builds.map(build => board.judge(logbook.records, build))

pub live verdicts = @history[@build - 1]
pub live opened = @verdicts.first_where(verdict => verdict.requirement.id == @opened_id)
pub live in_view = @filter.narrow(logbook.records, @verdicts)
pub live tally = board.tally(@in_view)
pub live trend = @history.map(verdicts => board.tally(@filter.narrow(logbook.records, verdicts)))

// A chart that sets one of the filters follows only the other, so its other choices stay useful.
pub live in_subsystem = Focus { subsystem: @filter.subsystem }.narrow(logbook.records, @verdicts)
pub live in_reach = Focus { ..@filter, subsystem: none }.narrow(logbook.records, @verdicts)

pub fn choose_build(chosen: Build) {
  if kestrel.builds.has(chosen) { @build = chosen }
}

pub fn toggle_subsystem(subsystem: Subsystem) {
  @filter.subsystem = if @filter.subsystem == subsystem { none } else { subsystem }
}

pub fn toggle_source(source: Source) {
  @filter.source = if @filter.source == source { none } else { source }
}

pub fn clear_filter() { @filter = Focus {} }

pub fn open_requirement(requirement: Requirement) { @opened_id = requirement.id }

pub fn close_requirement() { @opened_id = none }
