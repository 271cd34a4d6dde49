// What the board is looking at.
import ./board
import ./kestrel
import ./mission { Build }

pub var build: Build = kestrel.latest_build

// Every requirement's verdict, for each build from the first.
live history = kestrel.builds.map(build => board.judge(kestrel.records, build))

pub live verdicts = @history[@build - 1]
pub live tally = board.tally(@verdicts)
pub live trend = @history.map(verdicts => board.tally(verdicts))

pub fn choose_build(chosen: Build) {
  if kestrel.builds.has(chosen) { @build = chosen }
}
