// What the board is looking at.
import ./board
import ./kestrel

pub var build = kestrel.latest_build

pub live verdicts = board.judge(kestrel.records, @build)
pub live tally = board.tally(@verdicts)
