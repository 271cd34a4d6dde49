// The figures that the charts show.
import ./evidence { Status }
import ./mission { Build, Mission, Requirement }

pub data Verdict { requirement: Requirement, status: Status }

// Each requirement gets exactly one status.
pub fn judge(mission: Mission, build: Build) -> List<Verdict> {
  claim result.size == mission.requirements.size
  claim every at, requirement in mission.requirements {
    result[at] == Verdict { requirement, status: evidence.status(mission, requirement, build) }
  }

  mission.requirements.map(requirement => {
    Verdict { requirement, status: evidence.status(mission, requirement, build) }
  })
}

pub data Tally { proven: Int, stale: Int, failed: Int, untested: Int }

// Each requirement is counted exactly once, under its own status.
pub fn tally(verdicts: [Verdict]) -> Tally {
  claim result.proven + result.stale + result.failed + result.untested == verdicts.size
  claim every status: Status {
    result.of(status) == verdicts.count(it => it.status == status)
  }

  Tally {
    proven: verdicts.count(it => it.status == :proven),
    stale: verdicts.count(it => it.status == :stale),
    failed: verdicts.count(it => it.status == :failed),
    untested: verdicts.count(it => it.status == :untested),
  }
}

pub fn Tally.of(self, status: Status) -> Int {
  match status {
    :proven => @proven
    :stale => @stale
    :failed => @failed
    :untested => @untested
  }
}

pub fn Tally.total(self) -> Int { @proven + @stale + @failed + @untested }

// How many look fine to someone who reads only each test's last result.
pub fn Tally.passing_on_paper(self) -> Int { @proven + @stale }

pub fn Tally.summary(self) -> Text {
  Status.all.map(status => "{@of(status)} {status.name}").join(", ")
}

// Confidence is the share of the requirements' points that proven ones hold.
pub data Confidence { held: Int, possible: Int }

pub fn confidence(verdicts: [Verdict]) -> Confidence {
  claim result.held == points_of(verdicts.filter(it => it.status == :proven))
  claim result.possible == points_of(verdicts)
  claim (result.held == result.possible) == every it in verdicts { it.status == :proven }

  Confidence {
    held: verdicts.sum(it => if it.status == :proven { it.requirement.priority.points } else { 0 }),
    possible: verdicts.sum(it => it.requirement.priority.points),
  }
}

spec fn points_of(verdicts: [Verdict]) -> Int { verdicts.sum(it => it.requirement.priority.points) }

pub fn Confidence.plus(self, points: Int) -> Confidence {
  Confidence { ..self, held: @held + points }
}

// This rounds down, so it never shows 100 while anything is unproven.
pub fn Confidence.percent(self) -> Int {
  claim if 0 <= @held < @possible { 0 <= result < 100 }
  claim if @held >= 0 and @possible > 0 {
    result * @possible <= @held * 100 < (result + 1) * @possible
  }

  if @possible == 0 { 0 } else { @held * 100 / @possible }
}
