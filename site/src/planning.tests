// The rules are proved, but no proof says which values the page gives them. So these tests keep
// their own account of what the board has chosen, and hold the page to it after every step.
import random
import test_tabs { BrowserTab, css, open_tab, wait }
import ./evidence { Status }
import ./focus { Focus }
import ./kestrel
import ./mission { Build, Change, Mission, Outcome, Run, Subsystem, Test }
import ./pages
import ./reruns

with test_tabs

// This picks a row of a list, counting around again if the list is shorter.
type Pick = Size

type Step =
  | choose_build(Build)
  | toggle_subsystem(Subsystem)
  | toggle_change(Pick)
  | set_hours(Size)
  | set_aside(Pick)
  | bring_back(Pick)
  | flip_mark(Pick)  // By the switch on its sheet.
  | remove_mark(Pick)
  | record(Pick, Outcome)
  | take_back(Pick)
  | add_build(modules: List<Pick>)  // It has a change for each.
  | withdraw
  | reload

data Account {
  build: Build = 12,
  focus: Focus = Focus {},
  hours: Size = 24,
  set_aside: List<Int> = [],
  marked: List<Text> = [],
  results: List<(Test, Run)> = [],
  latest: Build = 12,
  changes: List<Change> = kestrel.records.changes,
}

fn Account.question(self) -> Question {
  runs = kestrel.records.runs + @results.map(((_, run)) => run)
  mission = Mission { ..kestrel.records, changes: @changes, runs }
  Question { mission, build: @build, focus: @focus, set_aside: @set_aside, marked: @marked }
}

fn Account.forecast(self) -> forecast.Forecast { Forecaster(@question()).forecast(@hours) }

fn Account.in_view(self) -> List<mission.Requirement> {
  records = @question().mission
  records.requirements.filter(requirement => @focus.admits(records, requirement))
}

fn pick<T: Copy>(items: [T], at: Pick) -> T? {
  if items.is_empty() { none } else { items[at % items.size] }
}

fn Account.take_step(edit self, tab: BrowserTab, step: Step) {
  match step {
    :choose_build(build) => {
      if build > @latest { return }
      tab.click("Build {build}")
      @build = build
    }
    :toggle_subsystem(subsystem) => {
      tab.click(css(".subsystem", text: subsystem.label))
      @focus.subsystem = if @focus.subsystem == subsystem { none } else { subsystem }
    }
    :toggle_change(at) => {
      change = pick(@changes.filter(it => it.build <= @build), at) else return
      tab.click("{change.id} {change.title}")
      @focus.source = if @focus.source == some(:change(change)) { none } else { :change(change) }
    }
    :set_hours(hours) => {
      pages.slide_hours(tab, hours)
      @hours = hours
    }
    :set_aside(at) => {
      test = pick(@forecast().proposal.tests, at) else return
      tab.click("Plan without {test.id()}")
      @set_aside.push(test.number)
    }
    :bring_back(at) => {
      number = pick(@set_aside, at) else return
      tab.click("Bring back {mission.test_id(number)}")
      @set_aside.retain(other => other != number)
    }
    :flip_mark(at) => {
      requirement = pick(@in_view(), at) else return
      id = requirement.id
      pages.mark(tab, id)
      if @marked.has(id) { @marked.retain(other => other != id) } else { @marked.push(id) }
    }
    :remove_mark(at) => {
      if @marked.is_empty() { return }
      tab.click("Remove the mark from {@marked.remove(at % @marked.size)}")
    }
    :record(at, outcome) => {
      test = pick(@forecast().proposal.tests, at) else return
      tab.click("{test.id()} {outcome.name}")
      @results.push((test, Run { test: test.number, build: @build, outcome }))
      @hours -= test.hours
    }
    :take_back(at) => {
      if @results.is_empty() { return }
      (test, run) = @results.remove(at % @results.size)
      tab.click("Take back {test.id()} {run.outcome.name} on build {run.build}")
      @hours += test.hours
    }
    :add_build(modules) => @add_build(tab, modules)
    :withdraw => @withdraw(tab)
    :reload => {
      tab.reload()
      @build = @latest
      @focus = Focus {}
    }
  }
}

// The form's cost has to be the difference between the two builds, as they're judged afterward.
fn Account.add_build(edit self, tab: BrowserTab, modules: [Pick]) {
  pages.press(tab, "Add a build")
  for at, picked in modules {
    module = pick(kestrel.records.uses.keys(), picked) else panic("Kestrel has modules")
    if at > 0 { pages.press(tab, "Add another change") }
    pages.enter_change(tab, at + 1, "Fix", [module])
    id = "CHG-{101 + @changes.size}"
    @changes.push(Change { id, title: "Fix", build: @latest + 1, touches: [module] })
  }

  (named, words) = (tab.texts(css(".cost li")), tab.texts(css(".cost p")))
  tab.click("Add the build")
  (before, records) = (@latest, @question().mission)
  @latest += 1
  @build = @latest

  lost = records.requirements.filter(it => {
    evidence.status(records, it, before) != evidence.status(records, it, before + 1)
  })

  due = records.tests.filter(test => {
    lost.any(it => it.tests.has(test))
      and evidence.of_test(records, test, before + 1).status() != :proven
  })

  expect named == lost.map(it => it.id)
  expect lost.is_empty() or words[0].contains(" take {due.sum(test => test.hours)} h ")
  for test in records.tests {
    expect words[1].contains(test.id())
      == (reruns.is_awaiting_fix(records, test, before)
        and not reruns.is_awaiting_fix(records, test, before + 1))
  }
}

fn Account.withdraw(edit self, tab: BrowserTab) {
  if @latest == 12 { return }
  pages.press(tab, "Withdraw build {@latest}")
  if @results.any(((_, run)) => run.build == @latest) { return }
  tab.click("Withdraw it")
  if @focus.source is some(:change(change)) and change.build == @latest { @focus.source = none }
  @latest -= 1
  @build = min(@build, @latest)
  @changes = @changes.filter(change => change.build <= @latest)
}

fn Account.expect_on(self, tab: BrowserTab) {
  expect tab.value("Build") == "{@build}" and pages.build_count(tab) == @latest
  records = @question().mission
  statuses = @in_view().map(requirement => evidence.status(records, requirement, @build))
  expect pages.totals(tab)
    == Status.all.map(status => "{statuses.count(it => it == status)}").join(" ")

  due = @forecast()
  tests = due.proposal.tests.sorted_by(test => test.number)
  percents: List<Text> = ["{due.now.percent()}%", "{due.after.percent()}%"]
  expect pages.hours(tab) == "{@hours}"
  expect tab.texts(css(".rerun b")) == tests.map(test => "{test.id()} {test.title}")
  expect tab.texts(css(".confidence b")) == percents[..if tests.is_empty() { 1 } else { 2 }]
  expect tab.texts(css(".left-over .requirement-link")).sorted()
    == due.left_over.map(it => it.requirement.id).sorted()

  expect pages.marked(tab)
    == records.requirements.map(it => it.id).filter(id => @marked.has(id)).join(" ")
  missed = due.left_over.filter(it => @marked.has(it.requirement.id))
  for (selector, lacks_hours) in [(".shortfall", true), (".blocked", false)] {
    warning = tab.texts(css(selector)).join("")
    expect records.requirements.filter(it => warning.contains(it.id))
      == missed.filter(it => it.needs().is_empty() != lacks_hours).map(it => it.requirement)
  }
}

fn play(steps: [Step]) {
  tab = open_tab("/")
  var account = Account {}
  for step in steps {
    account.take_step(tab, step)
    wait(1s)  // Or the next click might be taken for half of a double click.
    account.expect_on(tab)
  }
}

test "the plan follows the build, the filters, the tests set aside and the hours, all at once" {
  play([
    :set_aside(1), :record(0, :passed), :record(2, :failed), :choose_build(10), :toggle_change(6),
    :toggle_subsystem(:propulsion), :set_hours(9), :record(0, :passed), :set_aside(0),
    :take_back(1), :bring_back(0), :reload,
  ])
}

// A few long sessions get further than many short ones, for the same time.
test "the page agrees with the account, whatever the board does" {
  set_time_limit(2m)
  var dice = random.new(each(1..=8))
  play(List.filled_by(25, _ => {
    at = dice.below(20)
    match dice.below(12) {
      0 | 1 => Step.choose_build(1 + at % 12)
      2 => :toggle_subsystem(Subsystem.all[at % Subsystem.all.size])
      3 => :toggle_change(at)
      4 => :set_hours(2 * at)
      5 => :set_aside(at)
      6 => :bring_back(at)
      7 | 8 => :record(at, :passed)
      9 => :record(at, :failed)
      10 => :take_back(at)
      else => :reload
    }
  }))
}

test "the page agrees with the account as builds come and go" {
  set_time_limit(3m)
  var dice = random.new(each(1..=4))
  play(List.filled_by(20, _ => {
    at = dice.below(26)
    match dice.below(12) {
      0 | 1 | 2 => Step.add_build(List.filled_by(1 + at % 2, _ => Size(dice.below(26))))
      3 | 4 => :withdraw
      5 => :choose_build(11 + at % 3)
      6 => :toggle_change(20 + at % 3)
      7 => :record(at, :passed)
      8 => :record(at, :failed)
      9 => :take_back(at)
      10 => :set_aside(at)
      else => :reload
    }
  }))
}

test "the page agrees with the account as marks come and go" {
  set_time_limit(3m)
  var dice = random.new(each(1..=6))
  play(List.filled_by(25, _ => {
    at = dice.below(48)
    match dice.below(14) {
      0..=4 => Step.flip_mark(at)
      5 => :remove_mark(at)
      6 => :choose_build(1 + at % 12)
      7 => :toggle_subsystem(Subsystem.all[at % Subsystem.all.size])
      8 | 9 => :set_hours(at / 2)
      10 => :set_aside(at)
      11 => :record(at, :passed)
      12 => :record(at, :failed)
      else => :reload
    }
  }))
}

// The page plans again after each result, and may change its mind between equally good plans.
test "passing whatever is proposed next ends at the confidence that was first forecast" {
  (build, hours) = each((12, 40), (5, 17), (3, 9))
  tab = pages.open_with(rig.Rig { marked: each([], ["GNC-03", "PWR-06", "PLD-04"]) })
  tab.click("Build {build}")
  pages.slide_hours(tab, hours)
  promised = tab.texts(css(".confidence b"))[1]
  while tab.texts(css(".rerun b")).last() is some(name) {
    tab.click("{name[..4]} passed")
    wait(1s)
  }

  expect tab.texts(css(".confidence b")) == [promised]
}
