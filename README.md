# Test Evidence Gone Stale

A release dashboard for Kestrel, a made-up lunar lander. On paper, 42 of its 48 requirements have passed. The page works out that only 20 still rest on valid results, shows which changes undid the rest, and proposes the reruns that win back the most in the hours left on the test rig.

It's a web page with no server, written in Stet. Stet's pages are experimental, and this one has been tried only in Chromium.

    stet run --watch     # serves it at http://127.0.0.1:8080, and needs Node 22.15 or later
    stet test --scripts  # some of the tests need Chromium, and the scripts need Python 3 too
    stet prove
    stet release         # writes the site to site/dist

## Using it

- **Choose a build** in the top bar, or by its column. Everything is judged as of that build.
- **Click a change or a subsystem** to filter the charts, the tables and the plan. Try the one-line fix for clock rollover.
- **Click a tile** to trace a requirement through its tests and modules to the changes that they missed.
- **Set the hours left** under Reruns. Mark a rerun as passed or failed, or plan without it, and the page plans again. The browser keeps all of this, and each result can be taken back.
- **Mark a requirement as "Must prove"** on its evidence sheet, and the plan takes its reruns first. The marks are listed under Reruns, and can be removed there.
- **Record any test** under Tests, whatever its status. The result is listed with the others under Reruns.
- **Click a module** under Modules to see what changing it now would cost.
- **Add a build** under Changes, and see first what it would cost. The latest one can be withdrawn there too.
- **Start over** under Reruns, which is offered whenever the browser keeps anything. It forgets added builds and marks too.

## Presses and swipes

- **A double press acts once.** A second tap or click within half a second, anywhere on the place where a button stood, does nothing to whatever has moved there. Passed and Failed also record once if they stay put, and for two keys. Other buttons that stay put, such as a filter, hear both.
- **On a slow device,** the half second runs from when the page showed what the first press did. A press a second later acts as usual, unless the page still hadn't shown that.
- **Typed hours count first.** If a button is pressed before Enter, the hours are saved, and then that button acts, even if they move it or take it out of the plan. A result that no longer fits is refused with the usual message.
- **Scrolling never changes what's saved.** A finger sets the hours only by dragging the slider sideways, by 16 px or more. A plain tap on its track does nothing. The mouse and the keys set them as on any slider.

## What's shown

- **The plan's list** has exactly the reruns that the forecast counts, each once, and their hours add up to the forecast's. It has no pages, in any order or on any screen.
- **A line of history** names the first five changes that a test missed, and counts the rest. The evidence sheet traces them all.
- **On a phone, the Changes panel** is at most 450 px tall, whatever the builds hold. It scrolls sideways, with a build's changes two to a column, and downward too if long titles need it. Touch and the keyboard both reach every change.
- **A figure that the edge cuts,** in the chart or above a strip, is hidden until it's scrolled wholly into view, so that 12 can't be read as 2.

## Must prove

- **The plan** takes the reruns that the marked requirements need first, and spends the rest of the hours by points. The forecast, the curve and the offer of more hours all follow that plan. Any number of requirements can be marked.
- **A mark holds for every build.** On a proven requirement it asks for no reruns, and stays in case that one goes stale.
- **A mark changes no plan** if the filter leaves its requirement out, or if that has no tests, or needs a test which awaits a fix or is set aside.
- **Every marked requirement in view** is proven, or would be by the plan, or is named in a warning under Reruns, even if the plan is empty. One warning names those that reruns can't prove, each with its usual reason. The other names those that lack hours, and if both show, it says that its hours are for the other marks.
- **Marks are kept** as set-aside tests are: after a reload, between tabs, and as far as they can be read from damaged text. Text that was saved before there were marks opens with none, and with no notice.
- **What never happens.** A mark never changes a status, the confidence now, a requirement's points or the cost of a new build. With nothing marked, the plan goes by points alone. No other plan that fits and proves the same marked requirements restores more points, or as many in less time.

The owner has accepted these answers.

- **What if the marked requirements don't all fit?** The plan still fits the hours, as the brief demands. It proves those marked ones that hold the most points between them, whatever order they were marked in, and spends what's left as usual. It books no test for the sake of one that it can't finish. A warning names those that are left out, and the hours that all of them need.
- **Can more hours lower the forecast?** Yes. The curve can step down where a marked requirement first fits, and displaces others. The hours that are offered are still the fewest whose plan ends higher than the present one.
- **What if a saved mark names no requirement of Kestrel's?** It's damage, so it's left out and shown in the notice. So is a list of marks whose name is damaged. If the whole list has been cut out, the text looks like an earlier release's, and gets no notice.

## Added builds

- **Adding.** A build has one to ten changes. Each has a title of 1 to 80 characters, after trimming, and touches one or more of the map's modules. The build takes the next number, up to 40, and today's local date, and its changes take the next numbers from CHG-121. It spends no hours, and can't be edited. The page then chooses it, and always opens on the latest build.
- **The cost.** The form names the proven requirements that would turn stale, the hours of reruns to prove those again, and the failed tests that would no longer await a fix. That's judged on the latest build and all the requirements, whatever is chosen or set aside, and it's exactly what adding the build then does.
- **Withdrawing.** The latest build, if the board added it, can be withdrawn after a yes, unless a result is recorded on it. Its numbers are then free again. A tab that had chosen it moves to the latest build, and a filter on one of its changes is removed.
- **What never happens.** Adding or withdrawing a build never changes a status or a plan on an earlier one, and adding never proves a requirement or clears a failure. A yes or a result that was meant for a withdrawn build does nothing to a new one with its number.
- **Damage.** A saved build that can't be read, or that breaks these rules, is left out with every later one. So is any result for a build that then doesn't exist. The notice shows them all, and the hours stay as saved.

## Where the brief is silent

The owner has accepted these answers.

- **Which status wins?** Failed, then untested, then stale. A requirement with no tests is untested.
- **How long does a failure stand?** On its build and later ones, until a pass answers it, even if a fix has landed. The pass must be on the failure's build or a later one, and must either have been made after the failure, or have seen a change that the test depends on and that the failure didn't see. The board's results were made after Kestrel's own, in the order entered. Where several failures stand, the page goes by the one on the highest build. A test's history still shows an overruled pass on its build, on a line of the failed color.
- **What does a test depend on?** The modules that it exercises, and all that those use, however deep.
- **What is "after"?** A run on a build has seen that build's changes, and says nothing about earlier builds. Of two runs on one build, the later counts.
- **What is confidence?** The share of points that proven requirements hold, rounded down. A critical one has 5 points, a major one 3 and a minor one 1. So several lesser requirements can outweigh a critical one, and half of a requirement's tests earn nothing.
- **Which tests can be proposed?** Stale ones, those never run, and failed ones whose code has changed since. One that has already failed on this same code is not. The forecast supposes that every rerun passes.
- **How is time counted?** There's one rig, booked in whole hours up to 999. A recorded run spends its hours whether it passes or fails, and counts for the chosen build. Taking it back returns them, as far as 999. If they don't fit, nothing is recorded. A test that's set aside can be recorded, and stays set aside.
- **When are two tests the same?** When they have the same number, whatever their titles. Records are refused if they give one number two lengths or two lists of modules, name a test that isn't listed, or name it twice for one requirement.
- **What if the saved text is damaged?** Every result, mark and set-aside test that can still be read is kept, and so are the hours. A notice shows the rest in full until it's dismissed, which erases it. Damage includes a result or a set-aside test with a number that Kestrel doesn't have, and a top-level field with a name that no release has saved. A result that's left out doesn't return its hours. Hours that are missing or can't be read go back to 24. Text that isn't JSON at all, or that repeats a top-level field, costs everything, with a notice. There's no notice for damage that turns one valid number into another, such as T-04 into T-05, or for a missing list of earlier notices, which the first release didn't save.
- **What is a character of a title?** A Unicode code point. So é or a plain emoji counts once, and a flag twice.
- **What if a build's cost changes unseen,** as in a tab that was asleep while another saved? The build isn't added. The form shows the new cost, and can be sent again.
- **Does a tab follow a build that another tab adds?** It lists the build, but stays on the one that it had chosen, so that a result doesn't land on the wrong one.
- **What if a module's name is typed, but not picked?** The form asks for it to be picked or deleted, and adds nothing.
- **How are 40 builds shown?** The chart and each strip scroll sideways, to the chosen build.

## Known limits

- A browser that's killed can lose the last minute of saves.
- If two tabs save within a few milliseconds, one change may be lost, since all that's saved is one value with no lock.
- After a failed save, a tab stops saving if another tab saves. It keeps its alert.
- If a tab of the release before marks is left open across an upgrade, it refuses to save, and says so. That release drops the marks only if it's loaded afresh and then saves. The release before added builds does the same to those too. Reload open tabs after an upgrade.
- Escape closes the build form without asking, and loses what was typed.
- A change's title of just a zero-width space is accepted.
- With forced colors, the status bar, the dots on critical tiles and all but the chosen column of the chart vanish.
- On a phone with two filters, the top bar can cover a control that Shift+Tab reaches.

## The rules, and how they're checked

The files are in site/src.

### Proved

These hold for any records that agree about each test, and not just Kestrel's. Those about added builds and saving hold for Kestrel's records, with anything that the board adds.

A requirement is *in view* if the filter keeps it. *Other reruns* are any that fit the hours, of tests that aren't set aside or awaiting a fix. A *command* is one change to what's saved, such as recording a result or marking a requirement.

| Proved | Where |
|-|-|
| A requirement is proven exactly when it has tests, all of them last passed after the latest change to anything that they depend on, and no failure of theirs stands. | evidence.stet |
| A requirement is failed exactly when a failure of one of its tests stands. If several stand, the test shows the one on the highest build. | evidence.stet |
| A test depends on just the modules that a chain of uses leads to, however deep or circular. The chain that explains a stale test is a real one. | modules.stet |
| The changes that a test missed are exactly those in the build that reach it and came after the highest build that it has run on. | evidence.stet |
| A requirement is never proven while one of its tests depends on a change that none of its passes has seen. An earlier pass never hides a newer failure of the same code, on the failure's build or any later one. | proofs/harms.stet |
| Every requirement has exactly one status, and is counted once, under that status. | board.stet |
| Confidence is the share of points that proven requirements hold, rounded down. | board.stet |
| A filter keeps exactly the requirements of its subsystem that have a test which depends on its module, or on one that its change touches. It never alters a status, or hides a requirement that the change outdated. | focus.stet, proofs/harms.stet |
| Each change's counts, of the requirements that it reaches and that it leaves stale, are exact. | focus.stet |
| For a given build, filter, set-aside tests, marks and hours, the proposed reruns fit, and no test number is listed or counted twice. Each is needed by a requirement in view, and none is set aside or awaits a fix. | forecast.stet |
| No other reruns win more points for the marked requirements in view. So if there's time for all those that reruns can prove, the plan proves them all. If there isn't, it may leave out one that would fit by itself. | forecast.stet, proofs/promises.stet |
| No other reruns that prove the same marked requirements restore more points in view, or as many in less time. So with nothing marked, no plan is better. | forecast.stet, proofs/promises.stet |
| A mark never changes the confidence now. It changes no plan if its requirement is proven, is filtered out or can't be proven by reruns. | proofs/promises.stet |
| The marks to warn of are exactly those on requirements in view that aren't proven, and wouldn't be by the plan. The hours are blamed for one exactly when reruns could prove it. | forecast.stet |
| The offer of more hours is the fewest whose plan would restore more points, which may not be the fewest that would prove a marked requirement. There's no offer only if no plan for up to 999 hours would restore more. With nothing marked, no choice of tests that can be proposed would do so sooner. | forecast.stet |
| The plan names exactly the requirements that it would prove, and those that it would leave. | forecast.stet |
| The rig has time to record every proposed rerun, and once they have all passed, the confidence is exactly what was forecast. | proofs/rehearsal.stet |
| Reruns are ruled out for a requirement only if it has no tests, or needs one that awaits a fix or is set aside. | reruns.stet |
| If the tests that a requirement is said to need all pass, it becomes proven. | proofs/harms.stet |
| The command to record a result is accepted exactly when its test is Kestrel's, its hours fit and its build still exists, and spends just those hours. Taking it back removes just that result, and returns just its hours, as far as 999. | rig.stet |
| A build is added only at its true cost. That names exactly the proven requirements that turn stale, the hours of their tests that need a rerun, each counted once, and the tests that no longer await a fix. | cost.stet, proofs/next_build.stet, proofs/rehearsal.stet |
| An added build has the statuses of the one before it, except that proven may turn stale. So it proves nothing and clears no failure. | proofs/next_build.stet, proofs/rehearsal.stet |
| Adding or withdrawing a build changes no status on an earlier build, and no plan there, for any filter, set-aside tests, marks and hours. | proofs/next_build.stet, proofs/rehearsal.stet |
| An added build takes the next number, and its changes the next numbers in order. Only the latest can be withdrawn. | rig.stet, builds.stet |
| After any command, and whatever text was saved, each result is for a build that exists, and never for a withdrawn one that had its number. Each result and set-aside test is for one of Kestrel's tests, and each mark is on one of its requirements. | rig.stet, salvage.stet, proofs/harms.stet |
| The text that the page saves is read back unchanged. Text that can't be read as a whole always leaves a notice to show. | salvage.stet |
| Each command changes only the saved parts that it's about, and erases only the result, the set-aside test, the mark, the notices or the build that it names. So a mark leaves alone the results and builds, from which statuses and costs are worked out. | rig.stet |
| The page saves only to apply a command or to start over. It starts over, or withdraws a build, only after a yes to a question. | app.stet |

### Where the proofs stop

- Finding dependencies, judging a status and filtering are proved to end without a panic, and planning is proved to end. The search's sums of hours and points, the extra weight that it gives to marks, and the percentage, are checked for overflow at run time. No proof covers running out of memory, or says how long a call takes.
- The proofs start from the values that the rules are given. That the page gives them the board's current choices, and draws their answers, is only tested.
- No proof says that a click is heard, or that the browser keeps what's saved. A crash or two tabs saving at once can lose a result.
- Damage that leaves the text readable is outside the proof about notices. That missing hours, results or set-aside tests get a notice is only tested, and so is the notice for an unknown field. A number that has become another valid one, or a list of builds or marks that has been cut out whole, may get none.
- The proofs take names as they're written. A change to a misspelled module would reach no test, and an id that two requirements share would have two statuses. kestrel.tests checks that Kestrel has neither.
- A build's stamp is a random UUID, which tells it from a withdrawn one with its number. That no two are the same is assumed.
- The proofs don't say that the form accepts a good build and refuses a bad one, or that a build with no results can be withdrawn. Those are only tested.
- The claims about saving assume Stet's experimental model of a page. That each control sends the right command, and that saving does nothing but apply it, is only tested, in logbook.tests.

### Checked when records are made

That the records agree about each test is a `where` on `Mission`. Kestrel's are checked as the page is built, so a contradiction stops the build. So does a run or a change of Kestrel's after build 12.

### Only tested

- **The state that feeds the rules.** planning.tests plays random sessions, keeps its own account of the added builds, the chosen one, filters, set-aside tests, marks, results and hours, and after each step compares the page with what the proved rules give for that account. It also passes whatever is proposed next, as the page plans again, and ends at the first forecast.
- **The plan's list.** That the forecast counts each rerun once and adds up their hours is proved, but that the list shows them all is only tested. rerun_table.tests compares it with drawn plans of up to all 36 tests, in every order, on a laptop and a phone.
- **Marks:** that the warnings name the marks that the rules give them, their reasons and hours, that the curve follows the plan, and that the switch and the list fit a phone and work by keyboard. forecast.tests compares the plan, the offer and the warning's hours with trying every set of tests. It also checks that with nothing marked, ties on Kestrel's builds are broken as the search breaks them by points alone.
- **All that the page draws and says.** The other page tests compare it with figures that were worked out separately.
- **Storage:** two tabs, reloads, storage that is full, which parts of damaged text are kept, and that the rest are named and shown in the notice.
- **Added builds:** the form's limits and messages, that it sends the cost that it shows, the date, that a yes or a result is sent for the build that was on the screen, and where a tab goes when its build is withdrawn.
- **Size:** that the form fits a phone and works by keyboard, that the chosen one of 40 builds is in view, that no figure in the chart or a strip shows cut, and that a phone's Changes panel keeps to its height and can be swiped and tabbed through. site/test/largest.py times the built page with 280 added changes, nothing proven and up to all 48 requirements marked. Choosing a build, recording a result or flipping a mark takes at most about a quarter of a second, and has to take under one.
- **Recording:** that the keyboard reaches Passed and Failed for every test, and that they fit a phone.
- **Double presses:** presses.tests compares two presses, at far and drawn points of each kind of button, with one. site/test/slow_presses.py tries them with the processor slowed, and with the page frozen. Touch is emulated in both.
- **A press after typing the hours:** presses.tests compares what each kind of button then saves with the proved commands.
- **Swipes:** payoff.tests starts slanted ones along the slider and on the plan's other controls, and checks that nothing is saved, even while the finger is down.
- **The keyboard's focus,** which never passes from one of the plan's commands to another when a row goes. site/test/focus_ring.py checks in pictures that its ring is clear on each kind of button under the top bar, faded or not.
- **Smaller figures:** the hours that sharing saves, the quickest gain, a module's price, and that an explaining chain is the shortest.

The search is exact, so its time can grow steeply if many tests are shared between requirements that are far apart in the list. On Kestrel's hardest build, it and the redraw take about a tenth of a second. With the same requirements shuffled and no test yet run, it hadn't finished after 15 seconds, so keep requirements that share tests together.

## The code

- **The rules** have no vars or views. They're the files above, with mission.stet for the types and layers.stet for the map's layout. kestrel.stet has the made-up records, and proofs/ has the longer proofs.
- **The state** is in review.stet (the chosen build and the filter), logbook.stet (what's saved) and planning.stet.
- **The views** start from app.stet, and most have a style sheet beside them. presses.stet guards all their buttons against double presses.

The page uses Stet's look, data_table, tabs, dialog, combobox, toasts, tooltips and icons. It leaves these parts:

- tree_view, since a module has several users, so the modules aren't a tree.
- zoomable, since the map fits a laptop whole, and scrolls on a phone.
- combobox for choosing a build, since forty fit a plain select. The form picks modules with its MultiSelect.
- undo, since results are taken back in any order, and after a reload.
- sortable, panes and shortcuts, since nothing is put in order or resized, and there are few commands.
