# Test Evidence Gone Stale

This is a release dashboard for Kestrel, a made-up lunar lander. A test that passed before the code last changed no longer proves anything. The page shows a release board which requirements still rest on valid results, which changes undid the rest, and which reruns would win back the most in the hours left on the test rig.

It's a web page with no server, written in Stet, and it keeps the board's work in the browser. Stet's pages are experimental, and this one has been tried only in Chromium.

## Try it

You need Stet, and Node 22.15 or later. Run this in the project's folder, and open http://127.0.0.1:8080.

    stet run --watch

If you've used the page before, click **Start over** under Reruns, and then **Forget them**.

1. The first screen says "On paper, 42 of 48 requirements passed. Build 12 has proof for 20." Of the others, 22 are stale, 3 have failed and 3 are untested.
2. Find Guidance's row of tiles, and click the fourth, which is GNC-04. Its evidence sheet shows that the test T-03 "Passed on build 10, before CHG-117", so the requirement is stale. Close the sheet.
3. Scroll down to Reruns, type 20 in **Hours left on the rig**, and press Enter. The plan is now T-01, T-03, T-11, T-12 and T-27, which would raise the confidence from 41% to 65%.
4. Suppose that T-03 has been rerun, and click **Passed** on its row. The rig now has 17 hours, GNC-04 is among 22 proven requirements, and the confidence is 45%. The page plans again, and lists "T-03 passed on build 12" below the plan, where you can take it back.

You can also choose an earlier build, click a change or a subsystem as a filter, or mark a requirement as "Must prove" on its sheet. Under Tests you can record any test, under Modules you can see what changing one would cost, and under Changes you can add a build.

## The rules

### Evidence

- Everything is judged as of the chosen build. A filter by subsystem, change or module applies to the charts, the tables and the plan, and the requirements that it keeps are *in view*.
- A requirement is proven only if all its tests last passed after the latest change to anything that they depend on. A test depends on the modules that it exercises and all that those use, however deep.
- Every requirement has exactly one status. Failed comes first, then untested, and then stale. A requirement with no tests is untested.
- A run has seen its own build's changes, and says nothing about earlier builds. Of two runs on one build, the later counts. The board's results come after Kestrel's own, in the order that they were entered.
- A failure stands on its build and later ones until a pass answers it, even if a fix has landed. That pass must be on the failure's build or a later one. It must also have been made after the failure, or have seen a change that the test depends on and that the failure didn't see. If several failures stand, the page goes by the one on the highest build. A test's history still shows an overruled pass, on a line of the failed color.
- Confidence is the share of points that proven requirements hold, rounded down. A critical one has 5 points, a major one 3 and a minor one 1. So several lesser ones can outweigh a critical one, and half of a requirement's tests earn nothing.
- Two tests are the same if they have the same number, whatever their titles. Records are refused if they give one number two lengths or two lists of modules, name a test that isn't listed, or name it twice for one requirement.

### The plan

- There's one rig, which is booked in whole hours up to 999. The plan always fits the hours left, and counts a shared test once. Its forecast supposes that every rerun passes.
- It can propose a test that's stale, has never been run, or has failed on code that has since changed. It never proposes one that *awaits a fix*, having failed on this same code, or one that the board has *set aside* with "Plan without".
- It takes the reruns that the marked requirements need first, and spends the rest of the hours on the most points, in the least time. If the marked ones don't all fit, it proves those that hold the most points between them, whatever order they were marked in. It books no test for the sake of a requirement that it can't finish.
- The forecast, the curve and the offer of more hours all follow that plan. So the curve can step down where a marked requirement first fits and displaces others. The offer is the fewest hours whose plan ends higher than the present one.
- The plan's list has exactly the reruns that the forecast counts, each once, and their hours add up to the forecast's. It has no pages, in any order or on any screen.

### Marks

- Any number of requirements can be marked "Must prove". The marks are listed under Reruns, and can be removed there.
- A mark holds for every build. It changes no plan while its requirement is proven, is out of view, has no tests, or needs a test that awaits a fix or is set aside. It never changes a status, the confidence now, a requirement's points or the cost of a new build.
- Every marked requirement in view is proven, or would be by the plan, or is named in a warning under Reruns, even if the plan is empty. One warning names those that reruns can't prove, each with its reason. The other names those that lack hours, and gives the hours that all the provable marks need. If both show, it says that those hours are for the other marks.

### Results

- Any test can be recorded, whatever its status. One that's set aside stays so.
- A result counts for the chosen build, and spends its hours whether it passed or failed. If they don't fit, nothing is recorded, and a message says why.
- Any result can be taken back, which returns its hours, as far as 999.

### Added builds

- A build has one to ten changes, and each touches one or more of the map's modules. A change's title has 1 to 80 Unicode code points after trimming, so é or a plain emoji counts once, and a flag twice. If a module's name is typed but not picked, the form asks for it to be picked or deleted, and adds nothing.
- The build takes the next number, up to 40, and today's local date. Its changes take the next numbers from CHG-121. It spends no hours, and can't be edited.
- The form first shows the cost, which is exactly what adding the build then does. It names the proven requirements that would turn stale, the hours of reruns to prove them again, and the failed tests that would no longer await a fix. That's judged on the latest build and all the requirements, whatever is chosen or set aside. If the cost has changed unseen, as when another tab saves while this one sleeps, the build isn't added. The form shows the new cost, and can be sent again.
- The page opens on the latest build, and chooses a build that it adds. Another tab lists the new build but stays on its own, so that a result doesn't land on the wrong one.
- The latest added build can be withdrawn after a yes, unless a result is recorded on it, and its numbers are then free again. A tab that had chosen it moves to the latest build, and a filter on one of its changes is removed. A yes or a result that was meant for it does nothing to a new build with its number.
- Adding or withdrawing a build never changes a status or a plan on an earlier one. Adding never proves a requirement or clears a failure.

### What's saved

The hours, set-aside tests, results, marks and added builds are kept in local storage, so they outlast a reload and are the same in every tab. **Start over** is offered whenever anything is kept, and forgets it all after a yes.

If the saved text is damaged, the page keeps every part that it can still read. A notice shows the rest in full until it's dismissed, which erases it.

- A result, a set-aside test or a mark is left out if it can't be read, or if it names a test or a requirement that Kestrel doesn't have.
- A build that can't be read, or that breaks the rules above, is left out with every later one. So is any result for a build that then doesn't exist.
- A top-level field with a name that no release has saved is left out.
- The hours stay as saved, even if a result is left out. If they're missing or can't be read, they go back to 24.
- Text that isn't a JSON object, or that repeats a top-level field, costs everything.
- A missing field of hours, results or set-aside tests gets a notice. Earlier releases saved no notices, builds or marks, so text without those opens with none, and with no notice. But if it still holds a build's changes or a list of marks, spelled as the page saves them, a notice says that builds or marks are left out.

### Presses and swipes

- A double press acts once. A second tap or click within half a second, anywhere on the place where a button stood, does nothing to whatever has moved there. Passed and Failed also record once if they stay put, for two keys, and for a double click of any speed. Other buttons that stay put, such as a filter, hear both presses.
- On a slow device, the half second runs from when the page showed what the first press did. A press a second later acts as usual, unless the page still hadn't shown that.
- If a button is pressed after the hours are typed but before Enter, the hours are saved first. That button then acts, even if they move it or take it out of the plan.
- Scrolling never changes what's saved. A finger sets the hours only by dragging the slider sideways by 16 px or more, and a plain tap on its track does nothing. The mouse and the keys work as on any slider.

### What's shown

- A line of history names the first five changes that a test missed, and counts the rest. The evidence sheet traces them all.
- If the builds don't fit, the chart and each test's strip scroll sideways to the chosen one. A figure that the edge cuts is hidden until it's wholly in view, so that 12 can't be read as 2.
- On a phone, the Changes panel is at most 450 px tall. It scrolls sideways, with a build's changes two to a column, and downward too if long titles need it. Touch and the keyboard both reach every change.

## Known limits

- A browser that's killed can lose the last minute of saves.
- If two tabs save within a few milliseconds, one change may be lost, since all that's saved is one value with no lock.
- After a failed save, a tab stops saving if another tab saves. It keeps its alert.
- Some damage gets no notice. One valid number may turn into another, such as T-04 into T-05, or a list of builds, marks or notices may be cut out whole.
- If a tab of the release before marks is left open across an upgrade, it refuses to save, and says so. That release drops the marks only if it's loaded afresh and then saves. The release before added builds does the same to those too. Reload open tabs after an upgrade.
- Escape closes the build form without asking, and loses what was typed.
- A change's title of just a zero-width space is accepted.
- With forced colors, the status bar, the dots on critical tiles and all but the chosen column of the chart vanish.
- On a phone with two filters, the top bar can cover a control that Shift+Tab reaches.
- The search for a plan is exact, so keep requirements that share tests together in the records. Kestrel's hardest build takes about a tenth of a second with the redraw. With the requirements shuffled and no test yet run, the search hadn't finished after 15 seconds.

## What's proved

These hold for any records that agree about each test. Those about added builds and saving hold for Kestrel's records, with anything that the board adds. The files are in site/src.

*Other reruns* are any that fit the hours, of tests that aren't set aside or awaiting a fix. A *command* is one change to what's saved, such as recording a result.

| Proved | Where |
|-|-|
| A requirement is proven exactly when it has tests, all of them last passed after the latest change to anything that they depend on, and no failure of theirs stands. It's failed exactly when such a failure stands, and a test shows the one on the highest build. | evidence.stet |
| A test depends on just the modules that a chain of uses leads to, however deep or circular. The chain that explains a stale test is a real one. | modules.stet |
| The changes that a test missed are exactly those in the build that reach it and came after the highest build that it has run on. | evidence.stet |
| A requirement is never proven while one of its tests depends on a change that none of its passes has seen. An earlier pass never hides a newer failure of the same code, on the failure's build or any later one. | proofs/harms.stet |
| Every requirement is counted once, under its one status. Confidence is the share of points that the proven ones hold, rounded down. | board.stet |
| A filter keeps exactly the requirements of its subsystem that have a test which depends on its module, or on one that its change touches. It never alters a status, or hides a requirement that the change outdated. Each change's counts of the requirements that it reaches and leaves stale are exact. | focus.stet, proofs/harms.stet |
| The proposed reruns fit, and none is listed or counted twice. Each is needed by a requirement in view, and none is set aside or awaits a fix. The plan names exactly the requirements that it would prove, and those that it would leave. | forecast.stet |
| No other reruns win more points for the marked requirements in view. So if there's time for all those that reruns can prove, the plan proves them all. If there isn't, it may leave out one that would fit by itself. | forecast.stet, proofs/promises.stet |
| No other reruns that prove the same marked requirements restore more points in view, or as many in less time. So with nothing marked, no plan is better. | forecast.stet, proofs/promises.stet |
| A mark never changes the confidence now. It changes no plan if its requirement is proven, is out of view or can't be proven by reruns. | proofs/promises.stet |
| The marks to warn of are exactly those on requirements in view that aren't proven, and wouldn't be by the plan. The hours are blamed for one exactly when reruns could prove it. | forecast.stet |
| The offer of more hours is the fewest whose plan would restore more points, which may not be the fewest that would prove a marked requirement. There's no offer only if no plan for up to 999 hours would restore more. With nothing marked, no choice of tests that can be proposed would do so sooner. | forecast.stet |
| There's time for every proposed rerun, and once they have all passed, the confidence is exactly what was forecast. On Kestrel's records, the command to record each pass is accepted. | proofs/rehearsal.stet |
| Reruns are ruled out for a requirement only if it has no tests, or needs one that awaits a fix or is set aside. If the tests that it's said to need all pass, it becomes proven. | reruns.stet, proofs/harms.stet |
| The command to record a result is accepted exactly when its test is Kestrel's, its hours fit and its build still exists, and it spends just those hours. Taking it back removes just that result, and returns just its hours, as far as 999. | rig.stet |
| A build is added only at its true cost. That names exactly the proven requirements that turn stale, the hours of their tests that need a rerun, each counted once, and the tests that no longer await a fix. | cost.stet, proofs/next_build.stet, proofs/rehearsal.stet |
| An added build has the statuses of the one before it, except that proven may turn stale. Adding or withdrawing it changes no status or plan on an earlier build. | proofs/next_build.stet, proofs/rehearsal.stet |
| An added build takes the next number, and its changes the next numbers in order. Only the latest can be withdrawn. | rig.stet, builds.stet |
| After any command, and whatever text was saved, each result is for a build that exists, and never for a withdrawn one that had its number. Each result and set-aside test is for one of Kestrel's tests, and each mark is on one of its requirements. | rig.stet, salvage.stet, proofs/harms.stet |
| The text that the page saves is read back unchanged. Text that can't be read as a whole always leaves a notice to show. | salvage.stet |
| Each command changes only the saved parts that it's about, and erases only what it names. So a mark leaves alone the results and builds, from which statuses and costs are worked out. | rig.stet |
| The page saves only to apply a command or to start over. It starts over, or withdraws a build, only after a yes. | app.stet |

The proofs have these limits.

- Finding dependencies, judging a status and filtering are proved to end without a panic, and planning is proved to end. The search's sums and the percentage are checked for overflow at run time. No proof covers time or memory, or says that a click is heard or that the browser keeps what's saved.
- That the records agree about each test is checked as the page is built, so a contradiction stops the build. So does a run or a change of Kestrel's after build 12.
- The proofs take names as they're written. A change to a misspelled module would reach no test, and an id that two requirements share would have two statuses. kestrel.tests checks that Kestrel has neither.
- They assume Stet's experimental model of a page, and that no two added builds get the same random stamp, which is what tells a build from a withdrawn one with its number.

## What's only tested

- The proofs start from the values that the rules are given. That the page gives them the board's choices is only tested, by random sessions in planning.tests that keep their own account. That each control sends the right command, and that saving only applies it, is tested in logbook.tests.
- All that the page draws and says is compared with figures that were worked out separately. That includes the example above, the plan's whole list, the curve, and the warnings about marks with their reasons.
- forecast.tests compares the plan, the offer and the warning's hours with trying every set of tests, and checks how ties are broken with nothing marked. The hours that sharing saves, the quickest gain, a module's price and that an explaining chain is the shortest are only tested too.
- Tests cover two tabs, reloads and full storage. They check which parts of damaged text are kept, and that the rest are named and shown, including missing and unknown fields.
- Tests check that the form accepts a good build, refuses a bad one, dates it and sends the cost that it shows. They check that a build with no results can be withdrawn, where a tab then goes, and that a yes or a result is sent for the build on the screen.
- presses.tests and site/test/slow_presses.py try double presses, on a slowed and a frozen page too, and presses after typed hours. payoff.tests tries swipes. Touch is emulated in all of them.
- Tests check that the page fits a phone and works by keyboard, and that the focus never passes from one of the plan's commands to another when a row goes. site/test/focus_ring.py checks in pictures that its ring is clear.
- site/test/largest.py times the page with 280 added changes, nothing proven and up to 48 marks. Choosing a build, recording a result or flipping a mark takes about a quarter of a second at most, and has to take under one.

## Working on the code

    stet test --scripts  # needs Chromium and Python 3
    stet prove
    stet release         # writes the site to site/dist

- The rules have no vars or views. They're the files in the table above, with mission.stet for the types, search.stet for the plan's search and layers.stet for the map's layout. kestrel.stet has the made-up records.
- The page runs nothing in proofs/. The files there claim what spans several rules, and proofs/lemmas/ has the longer steps of proofs.
- The state is in review.stet for the chosen build and the filter, logbook.stet for what's saved, and planning.stet for the plan.
- The views start from app.stet, and most have a style sheet beside them. presses.stet guards all their buttons against double presses.
- The page tests share the steps in pages.tests.

The page uses Stet's look, data_table, tabs, dialog, combobox, toasts, tooltips and icons. It leaves these parts.

- It has no tree_view, since a module has several users, so the modules aren't a tree.
- It has no zoomable, since the map fits a laptop whole, and scrolls on a phone.
- A build is chosen without a combobox, since forty fit a plain select.
- It has no undo, since results are taken back in any order, and after a reload.
- It has no sortable, panes or shortcuts, since nothing is put in order or resized, and there are few commands.
