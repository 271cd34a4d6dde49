# Test Evidence Gone Stale

A release dashboard for Kestrel, a made-up lunar lander. On paper, 42 of its 48 requirements have passed. The page works out that only 20 still rest on valid results, shows which changes undid the rest, and proposes the reruns that win back the most in the hours left on the test rig.

It's a web page with no server, written in Stet. Stet's pages are experimental, and this one has been tried only in Chromium.

    stet run --watch    # serves it at http://127.0.0.1:8080, and needs Node 22.15 or later
    stet test           # some of the tests need Chromium
    stet prove
    stet release        # writes the site to site/dist

## Using it

- **Choose a build** in the top bar, or by its column. Everything is judged as of that build.
- **Click a change or a subsystem** to filter the charts, the tables and the plan. Try the one-line fix for clock rollover.
- **Click a tile** to trace a requirement through its tests and modules to the changes that they missed.
- **Set the hours left** under Reruns. Mark a rerun as passed or failed, or plan without it, and the page plans again. The browser keeps all of this, and each result can be taken back.
- **Click a module** under Modules to see what changing it now would cost.

## Where the brief is silent

These are this page's answers, which the owner may want to change.

- **Which status wins?** Failed, then untested, then stale. A requirement with no tests is untested. A failure stands until the test passes, even if a fix has landed.
- **What does a test depend on?** The modules that it exercises, and all that those use, however deep.
- **What is "after"?** Time goes by builds. A run on a build has seen that build's changes, and says nothing about earlier builds. Of two runs on one build, the later counts.
- **What is confidence?** The share of points that proven requirements hold, rounded down. A critical one has 5 points, a major one 3 and a minor one 1. So several lesser requirements can outweigh a critical one, and half of a requirement's tests earn nothing.
- **Which tests can be proposed?** Stale ones, those never run, and failed ones whose code has changed since. One that has already failed on this same code is not. The forecast supposes that every rerun passes.
- **How is time counted?** There's one rig, booked in whole hours up to 999. A recorded run spends its hours whether it passes or fails, and counts for the chosen build.

## The rules, and how they're checked

These are proved for any records, not just Kestrel's, and for calls that return. The files are in site/src.

| Proved | Where |
|-|-|
| A requirement is proven exactly when it has tests, and all of them last passed after the latest change to anything that they depend on. | evidence.stet |
| A test's dependencies miss nothing, however deep or circular, and include nothing without a reason. | modules.stet |
| A requirement is never proven while one of its tests depends on a change that none of its passes has seen. An earlier pass never hides a newer failure on the same build. | harms.stet |
| Every requirement has exactly one status, and is counted once, under that status. | board.stet |
| Proposed reruns fit the hours, and a shared test is listed and counted once. | reruns.stet |
| No other reruns that fit restore more points, and none restore as many in less time. That's among the requirements given to the planner that reruns can restore. | reruns.stet, search.stet |
| Reruns are ruled out for a requirement only if it has no tests, or needs one that awaits a fix or is set aside. | reruns.stet |
| If the tests that a requirement is said to need all pass, it becomes proven. | harms.stet |
| A filter never alters a status, and a change's filter never hides a requirement that the change outdated. | focus.stet, harms.stet |
| A result is recorded exactly when its hours fit, and spends just those. | rig.stet |

The rest is only tested: all that the page draws and says, the state that feeds the rules, saving, and taking a result back. So are the confidence percentage, the hours that sharing saves, each change's count of stale requirements, a module's price, and the chain of modules that explains a stale test. The page tests compare what's shown with figures that were worked out separately.

The search is exact, so its time can grow steeply if many tests are shared between requirements that are far apart in the list. On Kestrel's hardest build, it and the redraw take about a tenth of a second.

## The code

- **The rules** have no vars or views. They're the files above, with mission.stet for the types and layers.stet for the map's layout. kestrel.stet has the made-up records.
- **The state** is in review.stet (the build and the filter), logbook.stet (what's saved) and planning.stet.
- **The views** start from app.stet, and most have a style sheet beside them.

The page uses Stet's look, data_table, tabs, dialog, toasts, tooltips and icons. It leaves these parts:

- tree_view, since a module has several users, so the modules aren't a tree.
- zoomable, since the map fits a laptop whole, and scrolls on a phone.
- combobox, since twelve builds fit a plain select.
- undo, since results are taken back in any order, and after a reload.
- sortable, panes and shortcuts, since nothing is put in order or resized, and there are few commands.
