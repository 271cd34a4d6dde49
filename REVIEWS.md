# Reviews

## 2027-01-09, after "Must prove" (68a68b5)

### What I tried

All of it was on the built page, in Chromium, at laptop, tablet and phone sizes.

- **The proved rules.** I compared the page with a separate model that tries every set of tests, in 250 random states of builds, results, marks, set-aside tests, hours and filters. The statuses, totals, plan, offer, curve, warning and unproven list all agreed.
- **Doing things twice.** Double clicks and double taps on the plan's six kinds of button, and a held Enter on Passed, each acted once.
- **Saving.** Two tabs, Start over while another tab marks, full storage, a killed browser, a tab of the last release, and about twenty kinds of damaged text.
- **Typing.** Odd hours, odd titles, half-typed modules, and the table's search and pages.
- **Size.** With 40 builds, 280 added changes and 1,000 results, no step took over 0.4 s.

### Bugs, worst first

**1. A result that's clicked just after typing the hours can be dropped without a word.**

- **Input.** On a fresh page at 1366 by 768, click in "Hours left on the rig" and replace 24 with 20. Don't press Enter. Click Failed on the row of T-15.
- **Right answer.** The failure is recorded, since its 3 hours fit. That leaves 17 hours, and totals of 20, 20, 5, 3. README.md says that a result is recorded whenever its hours fit and its build exists.
- **What it did.** The hours became 20, nothing was recorded, and no message appeared. The totals stayed at 20, 22, 3, 3, so PWR-02 and PWR-04 didn't show as failed. T-15's row left the plan, just as it does when a failure is recorded, so the board could well believe that it was.
- **Also seen** with 21, 22, 30, 36 and 48 hours, and with Passed and "Plan without". At 390 by 800, a tap on T-01's Failed was dropped for all six of those hours. With 30 hours and Enter pressed first, the same click is recorded. I never saw a different test recorded in its place.

**2. Two kinds of damaged text lose more than README.md says.** This is minor, since both take an edit by hand. Put the text in local storage under `rig`, and reload.

- **Input.** `{"hours_left":30,"set_aside":[],"results":[],"markd":[ "GNC-03"]}`, with the space. The same happens with `"markd":["GNX-03","PWR-01"]`.
  - **Right answer.** A notice, which README.md promises for "a list of marks whose name is damaged". Set-aside tests get one for the same damage.
  - **What it did.** It opened with no marks and no notice.
- **Input.** `{"hours_left":22,"hours_left":22,"set_aside":[],"results":[{"run":{"test":4,"build":12,"outcome":"failed"},"hours":2}]}`, which repeats a field.
  - **Right answer.** T-04's failure is kept, for totals of 18, 22, 5, 3. README.md says that every result that can still be read is kept, unless the text isn't JSON at all.
  - **What it did.** It left everything out, with a notice, and showed 20, 22, 3, 3.

### For the owner to decide

README.md or the ticket allows each of these, but they could hurt a board.

- **A marked requirement that can't be proven gets no warning.** Mark GNC-03 and record T-07 failed. The plan still says that it puts the marked requirements first, and GNC-03 is just one id among the unproven. If there is a warning, it doesn't count such a mark. With GNC-03 and PWR-03 marked and 9 hours, it says "The marked requirements need 10 h" and "leaves out GNC-03", though no number of hours would prove PWR-03.
- **The offer can pass over the hour that a mark needs.** With GNC-03 marked and 9 hours, it says "7 more hours would reach 53%", though one more would prove GNC-03. The warning does give the 10 hours.
- **Lesser marks can push out a critical one.** With GNC-03, GNC-04 and PRP-08 marked and 10 hours, the plan proves the two major ones, and warns that it leaves out GNC-03.
- **Two tabs that save at the same instant lose a result.** I recorded a different failure in each, ten times, and one was lost every time.
- **A killed browser loses recent results.** A failure that was recorded two seconds before the kill was gone afterward, with no notice.
- **Some damage gets no notice.** If a saved failure of T-04 becomes one of T-94, its two requirements show as proven again. Text whose whole list of marks or builds has been cut out can open as if it never had any.

One gap was milder than README.md says. A tab of the last release, left open while the new one saved a mark, didn't drop the mark. It said "Your changes couldn't be saved on this device", and its own result wasn't saved. So the advice to reload open tabs still holds.

## 2027-01-09, a second look (9470bf7)

The code hasn't changed since the review above, so its bugs are still open. I looked where it didn't.

### What I tried

All of it was on the built page, in Chromium. Touch was emulated, and I had no real phone.

- **The rest of the page.** In 300 random steps with no reload, I compared a separate model with the tiles, the build chart, each change's counts, the Requirements and Tests tables, the strips, the map's prices and the evidence sheet. Another tab recorded results, and added, withdrew and replaced builds, while a sheet was open. They all agreed.
- **Touch.** Swipes, and double taps that are uneven, on a slow processor, or on a sheet, a question or a toast.
- **The browser.** Back after another tab has saved, blocked storage, plain HTTP, three locales and time zones, dark and high-contrast colors, and widths down to 320. After 400 changes of build and tab, the page was no slower or larger.
- **The build form.** Enter, Escape and Backspace in the list of modules, a module that's entered twice, and a double click on Remove.

### Bugs, worst first

**1. Scrolling a phone from the slider overwrites the hours left.**

- **Input.** On a fresh page at 390 by 800, scroll to Reruns. Put a finger on the slider's track, about three quarters along and well clear of its knob, and swipe straight up to reach the plan.
- **Right answer.** The page scrolls, and the rig still has 24 hours. The board never entered any others, and SPEC.md says that the reruns fit the hours available.
- **What it did.** The page scrolled, and the hours were saved as 87, with no message and no way to undo it. The plan went from 6 reruns in 24 h to 17 in 76 h, and the forecast from 68% to 96%. The field of hours had by then scrolled out of sight.
- **Also seen** swiping down, and starting from 200 hours. From the track's ends, the hours became 0 and 120. A bare slider in Chromium moves in the same way, but this one spans most of the screen, and holds the only record of the hours.

**2. Two quick taps on Passed can also pass a test that was never run.**

- **Input.** On a fresh page at 390 by 800, tap Passed on the plan's row of T-01 twice, a quarter of a second apart. Land 15 px left of the button's middle, and then 15 px right of it. The button is 71 px wide.
- **Right answer.** Only T-01 passes, for 16 hours and totals of 21, 21, 3, 3. README.md says that two taps on one button within half a second record one result.
- **What it did.** It recorded T-03 as passed too, since that row had moved under the finger. That left 13 hours and totals of 24, 18, 3, 3, so GNC-01, GNC-04 and GNC-09 showed as proven with no evidence. The extra result is listed, and can be taken back.
- **Also seen** on T-11, T-15 and T-17, with Failed, and under Tests when it's sorted by status. There, taps 28 px apart recorded once. Taps 30 px apart also set two tests aside, and removed the marks of both GNC-05 and GNC-06.
- **On a slow phone, the taps needn't be apart.** Slow the processor four times, and sort Tests by status. Two taps on the very same spot of T-14's Passed, 0.45 s apart, passed T-15 too. At full speed they recorded once.

### For the owner to decide

- **After a failed save, a tab can stop saving.** Fill the storage, record a failure, set the hours in a second tab, and free the storage. The first tab didn't take up the new hours, and didn't save its next result either. It does keep saying that it couldn't save, but its three failures were only on its screen. With no second tab, it recovers.
- **Escape throws away the build form without asking.** I lost three finished changes by one press. The same key closes the list of modules, so it's easy to press once too often. A click outside is guarded against.
- **High-contrast mode blanks the charts.** With forced colors, the status bar, every column but the chosen one, and the dots on critical tiles vanish. The chosen subsystem's name is white on pale blue. The figures and the status icons still show.
