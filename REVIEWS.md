# Reviews

## 2027-01-09, after "Must prove" (68a68b5)

### What I tried

All of it was on the built page, in Chromium, at laptop, tablet and phone sizes.

- **The proved rules.** I compared the page with a separate model that tries every set of tests, in 250 random states of builds, results, marks, set-aside tests, hours and filters. The statuses, totals, plan, offer, curve, warning and unproven list all agreed.
- **Doing things twice.** Double clicks and double taps on the plan's six kinds of button, and a held Enter on Passed, each acted once.
- **Saving.** Two tabs, Start over while another tab marks, full storage, a killed browser, a tab of the last release, and about twenty kinds of damaged text.
- **Typing.** Odd hours, odd titles, half-typed modules, and the table's search and pages.
- **Size.** With 40 builds, 280 added changes and 1,000 results, no step took over 0.4 s.

### Bugs, worst first

**1. A result that's clicked just after typing the hours can be dropped without a word.**

- **Input.** On a fresh page at 1366 by 768, click in "Hours left on the rig" and replace 24 with 20. Don't press Enter. Click Failed on the row of T-15.
- **Right answer.** The failure is recorded, since its 3 hours fit. That leaves 17 hours, and totals of 20, 20, 5, 3. README.md says that a result is recorded whenever its hours fit and its build exists.
- **What it did.** The hours became 20, nothing was recorded, and no message appeared. The totals stayed at 20, 22, 3, 3, so PWR-02 and PWR-04 didn't show as failed. T-15's row left the plan, just as it does when a failure is recorded, so the board could well believe that it was.
- **Also seen** with 21, 22, 30, 36 and 48 hours, and with Passed and "Plan without". At 390 by 800, a tap on T-01's Failed was dropped for all six of those hours. With 30 hours and Enter pressed first, the same click is recorded. I never saw a different test recorded in its place.

**2. Two kinds of damaged text lose more than README.md says.** This is minor, since both take an edit by hand. Put the text in local storage under `rig`, and reload.

- **Input.** `{"hours_left":30,"set_aside":[],"results":[],"markd":[ "GNC-03"]}`, with the space. The same happens with `"markd":["GNX-03","PWR-01"]`.
  - **Right answer.** A notice, which README.md promises for "a list of marks whose name is damaged". Set-aside tests get one for the same damage.
  - **What it did.** It opened with no marks and no notice.
- **Input.** `{"hours_left":22,"hours_left":22,"set_aside":[],"results":[{"run":{"test":4,"build":12,"outcome":"failed"},"hours":2}]}`, which repeats a field.
  - **Right answer.** T-04's failure is kept, for totals of 18, 22, 5, 3. README.md says that every result that can still be read is kept, unless the text isn't JSON at all.
  - **What it did.** It left everything out, with a notice, and showed 20, 22, 3, 3.

### For the owner to decide

README.md or the ticket allows each of these, but they could hurt a board.

- **A marked requirement that can't be proven gets no warning.** Mark GNC-03 and record T-07 failed. The plan still says that it puts the marked requirements first, and GNC-03 is just one id among the unproven. If there is a warning, it doesn't count such a mark. With GNC-03 and PWR-03 marked and 9 hours, it says "The marked requirements need 10 h" and "leaves out GNC-03", though no number of hours would prove PWR-03.
- **The offer can pass over the hour that a mark needs.** With GNC-03 marked and 9 hours, it says "7 more hours would reach 53%", though one more would prove GNC-03. The warning does give the 10 hours.
- **Lesser marks can push out a critical one.** With GNC-03, GNC-04 and PRP-08 marked and 10 hours, the plan proves the two major ones, and warns that it leaves out GNC-03.
- **Two tabs that save at the same instant lose a result.** I recorded a different failure in each, ten times, and one was lost every time.
- **A killed browser loses recent results.** A failure that was recorded two seconds before the kill was gone afterward, with no notice.
- **Some damage gets no notice.** If a saved failure of T-04 becomes one of T-94, its two requirements show as proven again. Text whose whole list of marks or builds has been cut out can open as if it never had any.

One gap was milder than README.md says. A tab of the last release, left open while the new one saved a mark, didn't drop the mark. It said "Your changes couldn't be saved on this device", and its own result wasn't saved. So the advice to reload open tabs still holds.
