# Who the Pilot Missed

A rollout dashboard that compares the early users of new sign-in software with the whole fleet. It shows which combinations of system, browser, card reader and task a clean pilot says nothing about, and proposes a small next wave to find out. Then it follows the rollout through its results, fixes and retests. It runs in the browser, and saves and sends nothing, so a reload starts it over.

It's written in Stet, whose pages are experimental. It has only been tried in Chromium.

    stet run --watch    # serves it at http://127.0.0.1:8080
    stet release        # writes the site to site/dist
    stet prove --thorough && stet test --thorough --scripts

The tests need Chromium, and the scripts in `test` need Node too.

## Using it

- **Read the map.** Each tile is one combination, or *group*. Its number is how high its failure rate could still be, and a hatched tile is unknown. Click one to see its testers.
- **Narrow it down.** Choose rows in "The pilot and everyone", or a pair in "Tried apart, never together". The charts, the map and the table follow. The headline and the wave are always about the whole fleet.
- **Plan a wave.** Set its size limit and the testers per combination, and download the list. Devices that await a retest go first, by name. Then come untested groups, largest first, and spare room tops up those with few testers.
- **Run it.** The two made-up fleets have hidden faults for "Run this wave" to find, and Undo takes back the last 1,000 changes, one at a time. A fleet from a file is never given made-up results.
- **Open your own counts,** as a CSV file of up to 5 MB and 1,000 combinations. A row either counts a combination's devices, testers included, or reports one tester's sign-ins.

      system,browser,reader,task,devices,tester,sign_ins,failures
      macOS,Safari,USB reader,Desk sign-in,540,,,
      macOS,Safari,USB reader,Desk sign-in,,MAC-017,26,0

  A tester's row may give the `build` that its sign-ins ran on, and a count's row may give the build that its combination was last `fixed_in`. Each is a whole number from 1 to 10,000,000, and is ignored on the other kind of row. A blank or missing build is 1, but is refused for a fixed combination, or if any sign-in is on a later build.
- **Add results** to a fleet from a file, with the button in "The next wave". They're a file of testers' rows, which needs no `devices` column. The page says how many testers were added, how many newly failed, and how many rows were set aside.
- **Mark a failing group as fixed,** in its sheet. Its trials from earlier builds are set aside, and the devices that failed await a retest. Undo takes back results and fixes as it does waves.
- **Download the counts,** from "Open a file", to keep them or to add to them in a spreadsheet. They hold every result, build and fix, and the page says when a file's fleet has changes that haven't been downloaded. In both downloads, a name that looks like a number or a formula gets a `'` in front, which the page takes off again. If nothing has changed and the counts would come to more than 5 MB, you get the file that you opened.

**A fix is taken on your word.** The page can't tell that a build mends anything. It sets the failures aside as soon as you say so, and only retests can show that you were right. **And a new build could break a group whose older evidence still counts.** A fix sets aside only its own group's trials, so every other group keeps its ceiling, even if none of its testers has run the new build.

### Limits

- **A mistyped fix** is put right by Undo, or by editing `fixed_in` in the counts.
- **After a fix, a small group's "new testers"** may have to be devices whose trials were set aside.
- **A name such as `DEC-01`** is downloaded with no `'`, so a spreadsheet may turn it into a date.
- **Case is matched by Unicode's default,** so `IŞIK` and `Işık` are two names.
- **A very small band of the map** isn't to scale.

## The rules that it keeps

### Files, names and what's shown

- **Spacing, invisible characters and control characters never make one device into two testers, or one combination into two.** Testers, systems, browsers, readers, tasks and headings are matched without regard to case, the spaces around them, or invisible characters. Those are the ones that Unicode ignores by default, such as a zero-width space or a soft hyphen, and the control characters that aren't white space. Any run of white space counts as one space. A name with nothing left is blank, and a name is shown as it was first spelled.
- **Nothing else is merged.** `LT 7`, `LT7` and `LT-7` are three testers, and so are names whose letters only look alike. If they're really one device, its group's ceiling will be too low. An accent may be typed as one character or two, and the `'` that a spreadsheet puts before a number or a formula isn't part of a name, so `'7` is `7`, and `A;''=1` is `A;=1`.
- **A device belongs to one combination,** with its usual browser and main task. A file that has a tester in two is refused, with the line.
- **If a file opens, every line of it that reports a failure has been counted,** or set aside by a fix. So a file with a line break inside any cell is refused, with the line on which that row starts. That includes the header, and columns that aren't read. Real notes of several lines are refused too, since they can't be told from two stray quotes that have swallowed a row.
- **A group's sheet never names a tester that passed while it leaves out one that failed.** Testers that failed come first: most failures first, then most sign-ins, then in the order of their first reports. It lists up to 50 of them, and says how many more the downloaded counts name. If fewer than six failed, the busiest of the others fill it up to six lines. Its bars are sign-ins, to the scale of the busiest that's listed.
- **A chart shows each name whole, and says when it goes on.** If one of its names is long, they all go above their bars. It shows its seven largest rows and any that are chosen, and a button shows the rest. A map that has more bands than fit scrolls, and says so. Beside taller charts, the map grows to their height. In the table, a long name wraps, but keeps room to fit on about two lines.
- **No name moves or reverses the words and numbers around it,** even if it's written from right to left, or has a character that turns text around. That goes for files' names too. The downloads have each name as it was first spelled.
- **Tiles, bars and legends keep their colors and hatching** when they're printed without backgrounds, and in forced colors, and their words stay readable.
- **A double click on Undo takes back one change.** Two separate clicks, or two key presses, take back two. Undo is only offered while it can take something back.
- **The page doesn't ask before it drops a fleet,** on a reload or for another fleet. A made-up fleet gives the same results again. A file's fleet has a notice for as long as it differs from what was last opened or downloaded, so an Undo after a download counts as a change too.

### Results, builds and fixes

- **A trial counts unless it's from a build before its own group's fix,** in whatever order results and fixes arrive. One that's *set aside*, whether it passed or failed, counts in no figure, chart, ceiling or wave. A group with no other trials is unknown.
- **A failure with no build is never cleared by a pass that was already in its fleet or its file.** So counts or results are refused if a sign-in has a blank or missing build, and any sign-in in that file, or in the fleet that it's added to, is on a build above 1. That goes for any combination's sign-ins, set aside or not, and the refusal gives the first line that lacks its build. Rows with no sign-ins, and a `fixed_in` by itself, don't count toward this.
- **However many files and builds name it, a device is at most one tester.** One whose trials are set aside may test again, but still belongs to its combination, which can't have more named devices than it contains.
- **The downloaded counts open as the same fleet, with the same fixes and retests.** They have a row for each device and build, and have the columns `build` and `fixed_in` once there's a fix or a build other than 1. Results or a fix that would take them over 5 MB are refused. Those columns and the download's line ends take room, so a file that's close to 5 MB may open and then take no changes.
- **Results are added whole, or not at all.** They're read by the rules for counts, and their names are matched with the fleet's. A count of devices, even of 0, a combination that isn't in the fleet, or a file with no sign-ins is refused. As in the counts, a row with no sign-ins adds nothing, so it isn't matched or set aside. Adding a file twice adds its sign-ins twice.
- **A fix is in a higher build than any on which its group has failed,** and the next one is offered. So a group that has failed on build 10,000,000 can't be fixed. A `fixed_in` in the counts is taken as it stands, and failures on that build or later count.
- **A device awaits a retest** if it failed before its group's fix, and has no trial on that build or later. The sheet names up to 50, in the order of testers that failed, going by their trials that are set aside. The headline begins with how many there are, unless a tester has failed.
- **In a made-up fleet a fix always works.** The group's later waves run on its build, and pass. They go first to the retests that the wave names, then to the other devices whose trials were set aside, and then to new ones.

### Retests in the wave

- **A device that the wave names awaits a retest, and is named only once.** Retests are chosen first, from the larger groups first, and within a group in its sheet's order, which goes on past the sheet's 50. Groups of one size keep the order of the counts.
- **Retests come on top of the testers per combination,** so a group that has enough testers still gets them. They do count toward the size limit, and toward the devices that a group contains, so a small group is asked for fewer new testers. Once a device has been retested, it's a tester like any other.
- **A group that has failed again gets no retests until it's fixed again,** since a wave never goes where the update is known to fail. Its sheet still names them.
- **While no device awaits a retest, the wave asks only for new testers, just as it always did.** Otherwise they're chosen in the same order, from the room that the retests leave.
- **The list has one line for each group,** and its number includes the retests, as it does on the map, in the table, in the sheet and in the forecast. Groups with retests head the list, larger first. A line names up to five, each in a box of its own, and says how many more the wave has there.
- **The downloaded list has a row for each retest,** with its name in the last column, `retest`, and 0 in `new_testers`. Those come just before the group's usual row, which is left out if it's asked for no new testers.

## What's proved, and what's only tested

The gaps that several rules share are given once, under "Where the proofs stop".

### Testers and totals

| Rule | Proved | Only tested |
|-|-|-|
| A group with no trials is shown as unknown | A group has no rate, is classed as unknown and is labeled "Unknown" exactly when it has no testers. The totals of unknown groups and devices count just those groups. | |
| Repeated sign-ins by one device are one tester | A device is remembered under its own name, with its sign-ins and failures added up for each build, and a group's testers and failed testers are counts of those names. If it's a tester already, another report in its group adds no tester, on any build, and is never refused as one tester too many. The number of sign-ins never changes a ceiling. | That different spellings of its name are one device. Generated files, some with random spaces, invisible characters and control characters, are compared with a plain count of their rows, and are written out and read back. Generated names of signs and `'`s are retyped in counts, results and downloads. |
| Every line that reports a failure is counted | | Generated files with stray quotes are compared with a count of their lines, and a line break is tried in every column and the header. |
| Downloaded counts open again | If the file that you opened was at most 5 MB, so is its fleet's download. That size is checked each time that results or a fix are added, so after a change you never get the old file back in its place. | That it reads back as the same fleet, with the same fixes and retests. That a change that fits isn't refused for its size. The size of a made-up fleet's counts after a wave. |
| A report changes only its own device | Only a device's first failure that counts adds a failed tester, so a clean trial never does, and none takes a failure back. Every other device and group, and every fix, stays as it was, and a refused report changes nothing. | |
| A group's sheet shows who failed | Each line is one of the group's testers, with its own figures from the trials that count. If one that passed is listed, so is every one that failed. They're in order of failures and then sign-ins, and nobody who's left out ranks above any of them. It has as many lines as testers that failed, up to 50, but at least six if the group has that many testers. | That none is listed twice, and the sentence below them. |
| The headline counts the whole fleet | Its testers, failed testers and sign-ins are those of all the named devices, each counted once, from its own group's fix on. It says "The pilot is clean" exactly when there are testers, none has failed and no device awaits a retest, and "Every combination has at least one tester" only when that's so. | That it's given the whole fleet, and the numbers in its sentences. |
| No group is left off a chart | Splitting groups by system, browser, reader or task puts each under its own value, and adds none. A share reads 0% only for none, and 100% only for all. | That each value has just one row, which groups a selection keeps, which rows are folded away, the other shares, and the sizes of bars and tiles. A tiny group's tile can be too small to see. |
| The pairs that were tried apart are all found | A pair is listed exactly when it's in use and each half has testers, but no tester has both. Each is listed once, with the right counts, and those with the most devices come first. | That the cards show the first four. |

### Fixes and retests

| Rule | Proved | Only tested |
|-|-|-|
| A trial counts unless it's from before its own group's fix | Whatever has been recorded or fixed, in any order, a group's testers, failed testers and sign-ins are those of its devices' trials on the build of its fix and later ones. A trial from an earlier build is kept, and changes no group's figures. | That each row is given its build, and each group its `fixed_in`. Generated runs of results, fixes and downloads are compared with a plain list of their rows, in `site/src/ledger.tests`. |
| A fix is in a higher build than any that has failed | Apart from the 5 MB limit, a group can be marked as fixed exactly when it's failing, and none of its devices has failed on that build or a later one. A `fixed_in` in the counts isn't held to this. The fix forgets no trial, brings back none that was set aside, and changes no other group. | That the sheet offers the next build, and passes on the one that's typed. |
| A set-aside device still belongs to its group | No group has more named devices than it contains, and a named device is refused in any other group. | |
| A device that failed awaits a retest until it has tried the fix | It awaits one exactly when it failed on a build before its group's fix, and has no trial on that build or later. The fleet's retests are a count of those, so if there are none, every device that ever failed is a tester. Only build numbers decide this, so a pass on the fix's build or a higher one will do, even if it was reported before the failure. | That the headline is given that count, and its words for it. |
| A failure with no build is never cleared by an earlier pass | Once a file has been accepted, each device that failed in it with no build is a failed tester, and has failed on the latest build that it has tried. So a fix of its group leaves it awaiting a retest, unless it has reported again. | Which files are refused for a blank build, with which line, and that the others are accepted. |
| A group's sheet shows who awaits a retest | It has as many lines as such devices, up to 50. Each is one of them, with its own figures, in order of failures and then sign-ins, and nobody who's left out ranks above any of them. | That none is listed twice, and the sentence below them. |
| Results, Undo and made-up fixes do what the rules above say | | Which results are refused, that a refusal changes nothing, the three numbers that are reported, Undo, the notice of changes, and a made-up fleet's waves after a fix. One fleet is followed through them in `site/src/story.tests`. |

### Ceilings

| Rule | Proved | Only tested |
|-|-|-|
| A ceiling never flatters a group | Every higher number of faulty devices is ruled out: with that many, more than 90%, 95% or 99% of the ways to pick the testers would have found more failures. As a rate, it's never below the testers' own. | That it's no higher than it has to be. It's compared with exact counting for every group of up to 25 devices, and for hand-picked and generated groups of up to 10 million. |
| A ceiling stays within the facts | It's at least the failures seen, and at most those plus the devices still to come. It's zero only if every device has passed. | |
| Its label and class don't flatter either | The label is the ceiling rounded up, to a whole percent or a tenth. A group is classed "Failures seen" exactly when a tester has failed. Any other with testers is "Well tested" up to 10%, "Partly tested" up to 30%, and "Barely tested" over that. | Which of the two roundings is used, and the sentence in a group's sheet. |

### Waves

| Rule | Proved | Only tested |
|-|-|-|
| A wave never exceeds its size limit | Its requests, retests included, add up to no more than the limit that it was given. | That it's given the limit on screen, and that the list, its total and the download match it. |
| A wave never asks for more devices than a group contains | It asks each group at most once, and its retests and new testers there come to no more than the devices that aren't testers yet. | |
| A device that the wave names awaits a retest, and is named only once | Each name is that of a device that awaits a retest, on its own group's line, and no name is in the wave twice. | That the list and the download show those names, and that a made-up fleet's wave runs on them. |
| Retests are chosen first | Unless its group has failed again, a device that awaits a retest is only left out of a wave that's full of retests, all from groups at least as large. Groups with retests head the list, larger first. A group's retests are in order of failures and then sign-ins, and nobody who's left out ranks above any of them. | |
| New testers go to the largest untested groups first | The rest of the list has untested groups before tested ones, and the larger first among each. A group that isn't failing gets just enough new testers to reach the testers per combination, not counting its retests, or all of its other devices if it has too few. It only gets fewer if the wave is full, and then no new tester goes to a group that's lower in that order. | |
| While no device awaits a retest, the wave asks only for new testers | It names nobody, so the row above is about the whole wave. Of the groups on its list, only the last can be cut short. | |
| A wave avoids known failures | It includes no group in which a tester has failed, even for retests, unless a fix has set that failure aside. | |
| The forecast ("If they all pass") promises only what the wave would show | Each group in the wave gains just the testers that it's asked for, retests included, and gets the ceiling that those would give. Every other group stays as it is, so the unknown devices fall by just those of the groups that get a first trial. | That it matches recording a pass for each of the wave's devices, on generated fleets. |

### Where the proofs stop

- **They're about calls that return.** That nothing panics is only tested, up to the largest file. A ceiling's arithmetic would overflow at about 3 billion devices in a group, and a file with over 10 million in one is refused.
- **They start from rows that have already been read.** Reading a file is only tested, and so is which spellings are one name, in one file or across several.
- **They don't order ties.** The order of groups or devices that tie is only tested. Generated sheets and waves are compared with ones that are picked a device at a time.
- **None is about what a view draws.** Page tests read back the figures, bars and lists for a small fleet that's worked out in `site/src/clinic.tests`, and for waves with retests in `site/src/retests.tests`. Scripts in `test` check the built site's fills and their words' contrast in print and in forced colors, the order in which words are drawn beside awkward names, and that Undo goes after 1,000 steps.
- **None is about how the page joins the parts up.** The six `tested claim`s in `dashboard` say that the totals, ceilings, wave and forecast follow the open fleet and the settings on screen. The page tests check them after each event, random clicks included.
- **They take three small lookups on trust:** which of a group's four names is its system, browser, reader or task, which percent each confidence stands for, and which words and color each class is shown in. Only the tests would catch a slip in those, and no test checks the words "Partly tested", or any color but a failing tile's red and an unknown one's hatching.
- **Two rules are checked at run time:** a forecast panics if its wave was planned for other groups, and results or a fix are refused if the counts that they'd give are too large.
- **The proof of a ceiling counts ways to pick testers,** so it only speaks for a group whose testers are a random pick of it. Retests are picked because they failed, but count in a ceiling like any other tester.

## Choices where the brief was silent

- **A failure rate is a share of devices,** and a device has failed if any of its sign-ins did that aren't set aside.
- **A ceiling is the exact one-sided hypergeometric bound,** at 90%, 95% or 99% confidence, but allows for at least one more failure while any device is still to come. It's worked out in whole numbers, rounded toward caution. It assumes that a group's testers are a random pick of it, and the confidence is for each group alone.
- **Ceilings are never pooled.** A rate for all of macOS would let its tested groups vouch for its untested ones, so a total shows how its devices divide by evidence.

## The code

It's all in `site/src`. The proved rules are in `device`, `rollout`, `follow_up`, `evidence`, `wave`, `tally`, `blind_spots`, `tester_list`, `wording` and `usage_file`. `names` says when two names match, and keeps a name from turning the words beside it. `chance` has the counting behind a ceiling, and its lemmas are in `proofs/chance`. The shared state is in `dashboard` and `wave_limits`, and `app` puts the views together, most of which have a style sheet and tests beside them.

It uses Stet's look, data table, dialogs, menus, tooltips, uploads, icons and undo. Stet has no part for charts, so those are drawn here. Three parts that might have fitted were left:

- **Toasts,** since what a wave, results or a fix did should stay, with its Undo, until the next change.
- **MultiSelect,** since the charts' own rows are the filter.
- **Zoomable,** since every tile, however small, has a row in the table.
