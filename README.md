# Who the Pilot Missed

A pilot of new sign-in software can be clean just because it never reached the devices on which the software fails. This page shows a release manager which combinations of system, browser, card reader and task the pilot says nothing about, and proposes a small next wave to find out. It then follows the rollout through its results, fixes and retests.

It runs in the browser, and saves and sends nothing, so a reload starts it over. It's written in Stet, whose pages are experimental, and has only been tried in Chromium.

## Find out who a pilot missed

Run `stet run --watch`, and go to http://127.0.0.1:8080. Save these counts as `pilot.csv`, and choose that under "Open a file". The first four rows count each combination's devices, and the rest report testers' sign-ins.

```csv
system,browser,reader,task,devices,tester,sign_ins,failures
Windows,Edge,Built-in slot,Desk sign-in,400,,,
macOS,Safari,USB reader,Desk sign-in,120,,,
iPadOS,Safari,Tap pad,Field visit,60,,,
Linux,Firefox,USB reader,Shared counter,4,,,
Windows,Edge,Built-in slot,Desk sign-in,,PC-1,300,0
Windows,Edge,Built-in slot,Desk sign-in,,PC-1,150,0
Windows,Edge,Built-in slot,Desk sign-in,,PC-2,30,0
Windows,Edge,Built-in slot,Desk sign-in,,PC-3,20,0
```

The page then says:

> The pilot is clean. Nothing is known about 32% of the devices still to come.

The 500 clean sign-ins came from just 3 testers, all on Windows. That combination reads "≤ 63%", which is its *ceiling*: how high its failure rate could still be. The other three, with 184 devices, are unknown. Under "The next wave", it says:

> 31 devices would give 3 combinations a first trial, and top up 1 more.

"Download list" gives you that wave. It brings each combination up to 10 testers, starting with the largest untested one, but Linux has only 4 devices to ask for.

```csv
system,browser,reader,task,devices,testers,new_testers,fixed_in,retest
macOS,Safari,USB reader,Desk sign-in,120,0,10,,
iPadOS,Safari,Tap pad,Field visit,60,0,10,,
Linux,Firefox,USB reader,Shared counter,4,0,4,,
Windows,Edge,Built-in slot,Desk sign-in,400,3,7,,
```

If you lower "Size limit" to 15, the wave asks only for 10 devices on macOS and 5 on iPadOS.

### What to do next

- **Look closer.** Each tile of the map is one combination, or *group*, and a hatched tile is unknown. Click one to open its *sheet*, which lists its testers. Choose rows in "The pilot and everyone", or a pair in "Tried apart, never together", and the charts, the map and the table follow. The headline and the wave are always about the whole fleet.
- **Add the wave's results** with "Add results". They're a file of testers' rows, which needs no `devices` column. The page says how many testers were added, how many newly failed, and how many rows were set aside.
- **Mark a failing group as fixed** in its sheet. Its trials from earlier builds are set aside, and the next wave retests the devices that failed.
- **Download the counts** from "Open a file", to keep your results and fixes, or to add to them in a spreadsheet.
- **Practice on a made-up fleet.** There are two, and each has hidden faults for "Run this wave" to find.

## The rules

The first three are from SPEC.md.

1. **A group with no trials is always shown as unknown.**
2. **Repeated sign-ins by one device count as one tester,** however many files and builds name it.
3. **The proposed wave never exceeds its size limit, or asks for more devices than a group contains.** Its retests count toward both.

### Ceilings

- **A failure rate is a share of devices.** A device has failed if any of its sign-ins did, apart from those that are set aside.
- **A ceiling is the exact one-sided hypergeometric bound,** at 90%, 95% or 99% confidence for each group alone, and is rounded toward caution. It allows for at least one more failure while any device is still to come.
- **A group is classed "Failures seen" if a tester has failed.** Any other with testers is "Well tested" up to a ceiling of 10%, "Partly tested" up to 30%, and "Barely tested" over that.
- **Ceilings are never pooled,** since a rate for all of macOS would let its tested groups vouch for its untested ones. A total shows how its devices divide by evidence.

### The wave

- **Retests are chosen first,** from the larger groups first, and within a group in its sheet's order, which goes on past the sheet's 50. A device that the wave names awaits a retest, and is named only once.
- **New testers get the room that's left.** Untested groups come before tested ones, and the larger first among each. Each is brought up to the testers per combination, as far as it has the devices. Here and for retests, groups of one size keep the order of the counts.
- **Retests come on top of the testers per combination,** so a group that has enough testers still gets them. Once a device has been retested, it's a tester like any other.
- **A wave never goes where the update is known to fail.** So a group that has failed again gets no retests until it's fixed again, though its sheet still names them.
- **The list has one line for each group.** Its number includes the retests, as it does everywhere on the page. Groups with retests head the list, larger first. A line names up to five, each in a box of its own, and says how many more the wave has there.
- **The downloaded list has a row for each retest,** with its name under `retest` and 0 under `new_testers`. Those come just before the group's usual row, which is left out if it's asked for no new testers.

### Files

- **A row either counts a combination's devices, testers included, or reports one tester's sign-ins.** A row of 0 devices or 0 sign-ins adds nothing, so it isn't matched, set aside or asked for a build.
- **A device belongs to one combination,** with its usual browser and main task, even once its trials are set aside. A file that has a tester in two is refused, with the line, and so is one that names more devices than a group contains.
- **If a file opens, every line of it that reports a failure has been counted,** or set aside by a fix. So a line break inside any cell is refused, with the line on which its row starts, even in the header or in a column that isn't read. Real notes of several lines can't be told from two stray quotes that have swallowed a row.
- **Results are added whole, or not at all.** They're read by the rules for counts, and their names are matched with the fleet's. A count of devices, even of 0, a combination that isn't in the fleet, or a file with no sign-ins is refused. Adding a file twice adds its sign-ins twice.
- **The downloaded counts open as the same fleet,** with the same fixes and retests. They have a row for each device and build, and have the columns `build` and `fixed_in` once there's a fix or a build other than 1. Results or a fix that would take them over 5 MB are refused. If nothing has changed and they'd be over 5 MB, you get the file that you opened.

### Names

- **Case, spacing and invisible characters never make one name into two.** That goes for testers, systems, browsers, readers, tasks and headings. The spaces around a name are ignored, any run of white space counts as one space, and an accent may be typed as one character or two. The invisible characters are those that Unicode ignores by default, such as a zero-width space or a soft hyphen, and the control characters that aren't white space. A name with nothing left is blank.
- **The `'` that a spreadsheet needs before a number or a formula isn't part of a name.** Both downloads add it, and the page takes it off again. So `'7` is `7`, and `A;''=1` is `A;=1`. `site/src/apostrophes.stet` gives the exact rule.
- **Nothing else is merged.** `LT 7`, `LT7` and `LT-7` are three testers, and so are names whose letters only look alike. If they're really one device, its group's ceiling will be too low.
- **A name is shown and downloaded as it was first spelled.** On the page, it never moves or reverses the words and numbers around it, even if it's written from right to left, or has a character that turns text around. Nor does a file's name.

### Builds and fixes

- **A tester's row may give the `build` that it ran on, and a count's row the build that its group was last `fixed_in`.** Each is a whole number from 1 to 10,000,000, and is ignored on the other kind of row.
- **A blank or missing build is 1, unless that could hide a failure.** It's refused for a fixed group. It's also refused if any sign-in in that file, or in the fleet that it's added to, is on a build above 1, whatever its group and even if it's set aside. A fix of another group doesn't count toward this. The refusal gives the first line that lacks its build. So a failure with no build is never cleared by a pass that was already there.
- **A trial counts unless it's from a build before its own group's fix,** in whatever order results and fixes arrive. One that's *set aside*, whether it passed or failed, counts in no figure, chart, ceiling or wave, and its device may test again.
- **A fix is in a higher build than any on which its group has failed,** and the next one is offered. So a group that has failed on build 10,000,000 can't be fixed. A `fixed_in` in the counts is taken as it stands, and failures on that build or later count.
- **A device awaits a retest** if it failed before its group's fix, and has no trial on that build or later. Only build numbers decide this, so a pass on such a build will do, even if it was reported before the failure. The headline begins with how many there are, unless a tester has failed.
- **Only a made-up fleet is given made-up results, and there a fix always works.** The group's later waves run on that build, and pass. They go to the retests that the wave names, then to the other devices whose trials were set aside, and then to new ones.

### The page

- **A sheet never names a tester that passed while it leaves out one that failed.** Testers are in order of most failures, then most sign-ins, then first report. It lists up to 50 that failed, and says how many more the downloaded counts name. If fewer than six failed, the busiest of the others fill it up to six lines. Its bars are sign-ins, to the scale of the busiest that's listed. It also names up to 50 devices that await a retest, in the same order, going by their trials that are set aside.
- **A chart shows each name whole, and says when it goes on.** If one of its names is long, they all go above their bars. It shows its seven largest rows and any that are chosen, and a button shows the rest. A map that has more bands than fit scrolls and says so, and beside taller charts it grows to their height. In the table, a long name wraps, but keeps room to fit on about two lines.
- **Tiles, bars and legends keep their colors and hatching** when they're printed without backgrounds, and in forced colors, and their words stay readable.
- **Undo takes back one wave, file of results or fix at a time,** for the last 1,000, and is only offered while it can. A double click takes back one, and two separate clicks or key presses take back two.
- **The page doesn't ask before it drops a fleet,** on a reload or for another fleet. A made-up fleet gives the same results again. A file's fleet has a notice for as long as it differs from what was last opened or downloaded, so an Undo after a download counts as a change too.

## Limits

- **A file can have up to 5 MB, 1,000 combinations, and 10 million devices in a group.** A download's columns and line ends take room, so a file that's close to 5 MB may open and then take no changes.
- **A ceiling assumes that a group's testers are a random pick of it.** Retests are picked because they failed, but count like any other tester.
- **A fix is taken on your word.** The page sets the failures aside as soon as you say so, and only retests can show that you were right.
- **A new build could break a group whose older evidence still counts.** A fix sets aside only its own group's trials, so every other group keeps its ceiling, even if none of its testers has run the new build.
- **A mistyped fix** is put right by Undo, or by editing `fixed_in` in the counts.
- **After a fix, a small group's "new testers"** may have to be devices whose trials were set aside.
- **A name such as `DEC-01`** is downloaded with no `'`, so a spreadsheet may turn it into a date.
- **Case is matched by Unicode's default,** so `IŞIK` and `Işık` are two names.
- **A very small band of the map** isn't to scale, and a tiny group's tile can be too small to see.

## What's proved, and what's only tested

The proofs start from rows that have already been read, and end before anything is drawn. Between those points, these are proved for every call that returns.

- **The three rules from SPEC.md hold,** and the number of sign-ins never changes a ceiling.
- **The figures are those of the trials that count,** for each group and for the whole fleet, in any order of results and fixes. A report changes only its own device and group. The headline calls a pilot clean exactly when it has testers, none has failed and no device awaits a retest.
- **A ceiling never flatters a group** whose testers are a random pick of it, and nor does its label or its class. That it's no higher than it has to be is only tested, against exact counting.
- **The wave chooses its retests and new testers as its rules say,** and avoids known failures. Its forecast gives each group just the testers that it's asked for. That the wave was planned for those groups is checked on every call.
- **A fix forgets no failure.** One that's made on the page is in a higher build than any that failed there, and a device that failed awaits a retest until it has a trial on that build or later. A failure with no build isn't cleared by an earlier pass. Which files are refused for a blank build is only tested.
- **A sheet lists the worst devices first,** with their own figures and the right number of lines. That it lists none twice is only tested.
- **Splitting groups for a chart leaves none out,** and the pairs that were only tried apart are all found.
- **The downloaded counts of a file that opened are at most 5 MB.** That's checked each time that results or a fix are added. That they read back as the same fleet is only tested.

Everything else is only tested. That includes:

- Reading files, matching names, writing the downloads, Undo, the notice of changes and the made-up fleets.
- The order of groups or devices that tie, which groups a selection keeps, and that nothing panics, up to the largest file.
- All that a view draws, and that the page joins the parts up. The six `tested claim`s in `dashboard` say that the totals, ceilings, wave and forecast follow the open fleet and the settings on screen.
- Three lookups that the proofs take on trust: which of a group's names is its system, browser, reader or task, which percent each confidence stands for, and each class's words and color. No test checks a color but a failing tile's red and an unknown one's hatching.

## Working on it

    stet prove --thorough && stet test --thorough --scripts
    stet release        # writes the site to site/dist

The tests need Chromium, and the scripts in `test` need Node too. The code is in `site/src`.

| To find | Look in |
|-|-|
| How a file is read | `file_rows`, and then `intake` and `blank_build` |
| Which spellings are one name | `names` and `apostrophes` |
| Testers, fixes and who awaits a retest | `device`, `rollout`, `follow_up` and `tester_list` |
| Ceilings and totals | `evidence`, `chance`, `tally` and `blind_spots` |
| The wave | `wave`, whose rules are named in `wave_rules` |
| The downloads | `counts_download` and `wave_download` |
| The page | `dashboard` and `wave_limits` for its state, `wording` for its sentences, and `app` for its views |

A module's tests are beside it, under the same name. Rules that span several modules are tested in `fixes`, `retests` and `undo`. `story` follows one fleet through its results and fixes, `ledger` compares generated ones with a plain list of rows, and `readme` runs the example above. The tests' shared helpers and fleets are in `testing`. The scripts in `test` check what a page test can't: print and forced colors, the order in which words are drawn, slow files and the end of Undo.

The page uses Stet's look, data table, dialogs, menus, tooltips, uploads, icons and undo. Stet has no part for charts, so those are drawn here. Three parts that might have fitted were left:

- **Toasts** were left because what a wave, results or a fix did should stay, with its Undo, until the next change.
- **MultiSelect** was left because the charts' own rows are the filter.
- **Zoomable** was left because every tile, however small, has a row in the table.
