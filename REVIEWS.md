# Reviews

## 2027-01-09, at 557b949

**No bug found.** There are some questions for the owner below.

### What was tried

All of it was on the built page, in Chromium.

- **The proved rules, against a separate model with exact counting.** 421 random fleets went through results, refused results, fixes, Undo, changed settings, and downloading and reopening. In 5,580 checks, the headline's figures, tiles, table, sheets, number of pairs, wave, forecast and downloaded list all agreed with it. Names included `__proto__`, `10.10`, `=1`, markup, commas and quotes.
- **Odd files and entries:** one cut short, two joined, tabs, UTF-16, a stray quote, and the counts or the wave's list given as results. Limits and builds such as `1,000`, `3.1` and `1e3`. Each was read rightly or refused.
- **Both made-up fleets,** through waves and fixes until nobody was left to add, and then downloaded and reopened. Also double clicks, the table's pages and filter while the fleet changes, and a phone's width.
- **The largest input.** Files of about 5 MB opened in under 3 s, with 1,000 groups or with 265,677 testers in one. On 120,000 devices, a fix or a file of results took about 0.4 s. Each file of results kept 0.7 MB for Undo, or nearly 800 MB after 960 of them.

### For the owner to decide

None of these breaks a rule in README.md, but each could hurt a user. The worst come first.

1. **A failure with no build can be cleared by passes that came before it.** Open a group of 40 in which D0 to D29 each passed on build 7. Add results with no `build` column, in which D0 to D2 fail every sign-in. They're taken for build 1, so the sheet offers a fix in build 2. Accept it, and the page says "The pilot is clean" and "Well tested", at ≤ 5.0%, and asks for no retests. Should a blank build be refused once a fleet has any other build, as it is after a fix?
2. **A fix's build can be mistyped, and then hides new failures from the figures.** Type 22 for 2, and add a device that fails 9 of 9 sign-ins on build 2. The page says "none newly failed, and 1 row was set aside", and only asks for a retest. The sheet can't change a fix, so once the counts have been reopened, the only way back is to edit `fixed_in` by hand. Should a fix be open to correction?
3. **Unsaved results are easy to lose.** A double click on Undo took back two files of results, and there's no Redo. Choosing a made-up fleet drops a file's changes, without a question or an Undo. And the notice of changes goes when a download is asked for, even if the browser blocks it.
4. **Control characters make one device into several testers.** `A`, and `A` followed by U+0000, U+001A, U+007F or the blank U+2800, are five testers. They can't be seen, but aren't among the characters that Unicode ignores by default. Should they be dropped or refused?
5. **Retests alone can make a group "Well tested".** In a group of 1,000, 30 devices failed on build 1 and passed on its fix. With no other testers it shows ≤ 9.3%, and at the usual settings the wave asks for nobody there. They aren't a random pick, which README.md says, but the page doesn't mention for retests.
6. **A group that fails again gets none of its retests.** With a fix in 2, A and B failed on build 1, and B failed again on 2. A awaits a retest, but the wave says "There's nobody to add". TICKET.md makes no such exception.
7. **"New testers" may have to be old ones.** A fixed group of 12 has all 12 named on build 1, and one of them failed. The list asks for that retest and 10 `new_testers`, but results with any new name are refused. Nothing in the list says to go back to the devices that passed before.
8. **A failing group can be invisible on the map.** A group of 2 beside one of 20,000 gets a tile 0.06 pixels wide. The headline and the table do show its failure.
9. **A large file can open and then take no fix.** One of 4.6 MB, with no `build` column, is refused with "That would take the downloaded counts over 5 MB."
10. **Undo stays on screen once its 1,000 steps are used up,** and does nothing. This was seen after 1,003 waves.

## 2027-01-09, at 97df736

**One small bug,** which takes a name that a real fleet is unlikely to have. The code is the same as in the review above, so this one looked elsewhere.

### Bug: an invisible character can make one device into two testers

Open these counts, with a zero-width space (U+200B) in place of `<ZWSP>`:

    system,browser,reader,task,devices,tester,sign_ins,failures
    Mac,Safari,USB,Desk,2,,,
    Mac,Safari,USB,Desk,,'+%,1,0
    Mac,Safari,USB,Desk,,'+<ZWSP>%,1,0

- **The right answer** is 1 tester, "≤ 50%" and "Barely tested", as it is without the U+200B. README.md says "Spacing and invisible characters never make one device into two testers, or one combination into two."
- **The page shows** 2 testers, "≤ 0.0%" and "Well tested". The sheet says "There's nobody left to test."
- **Other names that split** are `A;''=1` with a U+200B after its `;`, and `;''+` with a no-break space (U+00A0) at its end. Used as tasks, the two spellings of `'+%` make two combinations.
- **Every name that split** had a `'` straight before a `+`, `-` or `=`. None of 31 likelier names did, such as phone numbers, dates and `007`, with or without a `'` in front.

### What was tried

All of it was on the built page, in Chromium. Apart from the bug and the questions below, nothing was wrong.

- **Names.** About 90,000 random ones, mostly of punctuation, spaces and invisible characters, were opened, downloaded, reopened, and added as results with other spacing. The downloads always reopened with the same testers.
- **The linked charts, against a separate model.** 60 random fleets, at five widths, went through 600 choices of rows, folds and arrangements. It checked the shares, the bars' lengths, the cards' device counts, and which tiles fade, their areas and their overlaps.
- **Large ceilings.** 120 matched exact counting, at all three confidences, with up to 10 million devices and 2,000 testers or failures.
- **The controls.** The sliders, the table's search and every sort, waves and fixes by keyboard, Back and reload, dropped files and folders, the same file chosen again, and slow reads with a second file or Escape.
- **Files** with repeated or blank headings, short rows, semicolons and old Mac line ends. Each was read rightly or refused.
- **Other displays:** dark mode, high contrast, print, Hebrew names and a window of 320 by 256.
- **Slow cases.** A group with 100,000 failed testers opened in about 3 s. The slowest click took 9 s, with all four charts unfolded to 1,000 rows each.

### For the owner to decide

These go on from the ten above. The worst come first.

11. **A spreadsheet may rename a tester in the downloads.** `DEC-01` and `MAR1` are written with no `'`, and `stet doc csv.Writer.for_people` warns that such codes are read as dates. If the counts were saved from a spreadsheet, as README.md suggests, that device's next results would make a second tester, and wouldn't clear its retest. There was no spreadsheet here, so only the missing `'` was seen. Should names that look like dates be marked too?
12. **In print and in high contrast, the charts have no bars and the map has no colors.** Run Harbor City's first wave, and print without backgrounds, or turn on forced colors. A failing tile looks like a well tested one but for its number, and a small unknown tile is blank. The headline and the table still give the failures. Should the fills be kept?
13. **Turkish names aren't matched across case.** `IŞIK` and `Işık` are two testers, and so are `İPEK` and `ipek`. That's Unicode's default, but README.md only says "without regard to case". Should they be one, or should it say so?
14. **A name's direction spills into the words beside it.** A system named `Win` and then U+202E, with 120 devices, has the heading "Win secived 021" on the map. An ordinary Hebrew name is drawn between "120" and "devices". Should names be kept apart from the text around them?
15. **A small band's tiles aren't to scale,** though the map says that a tile's size is its devices. Beside a system of 20,000, one of 200 and one of 1 both get a tile of 650 by 6 pixels. Their headings have the right counts. Is that the right price for keeping them visible?
