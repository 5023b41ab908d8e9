# Reviews

## 2027-01-09, at 557b949

**No bug found.** There are some questions for the owner below.

### What was tried

All of it was on the built page, in Chromium.

- **The proved rules, against a separate model with exact counting.** 421 random fleets went through results, refused results, fixes, Undo, changed settings, and downloading and reopening. In 5,580 checks, the headline's figures, tiles, table, sheets, number of pairs, wave, forecast and downloaded list all agreed with it. Names included `__proto__`, `10.10`, `=1`, markup, commas and quotes.
- **Odd files and entries:** one cut short, two joined, tabs, UTF-16, a stray quote, and the counts or the wave's list given as results. Limits and builds such as `1,000`, `3.1` and `1e3`. Each was read rightly or refused.
- **Both made-up fleets,** through waves and fixes until nobody was left to add, and then downloaded and reopened. Also double clicks, the table's pages and filter while the fleet changes, and a phone's width.
- **The largest input.** Files of about 5 MB opened in under 3 s, with 1,000 groups or with 265,677 testers in one. On 120,000 devices, a fix or a file of results took about 0.4 s. Each file of results kept 0.7 MB for Undo, or nearly 800 MB after 960 of them.

### For the owner to decide

None of these breaks a rule in README.md, but each could hurt a user. The worst come first.

1. **A failure with no build can be cleared by passes that came before it.** Open a group of 40 in which D0 to D29 each passed on build 7. Add results with no `build` column, in which D0 to D2 fail every sign-in. They're taken for build 1, so the sheet offers a fix in build 2. Accept it, and the page says "The pilot is clean" and "Well tested", at ≤ 5.0%, and asks for no retests. Should a blank build be refused once a fleet has any other build, as it is after a fix?
2. **A fix's build can be mistyped, and then hides new failures from the figures.** Type 22 for 2, and add a device that fails 9 of 9 sign-ins on build 2. The page says "none newly failed, and 1 row was set aside", and only asks for a retest. The sheet can't change a fix, so once the counts have been reopened, the only way back is to edit `fixed_in` by hand. Should a fix be open to correction?
3. **Unsaved results are easy to lose.** A double click on Undo took back two files of results, and there's no Redo. Choosing a made-up fleet drops a file's changes, without a question or an Undo. And the notice of changes goes when a download is asked for, even if the browser blocks it.
4. **Control characters make one device into several testers.** `A`, and `A` followed by U+0000, U+001A, U+007F or the blank U+2800, are five testers. They can't be seen, but aren't among the characters that Unicode ignores by default. Should they be dropped or refused?
5. **Retests alone can make a group "Well tested".** In a group of 1,000, 30 devices failed on build 1 and passed on its fix. With no other testers it shows ≤ 9.3%, and at the usual settings the wave asks for nobody there. They aren't a random pick, which README.md says, but the page doesn't mention for retests.
6. **A group that fails again gets none of its retests.** With a fix in 2, A and B failed on build 1, and B failed again on 2. A awaits a retest, but the wave says "There's nobody to add". TICKET.md makes no such exception.
7. **"New testers" may have to be old ones.** A fixed group of 12 has all 12 named on build 1, and one of them failed. The list asks for that retest and 10 `new_testers`, but results with any new name are refused. Nothing in the list says to go back to the devices that passed before.
8. **A failing group can be invisible on the map.** A group of 2 beside one of 20,000 gets a tile 0.06 pixels wide. The headline and the table do show its failure.
9. **A large file can open and then take no fix.** One of 4.6 MB, with no `build` column, is refused with "That would take the downloaded counts over 5 MB."
10. **Undo stays on screen once its 1,000 steps are used up,** and does nothing. This was seen after 1,003 waves.
