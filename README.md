# Who the Pilot Missed

A rollout dashboard that compares the early users of new sign-in software with the whole fleet. It shows which combinations of system, browser, card reader and task a clean pilot says nothing about, and proposes a small next wave to find out. It runs in the browser, and saves and sends nothing, so a reload starts it over.

It's written in Stet, whose pages are experimental. It has only been tried in Chromium.

    stet run --watch    # serves it at http://127.0.0.1:8080
    stet release        # writes the site to site/dist
    stet prove --thorough && stet test --thorough --scripts

## Using it

- **Read the map.** Each tile is one combination, or *group*. Its number is how high its failure rate could still be, and a hatched tile is unknown. Click one to see its testers.
- **Narrow it down.** Choose rows in "The pilot and everyone", or a pair in "Tried apart, never together". The charts, the map and the table follow. The headline and the wave are always about the whole fleet.
- **Plan a wave.** Set its size limit and the testers per combination, and download the list. Untested groups go first, largest first, and spare room tops up those with few testers.
- **Run it.** The two made-up fleets have hidden faults for "Run this wave" to find. A fleet from a file is never given made-up results.
- **Open your own counts,** as a CSV file of up to 5 MB and 1,000 combinations. A row either counts a combination's devices, testers included, or reports one tester's sign-ins. Names are matched without regard to case or the spaces around them.

      system,browser,reader,task,devices,tester,sign_ins,failures
      macOS,Safari,USB reader,Desk sign-in,540,,,
      macOS,Safari,USB reader,Desk sign-in,,MAC-017,26,0

## The rules that it keeps

| Rule | Proved | Only tested |
|-|-|-|
| A group with no trials is shown as unknown | A group has no rate, is classed as unknown and is labeled "Unknown" exactly when it has no testers. The totals of unknown groups and devices count just those groups. | That each view draws these. |
| Repeated sign-ins by one device are one tester | A group's testers and failed testers are counts of distinct device names. Signing in again never adds a tester or takes back a failure, and the number of sign-ins never changes a ceiling. | Reading the file, including that `LT-7` and `lt-7` are one name. The totals of sign-ins. |
| A wave never exceeds its size limit | Its requests add up to no more than the limit that it was given. | That it's given the limit on screen, and that the list and the download match it. |
| A wave never asks for more devices than a group contains | It asks each group at most once, for no more than the devices that aren't testers yet. | |
| The largest untested groups come first | An untested group is only left out of a full wave, all of whose groups are untested and at least as large. Each untested group in the wave gets the testers per combination, or all its devices, except that the last may get fewer if the wave is full. | The order of the list, and the topping up of tested groups. |
| A wave avoids known failures | It includes no group in which a tester has failed. | |
| A ceiling stays within the facts | It's at least the failures seen, and at most those plus the devices still to come. It's zero only if every device has passed. Turning it into tenths of a percent rounds up. | Its actual value, which is compared with exact counting for every group of up to 25 devices, and for a few large ones. Rounding it up again for its label. |

The proofs are about calls that return, and none is about what a view draws. Page tests read back the figures, bars and lists for a small fleet that's worked out in `site/src/clinic.tests`.

## Choices where the brief was silent

- **A failure rate is a share of devices,** and a device has failed if any of its sign-ins did.
- **A ceiling is the exact one-sided hypergeometric bound,** at 90%, 95% or 99% confidence, but allows for at least one more failure while any device is still to come. It assumes that a group's testers are a random pick of it, and the confidence is for each group alone.
- **Ceilings are never pooled.** A rate for all of macOS would let its tested groups vouch for its untested ones, so a total shows how its devices divide by evidence.
- **A device belongs to one combination,** with its usual browser and main task. A file that has a tester in two is refused, with the line.

## The code

It's all in `site/src`. The proved rules are in `rollout`, `evidence`, `wave`, `tally` and `wording`. The shared state is in `dashboard` and `wave_limits`, and `app` puts the views together, most of which have a style sheet and tests beside them.

It uses Stet's look, data table, dialogs, menus, tooltips, uploads, icons and undo. Stet has no part for charts, so those are drawn here. Three parts that might have fitted were left:

- **Toasts,** since a wave's result and its Undo should stay until the next wave.
- **MultiSelect,** since the charts' own rows are the filter.
- **Zoomable,** since a tile that's too small to read has a tooltip and a row in the table.
