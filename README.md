# Seed Jars

A seed library's log of small sprouting tests. It follows each jar's decline, and says which varieties must be regrown before they're lost. It's one web page with no server, written in Stet, whose pages are experimental.

    stet run --watch    # serves it at http://127.0.0.1:8080 (needs Node 22.15 or later)
    stet test           # the page tests need Chromium
    stet prove
    stet release        # writes site/dist, which works in any folder of any host

## Using it

It opens on a sample library. **Start your own** empties the shelf.

- **This season** lists the varieties to regrow, why, and how many seeds to give a grower. A chart shows how long the others can wait.
- **Shelf** draws every jar. Open one for its curve and its log, and to test it, lend from it or shelve seed that was returned.
- **Tests** has the towels that are under way, and the schedule. To count a towel, tap the seeds that sprouted.
- **Lending** says how many packets each jar can spare, and how full to make them.

Records stay in the browser. The top bar has Undo, and a menu with backups and **How it works**, which explains each figure.

## Open questions

The brief leaves these open. They're decided as follows, and a seed librarian should look them over.

- **How large is a reserve?** It's enough for two sowings of the crop's fewest plants, at the low end of each jar's 80% range, as the seed will be next season.
- **When must a variety be regrown?** When its jars at 50% or better won't fill that reserve next season. None of it is then suggested for lending.
- **What's usual for a crop?** The lifespans and plant counts in `site/src/rules/crops.stet` are round rules of thumb, and weren't checked against a reference. Tests correct the lifespans. The counts can only be changed there.
- **When is a season?** Seed counts as harvested on September 1 and sown on May 1, which suits the northern hemisphere.

## The rules that it keeps

**Seeds used in tests are subtracted exactly.** It's proved that logging a test takes just the seeds that were sown, from that jar and no other, and that counting the towel later takes no more. No jar can give more seed than was put in it. An entry is refused only if its jar is missing, has too few seeds or can't have that date.

**Suggested lending never touches the reserve.** It's proved of each variety's plan that taking every suggested packet and test at once leaves a full reserve, or else that nothing is suggested. So is that a variety on the list to regrow gets no packets, that a packet is the fewest fives of seeds that should give its seedlings, and that dividing the seed holds back less than one seedling too many. All of that takes the estimated rates as given. Estimating them, and sorting jars into varieties, are only tested.

**Returned seed starts its own history, and never makes an old jar look younger.** It's proved that a return makes a new jar with an empty log, and leaves every other jar as it was. It's also proved that a jar's fit comes only from its own tests and the jars that it leans on, and that those never include returned seed that was shelved after it, or harvested in its year or later.

**Only tested:** the fit, the schedule, the list to regrow, saving, and all that the page shows. In 400 simulated libraries that follow the fit's own assumptions, its range held the true rate about four times in five. It hasn't been tried against real seed.

## Other things that you'd notice

- A volunteer can log a loan that reaches the reserve, by ticking a box that says so. A test that does gets a warning. Sending seed to a grower uses the reserve freely, since that's what it's for.
- A test in a seed's first year counts only for its own jar. So fresh seed can't lift an old jar even if it's entered as a donation.
- Jars that are filed under Other lean only on their own variety.
- A towel holds 1 to 100 seeds, and a jar up to a million. A spoiled towel's seeds stay subtracted.
- There's no way to add seed to a jar, except to erase a mistaken entry or correct its label.
- A variety whose jars are all empty stays on the list until they're removed. A grower counts for the season in which they took the seed.
- Undo goes back 50 steps, and forgets them at a reload or when another tab saves.
- Each save refits every jar, which took about half a second with 600 jars.

## The code

`site/src/rules/` has the rules and their claims, and no vars or views. Begin with `jar.stet`, and then read `decline.stet`, `leaning.stet`, `reserve.stet` and `plan.stet`. `site/src/store.stet` saves the library, and the files beside it are screens and forms.

The page uses Stet's look, data tables, dialogs, menus, toasts, tooltips, combobox, uploads, icons and undo. It leaves out `widgets/tabs`, since screens are links that Back should follow, and `extra/zoomable`, since a jar's chart always fits. Stet has no part for charts, so those are drawn here.
