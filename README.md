# Seed Jars

A seed library's log of small sprouting tests. It follows each jar's decline, and says which varieties must be regrown before they're lost. It's one web page with no server, written in Stet, whose pages are experimental.

    stet run --watch    # serves it at http://127.0.0.1:8080 (needs Node 22.15 or later)
    stet test           # the page tests need Chromium
    stet prove
    stet release        # writes site/dist, which works in any folder of any host

## Using it

It opens on a sample library. **Start your own** empties the shelf.

- **This season** lists the varieties to regrow, why, which jars to test first, and how many seeds to give a grower. A chart shows how long the others can wait.
- **Shelf** draws every jar. A search for just "jar" and then a number finds that jar alone. Open one for its curve and its log, and to test it, lend from it, pour it into another or shelve seed that was returned.
- **Tests** has the towels that are under way, and the schedule. To count a towel, tap the seeds that sprouted.
- **Lending** says how many packets each jar can spare, and how full to make them.
- **Growers** follows each grow-out until its seed is home, or it fails.

Records stay in the browser. The top bar has Undo, and a menu with backups and **How it works**, which explains each figure.

## Grow-outs

- **Starting.** Sending seed starts a *grow-out*. It belongs to the season of the day sent, and is due by December 31 of that season's year, or of the next if "Seeds in its second year" is ticked. That starts ticked for beet, cabbage, carrot, chard, kale, leek, onion, parsley, parsnip and turnip, and the call for growers says that these take two years.
- **More seed** for the same grower, variety and season joins their newest such open grow-out, whose due date stays. The newest is the last to be entered, whatever day it was given. Growers' names match as varieties' do.
- **Its variety** is that of its *main jar*, which gave the most seeds, or has the lowest number on a tie.
- **Its plants** are each sending's seeds times that jar's best estimate in whole percent, added up and rounded down. The estimate is the jar's current fit at that season's May 1, or on the day sent if that's later. A jar whose label now gives another variety adds none.
- **With a grower.** A grow-out is *short* below its crop's fewest plants, and *overdue* after its due date. A listed variety is "With a grower" just when some open grow-out is neither. Otherwise the page asks for a grower, with a full sowing.
- **Returned.** If a variety has open grow-outs, its return form needs a choice of one, or none. Choosing one fills in its grower, and the earlier of its due year and this year. The new jar is grown from the main jar, and can't have a harvest year before the year of the last sending, even by a correction.
- **Failed.** That takes a day from the last sending to today, and an optional reason.
- **Only a volunteer ends one, and never twice.** It can be reopened, unless its returned jar is on the shelf. Removing that jar doesn't reopen it.
- **Growers** lists the open ones by due date, then day first sent, then grower. Ended ones follow, latest first, and newest first within a day. "On the bench" counts every overdue one, even if its variety isn't listed.
- **Erasing a sending, or removing its jar,** takes it out of its grow-out, which goes when it has none. A jar with seed in an open grow-out can't be removed.
- **An older library or backup** opens as if its sendings and returns were entered by day, sendings first. Each return then ends the oldest open grow-out of its variety and grower that its year allows, if any. The tick is as it would have started, and a return's variety and grower are the ones now on its label. So a return with no grower's name leaves its grow-out open, until someone records it as failed or erases the sending.

## Pours

- **Pour into another jar,** in a jar's menu, moves all of its seed into another jar of its variety, dated today. It's disabled if the jar is empty, or is its variety's only one.
- **Both jars keep** their numbers, labels, logs and grow-outs, and each log gains a line. The seed is then the receiving jar's own, and goes by that jar's tests. A pour doesn't change what a jar began with, and its picture is full while it holds that many or more.
- **A test can't be dated before the latest pour into its jar,** since it would count for seed that wasn't on the towel. That day itself is allowed. To log an earlier one, erase the pour first.
- **Erasing either line** takes back both, and those seeds. That's refused if the receiving jar now has fewer, or either jar has been removed. Removing a jar leaves the other's seeds and line.
- **Correcting a starting count** doesn't change how many were poured, and is refused if it would overdraw the jar. That goes by its count now, as erasures and backdated entries do, so a line from before a pour can show fewer than none left.
- **No jar passes a million seeds,** whether by a pour, an erasure or a correction.

These pours are refused, since they'd break the rules that it keeps. The form says why as soon as the jar is picked.

- **Returned seed is never poured, or poured into.** It would lose its own history. In an old jar it would lift the next test, and old seed in its jar would pass for fresh.
- **Different harvest years aren't mixed.** A test of fresh seed under an old label would make the crop's other old jars look younger.
- **Neither jar can have a towel waiting.** Its count would go to the wrong seed.
- **Uncounted seed can't go into a counted jar.** It could be dead, but would pass for counted, miss its first test and free the reserve for lending.
- **Weak and strong seed aren't mixed,** in either direction and whatever the jars' sizes. That's when either jar's best estimate for next season is below the low end of the other's range, which is what its reserve counts on. Those are whole percents, and a tie is allowed.
- **No pour takes a variety off the list to regrow.**

Any other pour is taken, and changes no fit. So until its next test, a jar that took in somewhat weaker seed is rated too high. Seed that's poured on again is judged by the jar that it was last in.

**No pour is judged again,** even after a label is corrected or a test erased. A saved pour or test that would now be refused still counts, opens with no warning, and can be erased.

## Rules of thumb, and limits

- **The reserve** is enough for two sowings of the crop's fewest plants, at the low end of each jar's 80% range, as the seed will be next season.
- **A variety must be regrown** when its jars at 50% or better won't fill that reserve next season. None of it is then suggested for lending.
- **The crop figures,** which are the lifespans and plant counts in `site/src/rules/crops.stet`, are round rules of thumb, and weren't checked against a reference. Tests correct the lifespans. The counts can only be changed there.
- **Seasons** suit the northern hemisphere. Seed counts as harvested on September 1 and sown on May 1.
- **A first test from the reserve** can itself put a variety on the list to regrow.
- **Frozen seed** is outside the fit. No jar is fitted as lasting much over ten times its crop's usual life, so onions of 1990 that sprout 95 of 100 are put at 26%.
- **A damp or frozen jar sways its crop's other jars,** since they lean on its tests and a jar can't be marked as stored differently.
- **A good retest doesn't cancel a bad towel.** Both count, until the bad one is erased.
- **One seed makes a count.** A towel of any size makes its jar counted.
- **An untested jar can decide the list to regrow, or "With a grower",** though its rate is a guess.
- **A biennial's harvest year may be filled in too late.** The return form goes by its grow-out's due year, even if the seed came back before that year's harvest.
- **A browser that crashes** can lose its last minute of saves, and one that clears its storage loses all but the backups.

## The rules that it keeps

A jar is *counted* once its log has a towel with a count, and a waiting or spoiled towel has none. Its *fit* is the curve that gives its estimated rates.

**Where the proofs stop.** These limits apply to every rule below.

- The estimated rates are taken as given, and so is which jars are counted or have a towel waiting. Working those out is only tested.
- Poured seed is taken to sprout at the receiving jar's rate. If it's really weaker, suggested lending can leave too little for the reserve, and a variety can be missing from the list to regrow.
- The proofs are about the rules in `site/src/rules/`, one change at a time. They don't cover what the forms pass to those rules or what the screens show, and don't rule out a panic. Undo and restoring a backup replace the whole library, so they aren't changes in this sense.

**Seeds used in tests are subtracted exactly.** It's proved that:

- Logging a test takes just the seeds that were sown, from that jar and no other. It's refused only if the jar is missing or has too few seeds, or the date is in the future, before the harvest's year, or before a pour into that jar.
- No jar can give more seed than it began with and has had poured in, or hold over a million.
- A count goes on the towel that was named, takes no more seed and changes nothing else. It's refused only if that towel isn't in the jar's log.
- Erasing an entry other than a pour removes just that entry, and gives back just its seeds. It's refused only if the entry is missing, or the jar would pass a million.

**Suggested lending never touches the reserve.** An uncounted jar could be dead, so no other jar's reserve, test or packets rely on it. The list to regrow, how long a variety can wait, and a grower's seed do go by all of its jars. It's proved that:

- Each jar is reckoned once, with its own variety, its own seeds and its own fit.
- If a jar is offered for lending, or for a test from its spare seed, then that jar and its variety's counted jars still fill the reserve after every suggested packet and test.
- A variety's jars fill its reserve in turn, and each holds back just what the counted jars before it left missing. The counted jars fill it if they can, with less than one seedling over.
- A variety is on the list to regrow just when its jars at 50% or better wouldn't fill its reserve, in this season or the next.
- A jar gets no packets if its variety is on that list, or would be without its other uncounted jars. Otherwise it gets all that it can fill after its reserve and its next test, unless its seed is too weak to lend.
- A packet is the smallest multiple of five seeds that should give the crop's seedlings for a packet, at today's rate.

That the strongest jars take the first turns is only tested, and so it's only tested that suggested lending can't put a variety on the list. So is that shelving an uncounted jar never lowers another's reserve or adds to its packets, and when a jar says that it's waiting.

**An uncounted jar is due its first test now, if it has the seed,** however low its estimate, unless a towel is waiting. The schedule says when that test uses the reserve, and a listed variety's card suggests it first. It's proved that:

- The test is scheduled just when the jar has 10 seeds outside its reserve, or 100 in all.
- Only an uncounted jar with fewer than 10 to spare is scheduled for a test from its reserve. That test is of 10 seeds, which is a tenth of the jar at most.

Any other test is of 20 seeds if the jar began with 300 and can spare 20, and otherwise of 10, which is only tested.

**Returned seed starts its own history, and never makes an old jar look younger.** This is about seed that's shelved as returned, and not seed that's entered with "Add a jar". Its *parent* is the jar that it was grown from. An *old jar* is any that was shelved before it, or harvested no later. It's proved that:

- A return makes a new jar of its parent's variety, with an empty log. Unless it ends a grow-out, it's refused only if the parent is missing, or its year is before the parent's or still to come.
- While its parent is on the shelf, a returned jar can't be corrected into another variety that's there, except its parent's. It can take a new name, since it may have crossed.
- No seed is ever poured into a returned jar, or out of one.
- However much returned seed is shelved, tested or removed, an old jar keeps the same rates for every day and season, and the same day for its next test. Its part of the reserve can change, and so can its packets and whether it has seed to spare for that test.

**Every sending is in exactly one grow-out, and a returned jar ends one at most.** That's proved of every change, and checked whenever a library is read. It's also proved that:

- Seed joins the newest grow-out that can take it, or else starts one, and changes no grow-out's due date. Which ones can take it is only tested.
- Only a return or a failure ends a grow-out, and only an open one. Only a reopening undoes that. Each changes no grow-out but the one that's named.
- A grow-out's return is grown from its main jar. It's refused only if the grow-out is missing or has ended, or the year is before a sending's or that jar's, or still to come.
- A failure is taken just when the grow-out is open and the day is from its last sending to today. A reopening is taken just when it has ended and no jar on the shelf ended it.
- Failing or reopening one leaves every jar as it was, and so changes no rate, reserve or packet, nor the list to regrow.
- A grow-out goes just when it has no sending left. A jar can be removed just when it has no seed in an open one.

**A listed variety is "With a grower" just when it has a grow-out that isn't short, overdue or ended.** That's proved, and so is how its plants are added up. That each sending's rate is read for the right day is only tested, and so are the order on Growers and working out an older library's grow-outs.

**Pouring, or taking a pour back, never makes or loses a seed,** and changes no third jar's records and no grow-out. That's proved, and so is that either does nothing if it's refused. It's also proved that:

- A pour moves all of the jar's seed, and adds one line to each log. Taking it back removes just those lines, and returns just those seeds.
- A pour is refused just when a jar is missing, they aren't two jars of one variety, there's no seed to pour, it would pass a million, a harvest year is still to come, or it's one of the kinds that are listed under Pours.
- A pour never changes a seed's harvest year, moves uncounted seed into a counted jar, or touches a jar that has a towel waiting.
- No pour, however small, adds seed whose best estimate for next season is below the rate that the receiving jar's reserve counts on. Nor does it put seed in a jar that's rated below what that seed's own reserve counted on.
- Every variety that was on the list to regrow before a pour is on it afterward, that day.
- Taking one back is refused only if either jar or line is missing, the receiving jar has fewer seeds than were poured, or the other would pass a million. A line that was edited to name its own jar is refused too.

That the two lines stay a pair through other changes is only tested. So is that after one pour and all suggested lending, the mix should still fill the reserve, at its best estimate. If that jar is poured on into another, it may not.

**A change to one jar leaves the others' records alone.** That's proved of adding, returning, logging, sending, counting, erasing anything but a pour, correcting and removing, and so is that a refused change does nothing. Their rates can still move, since jars of a crop lean on each other's tests. A corrected jar keeps its number, its log and where it came from.

**Harvest years stay possible.** A harvest year is impossible if it's before its parent's, before the year of its grow-out's last sending, or after a year in which the seed was used or came back. Only years are compared, so seed of 2026 can have a test dated January 2026, even if it came back later. It's proved that:

- No change gives an impossible year to a library that had none.
- A correction is refused only for an impossible year, a year that's still to come, a count that would overdraw the jar or take it past a million, a variety that returned seed can't take, or a missing jar. The page also refuses one if another tab has changed that label since the form was opened, which is only tested.
- If a saved library or a backup has a year that's impossible or still to come, the warning's list has just the jars concerned. Such a library still opens, so that it can be corrected.

**A variety keeps one spelling.** It's proved that no change gives two spellings to names that read the same, in a library that had none. Which names read the same is only tested.

**Checked at run time:** a saved library or a backup is refused if a jar is overdrawn or holds over a million, a towel sprouted more than was sown, two jars or two grow-outs have one number, a sending is in no grow-out, a grow-out has no sending, or one jar ends two.

**A saved library that can't be read stays in reach.** Its warning downloads the text exactly as it was saved, says whether the sample is showing, and stays through changes and reloads until it's dismissed. That's only tested.

**Only tested:** the fit and its rates, the days of later tests, how long a variety that isn't listed can wait, what a grower is given, saving, two tabs at once, Undo, and all that the page shows. Random runs of changes to grow-outs and pours are compared with plain models of their rules. In 400 simulated libraries that follow the fit's own assumptions, its range held the true rate about four times in five. It hasn't been tried against real seed.

## Other things that you'd notice

- A volunteer can log a loan that reaches the reserve, by ticking a box that says so. A test that does gets a warning. Sending seed to a grower uses the reserve freely, since that's what it's for.
- A jar that holds more or lends less because of uncounted jars says that it's waiting for them. It names each one that has seed and is either better than its own or at 50% or more this season. One of those may be too small for the schedule, and then has to be tested from its own page.
- A test in a seed's first year counts only for its own jar. So fresh seed can't lift an old jar even if it's entered as a donation.
- If a jar's latest tests are far worse than its curve, it may have got damp, so it's fitted to those tests alone and its page says so. A test on a later day is a later test, whatever the month. A good towel afterward brings the earlier tests back.
- A name takes the shelf's spelling if it differs only in capitals, extra spaces, or the style of its apostrophes, quotes or dashes. A correction says when that happens. So to change just those in a variety of several jars, give each of its other jars a new name first.
- Jars that are filed under Other lean only on their own variety.
- Until a grow-out is chosen, the form for returned seed fills in the latest September's harvest. From May it fills in this year's, if the variety is with a grower. Choosing none takes back the grower and the year that a grow-out filled in.
- A grow-out keeps its grower's name as it was first typed. To change that or its tick, erase its sendings and send them again.
- A tab that's still running the page from before grow-outs drops them when it saves. They're then worked out as for an older library, which loses failures and ticks, so reload such tabs first.
- A tab that's still running the page from before pours can't read a library that has one. It shows the sample and the warning, and a change there sets the real library aside, so reload such tabs first.
- A towel holds 1 to 100 seeds, and a jar up to a million. A spoiled towel's seeds stay subtracted.
- There's no way to add seed to a jar, except to pour another jar in, erase a mistaken entry or correct its label.
- If a saved library already has seed that's older than its parent, a correction to either jar has to put that right. Removing a jar lifts its limits on its parent's year, and on its children's years and varieties.
- Only a correction to a returned jar is checked against its parent's variety. A saved library in which the two differ opens with no warning, and a donated jar can be given any name.
- A variety whose jars are all empty stays on the list until they're removed.
- Each unreadable library has a warning of its own, and dismissing it deletes nothing. The page's next save moves the text to the browser's key `seed-jars.unread`, or `seed-jars.unread.2` and so on. Until then, anything outside the page that overwrites it also ends its warning. In a repaired text, the `library` field is a backup that can be restored.
- Undo goes back 50 steps, and forgets them at a reload or when another tab saves.
- Each save refits every jar, which took about half a second with 600 jars.

## The code

`site/src/rules/` has the rules and their claims, and no vars or views. Begin with `jar.stet`, and then read `decline.stet`, `leaning.stet`, `reserve.stet` and `plan.stet`, whose lemmas are in `rules/proofs/`. Grow-outs are in `grow_out.stet`, `progress.stet` and `older.stet`, pours are in `pour.stet`, and `library.stet` makes every change. `site/src/store.stet` saves the library, `unreadable.stet` looks after any that can't be read, and the other files beside them are screens and forms.

The page uses Stet's look, data tables, dialogs, menus, toasts, tooltips, combobox, uploads, icons and undo. It leaves out `widgets/tabs`, since screens are links that Back should follow, and `extra/zoomable`, since a jar's chart always fits. Stet has no part for charts, so those are drawn here.
