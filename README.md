# Seed Jars

Seed dies slowly in storage, and a seed library can spare only a little of it for testing. This page keeps the library's records. Volunteers log each jar, the packets that they lend, and how many seeds sprouted on a damp towel. The page then estimates how each jar is fading, says how many packets it can spare, and lists the varieties that gardeners must regrow before they're lost.

It's one web page with no server, so your records stay in your browser. It's written in Stet, whose pages are experimental. To start it, you need Stet and Node 22.15 or later. Run this in the project's folder, and then open http://127.0.0.1:8080.

    stet run --watch

## An example

The page opens on a sample library, in which you can try anything. These steps begin your own.

1. Press **Start your own**, and then **Empty the shelf**.
2. Press **Add a jar**. Choose the crop Bean, and type the variety Provider, the harvest year 2024 and 400 starting seeds. Press **Shelve it**, and the jar's page opens.
3. Press **Test**. Say that 20 seeds were sown on December 1, 2026, and that 18 sprouted. Press **Log the test**.
4. Read the jar's figures. It now has 380 seeds, with 63 held in reserve for regrowing. It can lend 11 packets, with 25 seeds in each.
5. Go to **Shelf**, and add an older jar in the same way: the crop Pea, the variety Alderman, the harvest year 2021 and 200 starting seeds.
6. Go to **This season**. It says "Regrow 1 variety in 2027", and lists Alderman as "At risk now". The beans aren't listed, since they can wait.

You'll see those figures on any day from December 1, 2026 to August 31, 2027. In a later season the seed is older, so they'll differ.

## What's proved, and what's only tested

Stet's prover has checked the rules that matter most, for every possible library.

- A test takes exactly the seeds that were sown, and no jar is ever overdrawn.
- Suggested lending never touches the reserve that's needed to regrow a variety.
- A variety is listed just when its strong seed wouldn't fill that reserve.
- Returned seed starts its own history, and never makes an old jar look younger.
- Seed that's sent to a grower is always in exactly one of the records that follow growers.
- Pouring one jar into another never makes or loses a seed.

The estimates themselves are only tested, and so are saving, Undo, two tabs at once, and all that the page shows. The estimates haven't been tried against real seed.

The sections below give every rule and limit by subject. A rule is proved only if it follows the words "It's proved that", and the proofs stop at these points:

- They take the estimated rates as given, and also which jars are counted or have a towel waiting.
- They're about the rules in `site/src/rules/`, one change at a time. They don't cover what the forms pass to those rules, and don't rule out a panic. Undo and restoring a backup replace the whole library, so they aren't changes in this sense.

## The screens

- **This season** lists the varieties to regrow, why, which jars to test first, and how many seeds to give a grower. A chart shows how long the others can wait.
- **Shelf** draws every jar. A search for just "jar" and then a number finds that jar alone. Open one for its curve and its log, and to test it, lend from it, pour it into another or shelve seed that was returned.
- **Tests** has the towels that are under way, and the schedule. To count a towel, tap the seeds that sprouted.
- **Lending** says how many packets each jar can spare, and how full to make them.
- **Growers** follows the seed that gardeners have taken to regrow.

The top bar has Undo, and a menu with backups and **How it works**, which explains each figure.

## Jars and their logs

A jar's seed was either *donated*, which covers any that was given or bought, or *returned* by a gardener who grew it from another jar, its *parent*.

A jar's count is what it began with, changed by each entry in its log. The only ways to add seed to a jar are to pour another jar in, erase a mistaken entry or correct its label.

It's proved that:

- No jar can give more seed than it began with and has had poured in, or hold over a million.
- A change to one jar leaves the others' records alone, and a refused change does nothing. That covers adding, returning, logging, sending, counting, erasing anything but a pour, correcting and removing.
- Erasing an entry other than a pour removes just that entry, and gives back just its seeds. It's refused only if the entry is missing, or the jar would pass a million.
- A corrected jar keeps its number, its log and where it came from.
- A correction is refused only for an impossible harvest year, a year that's still to come, a count that would overdraw the jar or take it past a million, a variety that returned seed can't take, or a missing jar.

The page also refuses a correction if another tab has changed that label since the form was opened.

## Names

A variety's name takes the shelf's spelling if it differs only in capitals, extra spaces, or the style of its apostrophes, quotes or dashes. A correction says when that happens. So to change just those in a variety of several jars, give each of its other jars a new name first.

It's proved that:

- No change gives two spellings to names that read the same, in a library that had none. Which names read the same is only tested.
- While its parent is on the shelf, a returned jar can't be corrected into another variety that's there, except its parent's. It can take a new name, since it may have crossed.

Only a correction to a returned jar is checked against its parent's variety. A saved library in which the two differ opens with no warning, and a donated jar can be given any name.

## Harvest years and seasons

Seasons suit the northern hemisphere. Seed counts as harvested on September 1 and sown on May 1.

A harvest year is *impossible* if it's before its parent's, before the year of its grow-out's last sending, or after a year in which the seed was used or came back. Only years are compared, so seed of 2026 can have a test dated January 2026, even if it came back later.

It's proved that:

- No change gives an impossible year to a library that had none.
- If a saved library or a backup has a year that's impossible or still to come, the warning's list has just the jars concerned.

Such a library still opens, so that it can be corrected. If it has seed that's older than its parent, a correction to either jar has to put that right. Removing a jar lifts its limits on its parent's year, and on its children's years.

## Towels

A towel holds 1 to 100 seeds. It waits until it's counted or marked as spoiled, and a spoiled towel's seeds stay subtracted. A jar is *counted* once its log has a towel with a count, even if that towel had only one seed. A waiting or spoiled towel has none.

It's proved that:

- Logging a test takes just the seeds that were sown, from that jar and no other. It's refused only if the jar is missing or has too few seeds, or the date is in the future, before the harvest's year, or before a pour into that jar.
- A count goes on the towel that was named, takes no more seed and changes nothing else. It's refused only if that towel isn't in the jar's log.
- An uncounted jar is due its first test now, however low its estimate, unless a towel is waiting. That test is scheduled just when the jar has 10 seeds outside its reserve, or 100 in all.
- Only an uncounted jar with fewer than 10 to spare is scheduled for a test from its reserve. That test is of 10 seeds, which is a tenth of the jar at most.

Any other scheduled test is of 20 seeds if the jar began with 300 and can spare 20, and otherwise of 10. That's only tested, and so are the days of later tests.

The schedule says when a first test uses the reserve, and a listed variety's card suggests its first tests before anything else. Any test that reaches the reserve gets a warning in its form. A first test from the reserve can itself put a variety on the list to regrow.

## Estimates

A jar's *fit* is the curve that gives its estimated rates, each with an 80% range. In 400 simulated libraries that follow the fit's own assumptions, that range held the true rate about four times in five.

Jars of a crop lean on each other's tests, so a change to one can move the others' rates. Jars that are filed under Other lean only on their own variety.

A test in a seed's first year counts only for its own jar, so young seed can't lift an old jar even if it's entered as a donation. That year is reckoned as 365¼ days. So a test on the next September 1 is shared only if the year had a leap day, and otherwise sharing starts on September 2.

If a jar's latest tests are far worse than its curve, it may have got damp, so it's fitted to those tests alone and its page says so. A test on a later day is a later test, whatever the month. A good towel afterward brings the earlier tests back, but doesn't cancel the bad one, which counts until it's erased.

The estimates have these limits:

- The lifespans and plant counts in `site/src/rules/crops.stet` are round rules of thumb, and weren't checked against a reference. Tests correct the lifespans. The counts can only be changed there.
- A jar can't be marked as stored differently, so a damp or frozen one sways its crop's other jars.
- No jar is fitted as lasting much over ten times its crop's usual life. So frozen onions of 1990 that sprout 95 of 100 are put at 26%.

## The reserve and lending

A variety's *reserve* is enough seed for two sowings of the crop's fewest plants, at the low end of each jar's range, as the seed will be next season. An uncounted jar could be dead, so no other jar's reserve, test or packets rely on it.

It's proved that:

- Each jar is reckoned once, with its own variety, its own seeds and its own fit.
- A variety's jars fill its reserve in turn, and each holds back just what the counted jars before it left missing. The counted jars fill it if they can, with less than one seedling over.
- If a jar is offered for lending, or for a test from its spare seed, then that jar and its variety's counted jars still fill the reserve after every suggested packet and test.
- A jar gets no packets if its variety is on the list to regrow, or would be without its other uncounted jars. Otherwise it gets all that it can fill after its reserve and its next test, unless its seed is too weak to lend.
- A packet is the smallest multiple of five seeds that should give the crop's seedlings for a packet, at today's rate.

That the strongest jars take the first turns is only tested, and so it's only tested that suggested lending can't put a variety on the list. So is that shelving an uncounted jar never lowers another's reserve or adds to its packets.

A jar that holds more or lends less because of uncounted jars says that it's waiting for them. It names each one that has seed and is either better than its own or at 50% or more this season. One of those may be too small for the schedule, and then has to be tested from its own page.

A volunteer can log a loan that reaches the reserve, by ticking a box that says so. Sending seed to a grower uses the reserve freely, since that's what it's for.

## The list to regrow

It's proved that a variety is on the list just when its jars at 50% or better wouldn't fill its reserve, in this season or the next.

How long any other variety can wait is only tested, and so is what a grower is given. Those two and the list go by all of a variety's jars, so an untested jar can decide them, though its rate is a guess. A variety whose jars are all empty stays on the list until they're removed.

## Returned seed

These rules are about seed that's shelved as returned, and not seed that's entered with "Add a jar". Beside returned seed, an *old jar* is any that was shelved before it, or harvested no later.

It's proved that:

- A return makes a new jar of its parent's variety, with an empty log. Unless it ends a grow-out, it's refused only if the parent is missing, or its year is before the parent's or still to come.
- However much returned seed is shelved, tested or removed, an old jar keeps the same rates for every day and season, and the same day for its next test.

The old jar's part of the reserve can still change, and so can its packets and whether it has seed to spare for that test.

Until a grow-out is chosen, the form for returned seed fills in the latest September's harvest. From May it fills in this year's, if the variety is with a grower.

## Grow-outs

A *grow-out* is the seed that one grower took to regrow a variety in one season. Each time that a jar gives seed to it is a *sending*. Random runs of changes to grow-outs are compared with a plain model of these rules.

### Sending seed

A grow-out belongs to the season of the day sent. It's due by December 31 of that season's year, or of the next if "Seeds in its second year" is ticked. That starts ticked for beet, cabbage, carrot, chard, kale, leek, onion, parsley, parsnip and turnip, and the call for growers says that these take two years.

An open grow-out can take more seed for the same grower, variety and season, and growers' names match as varieties' do. It keeps its grower's name as it was first typed. To change that or its tick, erase its sendings and send them again.

It's proved that:

- Every sending is in exactly one grow-out.
- Seed joins the newest grow-out that can take it, or else starts one, and changes no grow-out's due date. The newest is the last to be entered, whatever day it was given. Which ones can take it is only tested.
- Erasing a sending, or removing its jar, takes it out of its grow-out, which goes just when it has no sending left.
- A jar can be removed just when it has no seed in an open grow-out.

### Whether a variety is with a grower

A grow-out's *main jar* gave the most seeds, or has the lowest number on a tie. A grow-out is *short* if it should give fewer than its crop's fewest plants, and *overdue* after its due date.

It's proved that:

- A grow-out's variety is that of its main jar.
- Its plants are each sending's seeds times that jar's best estimate in whole percent, added up and rounded down. A jar whose label now gives another variety adds none.
- A listed variety is "With a grower" just when it has a grow-out that isn't short, overdue or ended.

Otherwise the page asks for a grower, with a full sowing. The estimate for a sending is the jar's current fit at that season's May 1, or on the day sent if that's later, and that it's read for the right day is only tested. An untested jar's estimate counts too, so a guess can decide "With a grower".

**Growers** lists the open grow-outs by due date, then day first sent, then grower. Ended ones follow, latest first, and newest first within a day. "On the bench" counts every overdue one, even if its variety isn't listed.

### Ending one

If a variety has open grow-outs, its return form needs a choice of one, or none. Choosing one fills in its grower, and the earlier of its due year and this year. Choosing none takes those back. A biennial's year may be filled in too late, since the form goes by the due year even if the seed came back before that year's harvest. A failure takes a day and an optional reason.

It's proved that:

- Only a return or a failure ends a grow-out, and only an open one. Only a reopening undoes that, so removing its returned jar doesn't. Each changes no grow-out but the one that's named.
- A grow-out's return is grown from its main jar. It's refused only if the grow-out is missing or has ended, or the year is before a sending's or that jar's, or still to come.
- A returned jar ends one grow-out at most.
- A failure is taken just when the grow-out is open and the day is from its last sending to today.
- A reopening is taken just when the grow-out has ended and no jar on the shelf ended it.
- Failing or reopening one leaves every jar as it was, and so changes no rate, reserve or packet, nor the list to regrow.

### Libraries from before grow-outs

An older library or backup opens as if its sendings and returns were entered by day, sendings first. Each return then ends the oldest open grow-out of its variety and grower that its year allows, if any. The tick is as it would have started, and a return's variety and grower are the ones now on its label. So a return with no grower's name leaves its grow-out open, until someone records it as failed or erases the sending.

## Pours

**Pour into another jar,** in a jar's menu, tips its seed into another jar of its variety, dated today. It's disabled if the jar is empty, or is its variety's only one. The seed is then the receiving jar's own, and goes by that jar's tests. Random runs of pours are compared with plain models of these rules.

### When one is refused

It's proved that a pour is refused just when one of these holds, and that it then does nothing.

- **They aren't two jars of one variety,** or one of them is missing.
- **Either jar is returned seed,** which would lose its own history. In an old jar it would lift the next test, and old seed in its jar would pass for new.
- **Their harvest years differ.** A test of young seed under an old label would make the crop's other old jars look younger.
- **Either jar has a towel waiting.** Its count would go to the wrong seed.
- **Uncounted seed would go into a counted jar.** It could be dead, but would pass for counted, miss its first test and free the reserve for lending.
- **One jar is much weaker than the other,** in either direction and whatever their sizes. That's when either jar's best estimate for next season is below the low end of the other's range, which is what its reserve counts on. Those are whole percents, and a tie is allowed.
- **There's no seed to pour,** the harvest year is still to come, or the receiving jar would pass a million.
- **It would take the variety off the list to regrow.**

The form says why as soon as the jar is picked. No pour is judged again, even after a label is corrected or a test erased. A saved pour or test that would now be refused still counts, opens with no warning, and can be erased.

### What it changes

It's proved that:

- A pour moves all of the jar's seed, and adds one line to each log. Both jars keep their numbers, labels and earlier entries.
- Erasing either line takes back just those two lines, and returns just those seeds. That's refused only if either jar or line is missing, the receiving jar has fewer seeds than were poured, the other would pass a million, or a line was edited to name its own jar. It then does nothing.
- Neither a pour nor taking it back makes or loses a seed, or changes a third jar's records or any grow-out.
- Every seed keeps its harvest year, and every variety that was on the list to regrow is still on it afterward, that day.
- No test can be dated before a pour that's already in the receiving jar's log, since it would count for seed that wasn't on the towel. The day of the pour itself is allowed.

To log an earlier test, erase the pour first. The page gives that advice even when the pour can't be erased, as when a jar has been removed or the seed has been used, and the test then can't be logged.

A pour doesn't change what a jar began with, and its picture is full while it holds that many or more. Correcting a starting count doesn't change how many were poured. Corrections, erasures and backdated entries all go by the jar's count now, so a line from before a pour can show fewer than none left. Removing a jar leaves the other's seeds and line. That the two lines stay a pair through other changes is only tested.

### Limits

A pour changes no fit, and the proofs take poured seed to sprout at the receiving jar's rate. So until its next test, a jar that took in somewhat weaker seed is rated too high. Suggested lending can then leave too little for the reserve, and a variety can be missing from the list to regrow.

It's only tested that after one pour and all suggested lending, the mix should still fill the reserve, at its best estimate. After a second pour it may not, since seed that's poured on again is judged by the jar that it was last in.

## Saving

Each save refits every jar, which took about half a second with 600 jars. Undo goes back 50 steps, and forgets them at a reload or when another tab saves. A browser that crashes can lose its last minute of saves, and one that clears its storage loses all but the backups.

A saved library or a backup is checked whenever it's read. It's refused if a jar is overdrawn or holds over a million, a towel sprouted more than was sown, two jars or two grow-outs have one number, a sending is in no grow-out, a grow-out has no sending, or one jar ends two.

### A library that can't be read

Each one gets a warning of its own, which downloads the text exactly as it was saved, and says whether the sample is showing. The warning stays through changes and reloads until it's dismissed, and dismissing it deletes nothing.

The page's next save moves the text to the browser's key `seed-jars.unread`, or `seed-jars.unread.2` and so on. Until then, anything outside the page that overwrites it also ends its warning. "Restore a backup" refuses the download as it stands, even if the library in it is sound. Repair it if need be, and cut out its `library` field, which is a backup that can be restored.

### Tabs with an older version of the page

A tab that's still running an older version at the same address does no harm. It can't save, and says so.

But all the folders of a host share one library, so don't use an older version that's kept in another folder:

- A page from before grow-outs drops them when it saves. They're then worked out as for an older library, which loses failures and ticks.
- A page from before pours can't read a library that has one. It shows the sample and the warning, and a change there sets the real library aside, unharmed.

## The code

    stet test       # the page tests need Chromium
    stet prove
    stet release    # writes site/dist, which works in any folder of any host

`site/src/rules/` has the rules and their claims, and no vars or views. Begin with `jar.stet`, and then read `decline.stet`, `leaning.stet`, `reserve.stet` and `plan.stet`.

| Subject | Where it is in `site/src/rules/` |
|-|-|
| A jar, its log and its towels | `jar.stet`, `jar/towels.stet` |
| Estimates | `decline.stet` fits a curve, `leaning.stet` chooses whose tests count, and `forecast.stet` reads off the rates |
| The reserve, packets, retests and the list | `plan.stet`, which uses `reserve.stet` and `retest.stet`. `plan/specs.stet` says what its claims mean |
| The whole library, and what every change keeps true | `library.stet` |
| Each change | `jars.stet`, `entries.stet`, `grow_outs.stet` and `pours.stet`, in `library/` |
| Names, harvest years and the saved format | `names.stet`, `years.stet` and `saved.stet`, in `library/` |
| Grow-outs | `grow_out.stet`, `progress.stet`, and `older.stet` for older libraries |
| When a pour is refused | `pour.stet` |
| The reasons for refusing any change | `refusals.stet` |
| Crops, seasons and the sample | `crops.stet`, `seasons.stet`, `sample.stet` |
| The promise about returned seed | `proofs/returned_seed.stet` |
| Other lemmas | the rest of `proofs/` |

In `site/src/`, `store.stet` saves the library and has Undo, `unreadable.stet` looks after any library that can't be read, and the other files are screens, forms and their parts. Each `.tests` file is beside the code that it tests. The page tests share their steps in `steps.tests`, and the rules' tests share `rules/fixtures.tests`.

The page uses Stet's look, data tables, dialogs, menus, toasts, tooltips, combobox, uploads, icons and undo. It leaves out `widgets/tabs`, since screens are links that Back should follow, and `extra/zoomable`, since a jar's chart always fits. Stet has no part for charts, so those are drawn here.
