# Reviews

## January 9, 2027

I read the rules, forms and screens, and drove the page in the test browser, whose day is March 1, 2027. I tried odd numbers and names, a million seeds, seed of 1900, double clicks, two tabs on one towel and on one jar, full storage, damaged and cut-off saves and backups, emptying the shelf and undoing that, a sending that one of its two jars can't fill, pours beside grow-outs and waiting towels, 300 random steps and a phone's width. With 2,000 jars, loading and logging five tests took 33 seconds in all. I also searched some thousands of test histories for a worse towel that takes a variety off the list, and found none. No count of seeds was ever wrong, and nothing was lost or panicked.

### Bug

**1. A jar that dies in its first summer is rated healthy, lent, and left off the list to regrow.**

- **Input.** On an empty shelf, add Alderman pea, harvested in 2026, with 1,000 seeds. Log a test sown on July 1, 2026, in which 20 of 20 sprout. Log another sown on August 28, 2026, in which 0 of 10 do. Peas are picked in early summer, and weevils or damp can ruin them in weeks.
- **Right answer.** The jar is nearly dead, none is lent, and the variety is listed. README.md says that a jar whose latest tests are far worse than its curve is "fitted to those tests alone and its page says so", and SPEC.md asks for the varieties that must be regrown before they're lost. With the second test on September 2, the page does all that: 4%, "At risk now", and a warning of damp or weevils.
- **What it did.** It says 69% sprout today ("Likely 54 to 80%"), offers 18 packets of 45, and gives no warning. This season says "Nothing has to be regrown in 2027". It does the same with the second test on September 1.

### For the owner to decide

Each of these follows README.md, and each could hurt. The worst are first. Every bean is Provider unless it's named, and a test is today unless it's dated.

1. **Should a towel that's counted after a pour count for the seed that was poured?** Jar 1 is 60 beans of 2024, with 18 of 20. Jar 2 is 540 of 2024, with 19 of 20 a year ago and a towel of 20 waiting since February 20. Pour jar 2 into jar 1, and then count that towel as 0. The empty jar falls to 2%. Jar 1, where 500 of the 540 seeds are that dead seed, stays at 85% and "Safe", and offers 18 packets with no warning.
2. **Should small pours add up?** Jar 1 is 320 beans of 2024, with 18 of 20. Six jars of 2015 each have 60, with 0 of 20. All six can be poured in, one by one, though their 240 dead seeds are refused from a single jar. Jar 1 stays at 85% where the mix is about 47%, and goes from 8 packets to 17. Lending those leaves about 64 of the good jar's seeds, where the reserve is 73, so the spec's rule on the reserve fails in effect.
3. **Should a pour be able to take a variety off the list?** Jar 1 is 80 beans of 2023, with 15 of 20. Jar 2 is 220 of 2021, with 11 of 20. The variety is in its "Last safe season". Pour jar 2 into jar 1, and it's "Safe" until 2029, with 5 packets to lend. The form doesn't warn of that.
4. **Should a test from before a pour vouch for the poured seed?** Pour 900 untested beans of 2018 into 60 others, and then log that jar's test of February 1, with 19 of 20. All 940 are put at 87%, with 34 packets and no test until April 2030.
5. **Should one damp jar pull down the rest of its crop?** A jar of 1,000 beans of 2023 had 19 of 20 in February 2024, and is at 78%, "Safe". A jar of another bean, of 2025, had 20 of 20 in November 2026 and 0 of 20 in February 2027, which the page puts down to damp or weevils. The first jar falls to 47% and "At risk now". Its overdue test also leaves the schedule, with "No seed to spare", though it has 980 seeds.
6. **Should a good retest clear a doubted towel?** The page advises one. With 500 beans of 2025, tests of 19 of 20 (January 2026), 0 of 20 (January 2027) and 10 of 10 (February 2027) give 41% and "At risk now", and say that another test "wouldn't change anything".
7. **Are the three refusals of pours wanted?** The ticket doesn't ask for them, and they can leave no way through. With 60 untested beans of 2026 and 200 of 2020 at 8 of 20, the form says to pour the other way. That way it says to test the 60 first, and their page says "No seed to spare".
8. **Should a date be checked by more than its year?** Seed of 2026 that came back today takes a test dated January 5, 2026, before it was grown. That's an easy slip in January.
9. **Should "With a grower" be trusted in an older library?** A return with no grower's name leaves its grow-out open, so its variety stays "With a grower" and isn't in the call for growers. So does a failed grow-out, once it's saved without grow-outs as an old tab would. I made both by editing a backup, and didn't run an old page.
10. **Should frozen seed get a warning?** Onions of 1990 that sprout 95 of 100 today are "At risk now" at 26%, with a range of "26 to 26%".
11. **Should a first test be able to list a variety?** With 100 untested beans of 2025, the suggested test of 10 moves it from "Regrow next season" to "Last safe season" as soon as it's sown. The form does say that it uses the reserve.

## January 9, 2027, second review

I looked where the first review didn't. In the test browser, I tried what a pour does to other varieties, pours into the weaker jar, tiny towels, uncounted seed with a grower, and counts typed as "18/20". With the released page in Chromium, I tried the real pages from before pours and before grow-outs in a second tab, a killed browser, long logs, and 600 jars with 18,000 loans and 1,200 grow-outs, where a save took about a second. A library of 5.6 MB isn't saved, and the page says so. I also built the sample for 1,500 days in a row. No count of seeds was wrong, and nothing panicked.

As before, the day is March 1, 2027, every bean is Provider unless it's named, and a test is today unless it's dated.

### Bug

**1. Fresh seed that's poured into an old jar makes other old jars look younger, and takes another variety off the list to regrow.**

- **Input.** On an empty shelf, add 40 beans of 2018 as jar 1, 600 of 2026 as jar 2, and 400 Mayflower beans of 2022 as jar 3. Mayflower is at 57%, in its "Last safe season", with none to lend. Pour jar 2 into jar 1, which is taken with no warning. The page then asks for a test of 10 from jar 1. Log it, with 9 sprouted.
- **Right answer.** Mayflower stays at 57% and on the list. Nobody touched it, and 600 of the 640 seeds that were sampled are six months old, so they say nothing of how beans keep. README.md says that "a test in a seed's first year counts only for its own jar. So fresh seed can't lift an old jar even if it's entered as a donation." Its limits on pours are about the receiving jar and its own variety. The same towel from jar 2, with no pour, does leave Mayflower as it was.
- **What it did.** Mayflower rises to 75%, is "Safe", and is offered as 7 packets of 30. This season says "Nothing has to be regrown in 2027".

### For the owner to decide

These follow README.md or How it works, and aren't in the first review. The worst are first.

1. **Should seed that's known to be dead go into a jar whose first towel is waiting?** Jar 1 is 100 beans of 2019, with a towel of 10 just sown. Jar 2 is 1,000 of 2019, with 0 of 20 on February 1, and is at 1%. Pour jar 2 into jar 1, and then count that towel as 9. All 1,070 seeds are put at 76%, "Safe", with 32 packets, though 980 are dead and none of those was on the towel. Nothing was backdated.
2. **Should the form advise "Try pouring the other way"?** Jar 1 is 400 beans of 2019, with 3 of 20 on February 1. Jar 2 is 600 of 2026, with 19 of 20 that day. Pouring 1 into 2 is refused with that advice, and following it gives no warning. The only good seed is then mixed for good and put at 15%. The variety goes from "Safe" with 20 packets to "At risk now", and the page says that a test "wouldn't change anything".
3. **Should a guess be enough for "With a grower"?** With 200 untested beans of 2019, the card can count on only 2 seedlings, and says to sow all that's left. Send them, and it says "With a grower" and "Deon has seed for 38 plants". The call for growers goes, and so do both warnings, that the rate is a guess and that the seed may not give 20 plants.
4. **Should a jar that's too small to test take a variety off the list?** With 400 beans of 2019, and 6 of 20 on February 1, it's "At risk now". Add 70 untested beans of 2026, and "Nothing has to be regrown in 2027". That jar could be dead, and no test of it is scheduled, since it has "No seed to spare".
5. **Should a freezer jar vouch for the shelf?** 500 untested beans of 2021 are at 43% and "At risk now". Add another variety of 2010, with 19 of 20 on February 1. The first jar rises to 78%, "Safe", with 12 packets. A jar can't be marked as stored differently.
6. **Should a towel of one seed make a jar counted?** 500 beans of 2026 with 0 of 1 on February 1 are put at 78%, with 7 packets and no test for a year. Beside 500 of 2020 with 14 of 20 that day, 1 of 1 from 300 of 2026 frees all 96 seeds of the old jar's reserve.
7. **Should a crash lose saves without a word?** I killed Chromium ten seconds after it had shelved two jars. Both were gone when it reopened, with no warning.
8. **Should the return form fill in a harvest that can't have happened yet?** Kale that was sent on April 1, 2026 and is returned today is filled in as 2027's. It then counts as new until September, a year younger than it can be.
9. **Should the shelf find a jar by its number?** In the sample, searching for "jar 2" shows all 16 jars, since every year has a 2.

README.md is too gloomy about old tabs. At the same address, neither old page could save, each said so, and the library was unharmed. The losses that it describes happened only when the old page was in another folder of the same host, since all folders share one library. The library that's then set aside is sound, but "Restore a backup" refuses its download until the `library` field is cut out by hand.
