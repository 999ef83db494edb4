# Reviews

## January 9, 2027

I read the rules, forms and screens, and drove the page in the test browser, whose day is March 1, 2027. I tried odd numbers and names, a million seeds, seed of 1900, double clicks, two tabs on one towel and on one jar, full storage, damaged and cut-off saves and backups, emptying the shelf and undoing that, a sending that one of its two jars can't fill, pours beside grow-outs and waiting towels, 300 random steps and a phone's width. With 2,000 jars, loading and logging five tests took 33 seconds in all. I also searched some thousands of test histories for a worse towel that takes a variety off the list, and found none. No count of seeds was ever wrong, and nothing was lost or panicked.

### Bug

**1. A jar that dies in its first summer is rated healthy, lent, and left off the list to regrow.**

- **Input.** On an empty shelf, add Alderman pea, harvested in 2026, with 1,000 seeds. Log a test sown on July 1, 2026, in which 20 of 20 sprout. Log another sown on August 28, 2026, in which 0 of 10 do. Peas are picked in early summer, and weevils or damp can ruin them in weeks.
- **Right answer.** The jar is nearly dead, none is lent, and the variety is listed. README.md says that a jar whose latest tests are far worse than its curve is "fitted to those tests alone and its page says so", and SPEC.md asks for the varieties that must be regrown before they're lost. With the second test on September 2, the page does all that: 4%, "At risk now", and a warning of damp or weevils.
- **What it did.** It says 69% sprout today ("Likely 54 to 80%"), offers 18 packets of 45, and gives no warning. This season says "Nothing has to be regrown in 2027". It does the same with the second test on September 1.

### For the owner to decide

Each of these follows README.md, and each could hurt. The worst are first. Every bean is Provider unless it's named, and a test is today unless it's dated.

1. **Should a towel that's counted after a pour count for the seed that was poured?** Jar 1 is 60 beans of 2024, with 18 of 20. Jar 2 is 540 of 2024, with 19 of 20 a year ago and a towel of 20 waiting since February 20. Pour jar 2 into jar 1, and then count that towel as 0. The empty jar falls to 2%. Jar 1, where 500 of the 540 seeds are that dead seed, stays at 85% and "Safe", and offers 18 packets with no warning.
2. **Should small pours add up?** Jar 1 is 320 beans of 2024, with 18 of 20. Six jars of 2015 each have 60, with 0 of 20. All six can be poured in, one by one, though their 240 dead seeds are refused from a single jar. Jar 1 stays at 85% where the mix is about 47%, and goes from 8 packets to 17. Lending those leaves about 64 of the good jar's seeds, where the reserve is 73, so the spec's rule on the reserve fails in effect.
3. **Should a pour be able to take a variety off the list?** Jar 1 is 80 beans of 2023, with 15 of 20. Jar 2 is 220 of 2021, with 11 of 20. The variety is in its "Last safe season". Pour jar 2 into jar 1, and it's "Safe" until 2029, with 5 packets to lend. The form doesn't warn of that.
4. **Should a test from before a pour vouch for the poured seed?** Pour 900 untested beans of 2018 into 60 others, and then log that jar's test of February 1, with 19 of 20. All 940 are put at 87%, with 34 packets and no test until April 2030.
5. **Should one damp jar pull down the rest of its crop?** A jar of 1,000 beans of 2023 had 19 of 20 in February 2024, and is at 78%, "Safe". A jar of another bean, of 2025, had 20 of 20 in November 2026 and 0 of 20 in February 2027, which the page puts down to damp or weevils. The first jar falls to 47% and "At risk now". Its overdue test also leaves the schedule, with "No seed to spare", though it has 980 seeds.
6. **Should a good retest clear a doubted towel?** The page advises one. With 500 beans of 2025, tests of 19 of 20 (January 2026), 0 of 20 (January 2027) and 10 of 10 (February 2027) give 41% and "At risk now", and say that another test "wouldn't change anything".
7. **Are the three refusals of pours wanted?** The ticket doesn't ask for them, and they can leave no way through. With 60 untested beans of 2026 and 200 of 2020 at 8 of 20, the form says to pour the other way. That way it says to test the 60 first, and their page says "No seed to spare".
8. **Should a date be checked by more than its year?** Seed of 2026 that came back today takes a test dated January 5, 2026, before it was grown. That's an easy slip in January.
9. **Should "With a grower" be trusted in an older library?** A return with no grower's name leaves its grow-out open, so its variety stays "With a grower" and isn't in the call for growers. So does a failed grow-out, once it's saved without grow-outs as an old tab would. I made both by editing a backup, and didn't run an old page.
10. **Should frozen seed get a warning?** Onions of 1990 that sprout 95 of 100 today are "At risk now" at 26%, with a range of "26 to 26%".
11. **Should a first test be able to list a variety?** With 100 untested beans of 2025, the suggested test of 10 moves it from "Regrow next season" to "Last safe season" as soon as it's sown. The form does say that it uses the reserve.
