# Reviews

## 9 January 2027, at 0b84673

I drove the built page in Chromium with real keys and clicks. I tried the ticket's cases 1, 2 and 6, odd trait names and field maps, and backups that were cut short, invalid, old or opened twice. I tried two tabs at once, a frozen tab, failed saves, damaged records, two-digit years and going offline. In 160 random trials with partial walks, skips and things set aside, who is ranked and every day of recovery agreed with a model written from README.md, and leads matched the truth wherever the scores had no noise. With 3,000 plots and 60 walks, no screen took over 3 s. None of the proved rules that I tried failed.

Unless it says otherwise, a trial below has two rows of Bent, Fescue, Rye, and Ada is the rater. Three scores are for both rows.

### Bugs, worst first

**1. A walk's form undoes another tab's rater, date and note, with no warning.**

- *Input:* Open Walks in two tabs. In the first, open the form of Ada's walk of 9 January 2027. In the second, change that walk to Bo, 5 May 2026, with the note "Scalped by the mower", and save. Wait until the first tab's log shows that too. Then press Save in the first, touching none of those three fields. Ticking a trait first makes no difference.
- *Right answer:* The walk is still Bo's, of 5 May, with its note, or else the page warns. Nobody changed them back, and the tab had heard of the change.
- *What it did:* The walk is Ada's again, of 9 January, and the note is lost. So its scores go back to the wrong rater and season.

**2. Plots misses a slip of the thumb, and says that there's none.**

- *Input:* Three rows of Bent, Fescue. On 1, 8 and 15 April 2025, Bent's plots 101, 201 and 301 get 8, 8 and 6, and Fescue's get 5. On 22 April it's the same, but 101 gets a 1.
- *Right answer:* "Scores to check" lists that 1, which is 5.0 below its grass's median. README.md says that Plots "lists likely slips of the thumb", and makes no exception. At the least, the page shouldn't deny it.
- *What it did:* It names only plot 301, as 2.0 below, and says "No other score is 3.0 points from the rest of its grass." If 301 gets 7s instead, the slip is listed.

**3. Raters and Plots give a false reason for having no figure.** This one is small.

- *Input:* One row of Bent, Fescue, Rye. On 7 April 2025 Ada scores 8 6 4, and Bo 7 5 3. Look at Raters. Add four more full walks, and look at Plots.
- *Right answer:* There's no lean because no grass is ranked yet, and no plot can ever be compared, because each grass has only one.
- *What it did:* Both raters read "Not linked to the others by a shared week", though they walked on the same day. After six walks, Plots still says "Plots can be compared after 3 walks".

### For the owner to decide

I saw each of these. They follow README.md, but could hurt a user.

1. **Should a grass hold up when it has been dead for three seasons that had one walk each?** Score 8 6 4 twice in each season from spring 2025 to winter 2025–26, and then 1 6 4 on 1 April, 1 July and 1 October 2026. The heading is "Bent and Fescue hold up through every season", and Bent is first, at 8.0. One walk can't rank a season, so its 1s never count against it, and nothing says so.
2. **Should a partial walk give a day of recovery?** The drought ends on 15 August. Bent's two plots get 8 and 4 on two walks before it, and 6 and 3 on two after, so it reads "Not by day 24". Add a walk on 20 August that stops after the first row, where Bent gets the same 6. It now reads "By day 5", with its After still 1.5 below its Before. Even one score, on a walk of one plot, gives "By day 5" to a grass that has too few for an After.
3. **Should skips that were unticked keep later scores out of another device's results?** The office has a copy of a walk with two skips in Color. On the phone, untick Color, tick it again and score all six plots. When the office opens that backup, its two skips stand, and all six Color scores are only in a copy that's set aside. The page does say that the copies differed.
4. **Should a backup list a grass's name, a hemisphere or a note that differs?** One with Bent's and Rye's names swapped, the other hemisphere and a new note gives "0 walks added, and 0 brought up to date", and no list. The two devices then credit the same scores to different grasses and seasons.
5. **README.md's open question is a real cost.** One stray score in Color, even when corrected to a skip, keeps Color on the walk, so it has to be skipped at every plot. The ticket wanted to end that.

The five limits that the owner has accepted all behave as README.md says. The one that loses data is the closed tab: while one tab's saves were failing, a second saved three scores and was left, and the first tab's next save erased them.

## 9 January 2027, a second review, at 1d438c1

The code is the same as in the review above, so its bugs are still open. I drove the released page in Chromium, and looked where that review didn't: the figures themselves where scores have noise or skips, a grass's name, rounding, the keyboard, double taps, backups that go there and back, sorting and paging, the forms' numbers, the CSV files, five time zones, and a phone's width. I upgraded from the page from before traits with an old tab still open, and lost no score. About 14,000 random clicks and keys in two tabs raised no error. With 2,500 grasses and 40 walks, or 1,000 grasses and 300 partial walks, no screen took over 6 s. None of the bugs below breaks a proved rule.

Unless it says otherwise, a trial below has two rows of Bent, Fescue, Rye, Ada is the rater, and the year is 2025. One row of scores is for both rows, and S is a skip. The drought is from 1 July to 15 August.

### Bugs, worst first

**1. Skips make a living grass "Dead before it", or a poor one the best out of a drought.**

- *Input:* Score 5 7 6 on 5 and 12 May, S 3 2 on 10, 17 and 24 June, and 5 7 6 on 20 and 27 August. Look at Drought.
- *Right answer:* Bent isn't called dead, since every score that it was ever given is a 5. README.md says that "a grass's own skip is never a low score", and SPEC.md that a skip is never filled in.
- *What it did:* Bent's Before is 1.0 and its net change is +4.0. It reads "Dead before it".
- *The other way round:* Score 7 6 5 on 10 and 20 June, 3 2 2 on 20 and 27 August, and S 7 6 on 20 and 27 September and 4 October. Bent never got more than a 3 after the drought, and reads "Not by day 12". Yet its After is 7.5, and the heading is "Bent came out of the drought best", ahead of two grasses that were seen to come back.

Both figures fit README.md's formula for a score. But they're for days on which nobody scored Bent, and the page gives its verdict with no warning.

**2. Which grass ranks first, and which hold up, can depend on a grass's name.**

- *Input:* Two rows of Bent, Fescue, Rye, Poa. Score 7 S 5 7 on 1 April, 6 7 5 S on the 8th, S 6 6 6 on the 15th, and 5 6 S 7 on the 22nd. Then make a second trial with "Annual bluegrass" in the map in place of "Poa", and enter the same scores.
- *Right answer:* The standings are the same in both. The plots, the walks and the scores are the same, and a name is no evidence.
- *What it did:* In the first, Poa is first at 6.5, and Bent and Fescue tie at 6.0. In the second, Fescue is first at 6.8, Annual bluegrass has 6.3, and Bent has 5.7. Repeat those four walks in January, July and October, and Bent "Holds up" in the first trial, and is "Weakest in spring" in the second.

README.md says that a table can have several sets of figures that fit, but not that a name chooses among them. I only saw this where every walk missed some grass.

**3. A score can be a tenth out, which can cost a grass its day of recovery.**

- *Input:* Two rows of Bent, Fescue. On 10 and 20 June, Bent's plots get 8 and 8, and Fescue's 5 and 4. On 20 August and 8 September, Bent's get 8 and 7, and Fescue's 5 and 4.
- *Right answer:* Bent's Before is 8.0. It got only 8s, from one rater, and its lead of 1.75 plus the level of 6.25 is 8. Its reading of 7.5 is no more than 0.5 below that, so it's back "By day 5".
- *What it did:* Before is 8.1, above both of Bent's dots on the chart, and it reads "Not by day 24". If Fescue gets 5 and 5 in June, Bent reads 8.0 and "By day 5", though none of its own scores changed. Standings does it too: two walks with Bent at 9 and 9, and Fescue at 5 and 4, give Bent 9.1.

### For the owner to decide

I saw each of these. They follow README.md, or it's silent, but they could hurt a user.

1. **Should a grass that ended dead be the best out of a drought?** Score 8 6 4 on 10 and 20 June, 20 and 27 August and 3 September, and 1 6 4 on 4 and 11 October. The heading is "Bent came out of the drought best", with an After of 8.0, while its row reads "Fell again by day 57".
2. **Should there be a way to settle two copies that differ?** The office and the phone share a walk with 8, 6. The office corrects the 6 to 5, and the phone to 7. Even after the office corrects its own to 7, the copies differ, so the phone's later scores only arrive in further copies that are set aside. If the office counts the finished copy and sets its own aside, its next backup makes the phone count that walk twice, and rank all three grasses from one real walk. The phone's list says only that a walk is set aside in the backup.
3. **Should a correction move on to the very next plot?** Enter 8, 6, 4, go Back three times, and type 7, 5, 3 to put them right. The 7 corrects 101, but the 5 and the 3 go to 203 and 202, which haven't been reached, and are kept for good. The page does show each plot's number.
4. **Should Enter press the last key that was clicked?** Click Skip once, and then type 6, Enter, 7, Enter, as in a spreadsheet. Each Enter skips a plot, so the 7 goes to 203 and not to 103.
5. **Should it be possible to correct the case of a rater's name?** With two walks by "bo", change one to "Bo" and save. The form closes, and it's still "bo", with no word of why.
