# Reviews

## 9 January 2027, at 0b84673

I drove the built page in Chromium with real keys and clicks. I tried the ticket's cases 1, 2 and 6, odd trait names and field maps, and backups that were cut short, invalid, old or opened twice. I tried two tabs at once, a frozen tab, failed saves, damaged records, two-digit years and going offline. In 160 random trials with partial walks, skips and things set aside, who is ranked and every day of recovery agreed with a model written from README.md, and leads matched the truth wherever the scores had no noise. With 3,000 plots and 60 walks, no screen took over 3 s. None of the proved rules that I tried failed.

Unless it says otherwise, a trial below has two rows of Bent, Fescue, Rye, and Ada is the rater. Three scores are for both rows.

### Bugs, worst first

**1. A walk's form undoes another tab's rater, date and note, with no warning.**

- *Input:* Open Walks in two tabs. In the first, open the form of Ada's walk of 9 January 2027. In the second, change that walk to Bo, 5 May 2026, with the note "Scalped by the mower", and save. Wait until the first tab's log shows that too. Then press Save in the first, touching none of those three fields. Ticking a trait first makes no difference.
- *Right answer:* The walk is still Bo's, of 5 May, with its note, or else the page warns. Nobody changed them back, and the tab had heard of the change.
- *What it did:* The walk is Ada's again, of 9 January, and the note is lost. So its scores go back to the wrong rater and season.

**2. Plots misses a slip of the thumb, and says that there's none.**

- *Input:* Three rows of Bent, Fescue. On 1, 8 and 15 April 2025, Bent's plots 101, 201 and 301 get 8, 8 and 6, and Fescue's get 5. On 22 April it's the same, but 101 gets a 1.
- *Right answer:* "Scores to check" lists that 1, which is 5.0 below its grass's median. README.md says that Plots "lists likely slips of the thumb", and makes no exception. At the least, the page shouldn't deny it.
- *What it did:* It names only plot 301, as 2.0 below, and says "No other score is 3.0 points from the rest of its grass." If 301 gets 7s instead, the slip is listed.

**3. Raters and Plots give a false reason for having no figure.** This one is small.

- *Input:* One row of Bent, Fescue, Rye. On 7 April 2025 Ada scores 8 6 4, and Bo 7 5 3. Look at Raters. Add four more full walks, and look at Plots.
- *Right answer:* There's no lean because no grass is ranked yet, and no plot can ever be compared, because each grass has only one.
- *What it did:* Both raters read "Not linked to the others by a shared week", though they walked on the same day. After six walks, Plots still says "Plots can be compared after 3 walks".

### For the owner to decide

I saw each of these. They follow README.md, but could hurt a user.

1. **Should a grass hold up when it has been dead for three seasons that had one walk each?** Score 8 6 4 twice in each season from spring 2025 to winter 2025–26, and then 1 6 4 on 1 April, 1 July and 1 October 2026. The heading is "Bent and Fescue hold up through every season", and Bent is first, at 8.0. One walk can't rank a season, so its 1s never count against it, and nothing says so.
2. **Should a partial walk give a day of recovery?** The drought ends on 15 August. Bent's two plots get 8 and 4 on two walks before it, and 6 and 3 on two after, so it reads "Not by day 24". Add a walk on 20 August that stops after the first row, where Bent gets the same 6. It now reads "By day 5", with its After still 1.5 below its Before. Even one score, on a walk of one plot, gives "By day 5" to a grass that has too few for an After.
3. **Should skips that were unticked keep later scores out of another device's results?** The office has a copy of a walk with two skips in Color. On the phone, untick Color, tick it again and score all six plots. When the office opens that backup, its two skips stand, and all six Color scores are only in a copy that's set aside. The page does say that the copies differed.
4. **Should a backup list a grass's name, a hemisphere or a note that differs?** One with Bent's and Rye's names swapped, the other hemisphere and a new note gives "0 walks added, and 0 brought up to date", and no list. The two devices then credit the same scores to different grasses and seasons.
5. **README.md's open question is a real cost.** One stray score in Color, even when corrected to a skip, keeps Color on the walk, so it has to be skipped at every plot. The ticket wanted to end that.

The five limits that the owner has accepted all behave as README.md says. The one that loses data is the closed tab: while one tab's saves were failing, a second saved three scores and was left, and the first tab's next save erased them.
