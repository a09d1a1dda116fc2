# Reviews

## 2027-01-07, at 926907c

### Bugs, worst first

Bugs 1 to 4 were seen by running the unchanged `main` in the tests' simulation. Each is in January 2027,
UTC, with 31,000.00, a poll every 5 minutes, and search, social and brand with shares of 5, 3 and 2. They
spent 500.00, 300.00 and 200.00 on each earlier day. Unless it says otherwise, the curve is flat, they
spend evenly, and reports are up to the moment.

**1. A pool gives away money that was spent but not yet reported, and overspends the month.**
- Input: pooled, with weights of 3 from Monday to Friday, 1 on Saturday and 0 on Sunday. Each campaign
  spends its cap in 4 hours, and reports are 6 hours late. On Friday, January 29, 3,000.00 is left and the
  caps are 1,125.00, 675.00 and 450.00. A person pauses search at 04:01, when all three caps are spent.
- Right: the month ends at 31,000.00 or less, as it does without the pause or without pooling. Rules 4
  and 9 in NOTES.md say that unreported money isn't treated as unspent, and that pooled money isn't given
  out twice. None of the causes of an overspend that NOTES.md lists applies.
- Seen: search counts as having spent 191.42 of its 1,125.00, and the others are raised to 1,235.14 and
  823.44. The day's 2,250.00 becomes 3,183.58, and **the month ends at 31,183.58**. With caps spent in
  2 hours, reports 3 hours late and the pause at 02:01, it ends at 31,277.33.

**2. A refused cap is passed by far more than one poll's spending, and can overspend the month.**
- Input: not pooled. Each campaign spends its cap in 4 hours, and reports are 6 hours late. At 00:01 on
  January 31, search's cap is set to 2,000.00 by hand. Its platform answers each cut with 403, but would
  take a pause.
- Right: search is paused at about 500.00. NOTES.md says that "a refused cap can be passed by one poll's
  spending", and lists a refusal as a cause of an overspend only if the pause is refused too.
- Seen: search spends all 2,000.00, and **the month ends at 32,000.00**. On January 11, with caps spent in
  8 hours and reports 3 hours late, it spends 1,000.00 against a refused 500.00. With even spending, or
  with reports on time, it stops within 0.04 of that.

**3. One cent stops every campaign on the last day, if one platform was down at midnight.**
- Input: pooled or not. Search is on a platform of its own, which answers 503 from 23:30 on January 30
  until 11:58 on January 31. During the outage, search's January 29 is revised up by 0.01. The pacer runs
  throughout, and the other platform is always reached.
- Right: one campaign is cut by 0.01, and the month ends at 31,000.00. By NOTES.md the day's caps have been
  in place since midnight, when each campaign that wasn't out of reach went through a round. README.md
  gives this loss as a limit only for a pacer that missed midnight, or a first cut that's refused.
- Seen: at noon the caps become 249.99, 150.00 and 100.00, all three stop, and **499.99 goes unspent**.
  Without the revision, the caps stand and nothing is lost.

**4. One cent stops a campaign on the last day, if another platform takes over 2 seconds to poll.**
- Input: pooled or not. Social and brand are on a second platform, which answers every call correctly
  after 1.1 seconds. At 11:58 on January 31, search's January 29 is revised up by 0.01.
- Right: one campaign is cut by 0.01, and the month ends at 31,000.00, as it does when the calls take
  0.9 seconds. NOTES.md cuts one campaign "by that much, or to the money left if that's lower", and about
  500.00 is left. It does let a slow platform's money be held back, but only until that has finished.
- Seen: search is cut from 500.00 to 249.98, stops at noon and is never put back. **249.98 goes unspent.**
  No call failed.

**5. A working page is called broken, for good, because of how its cookies are kept.** Seen with the built
program. `curl -L -b /dev/null` gets a 200 and the text from both pages.
- Input: `/signup` redirects to itself with `Set-Cookie: seen=1; Domain=; Path=/` until it gets that
  cookie. Or `/signup` redirects to `/form` with `Set-Cookie: sid=deleted; Max-Age=0`, and `/form` sends a
  visitor who has a `sid` back to `/signup`.
- Right: the probe passes, since each probe is a new visitor who keeps cookies (NOTES.md). A browser
  ignores an empty Domain, and doesn't send a cookie that was deleted.
- Seen: "it responded with status 302" at each probe, and the campaign is `paused: page broken`.

### For the owner to decide

README.md or NOTES.md names each of these gaps. Each was tried in the same January, with two polls a day for
those that last the whole month.
- **A minimum without pooling can end the month early.** With 500.00 on brand, every cap is 0 from
  January 28. With 280.00, search and social get nothing on January 31.
- **A minimum in a pool can stop the others on quiet days.** With 500.00 on brand and bug 1's curve, search
  and social get 0 every Saturday, and brand gets about 455.00, which is below its minimum.
- **A campaign that's never reached spends without limit.** With a 403 for each call about brand, and a
  cap of 1,000.00 there, the month costs 55,800.00.
- **A campaign whose reports always fail stays at 0 after the first day off.** With bug 1's curve, brand
  stops on January 3, and 5,907.70 goes unspent.
- **A page that breaks on a pool's last day strands its part.** Search's breaks at 01:00, and 478.48 goes
  unspent.
- **A pacer that first starts at noon on the last day stops every campaign,** after a revision of 0.01.
  499.99 goes unspent.

### What else was tried

With the built program, and nothing more was found:
- About 65 kinds of page: redirects, large and odd headers, compression, charsets, character references,
  20 MB bodies and bodies cut short. Besides bug 5, some rare ones were called broken: a Latin-1 byte in a
  `Location` or in a needed cookie, `..%2F` in a redirect, a body deflated unasked, a server that insists
  on `Accept`, and expected text with `é` and `&amp;` copied from a Latin-1 source.
- Odd names and ids, a platform's address with a path, tokens, unknown fields in an answer, and reports
  dated far in the past or the future.
- The largest amounts, shares and intervals, a budget of 0, and 10,000 campaigns with minimums and
  ceilings, pooled and not.
- Accounts that are cut short, empty or behind a link, a data folder that's deleted while in use, a second
  `run`, and a hangup under `nohup`.

### What's called proved

In a copy, three slips left all 216 claims proved: counting every campaign as stuck, leaving affordable
caps standing when a raise is due, even to a minimum, and printing a small pool's statement as if it weren't
pooled. README.md now calls those parts only tested. It also said that no raise goes out while a cut is
stuck, though trimmed ones do, and it didn't say that the proofs are about estimated spending (bugs 1 and
2), or that the one cut leaves out a slow platform's money (bug 4).

## 2027-01-07, a second review, at 441f38a

The code hasn't changed, so bugs 1 to 5 are still open, and the numbers go on from there.

### Bugs, worst first

Bugs 6 to 8 were seen by running the unchanged `main` in the tests' simulation, in the same January as
above, unless they say otherwise.

**6. One refused raise on the last day cuts the other campaigns all day, until they stop.**
- Input: not pooled. At 23:58 on January 30, each campaign's January 29 is revised to 0. That leaves
  2,000.00 for the last day, for caps of 1,000.00, 600.00 and 400.00. Search's platform answers each raise
  with 403, so its cap stays at 500.00.
- Right: social and brand keep their caps, which are affordable even if search's raise is taken later. Only
  search's extra 500.00 is lost, and the month ends at about 30,500.00. NOTES.md says that once a day's caps
  are in place, "they aren't all cut merely so that new ones fit". It does let a raise replace them all,
  but here nothing is raised after midnight. README.md's limits name only refused cuts.
- Seen: social and brand get 599.99 and 400.00 at midnight. They're down to 400.76 and 267.18 by noon, and
  have both stopped by 18:00. The month ends at 30,046.94, so **another 453.06 goes unspent**. It's the same
  in a pool, with a platform that answers each raise with the old cap.

**7. Campaigns are resumed onto a page that has been broken for minutes, and that isn't being probed.**
- Input: 200 campaigns on one platform share a page, and the pacer has paused them because it's broken. At
  00:09:30 the page is mended, and the platform stops answering. The page breaks again at 00:12:20, and
  stays broken. The platform comes back at 00:17.
- Right: all stay paused, as they do with 3 campaigns. The page is due a probe every 60 seconds, and rule 5
  in NOTES.md says that we "don't start again until it works".
- Seen: there's no probe from 00:12 until after 00:18. **80 campaigns are resumed** after 00:17, and pay
  for the broken page for about 3 minutes. With 1,000 campaigns and the platform back at 00:40, 328 are
  resumed, on a probe that's 28 minutes old. No call has to fail: if each just takes 5 seconds, 184 of the
  200 are resumed after the page has broken, and the last runs until after 00:23.

**8. On the last day, a slow platform gets a stream of small cuts, and not the raise that it's due.**
- Input: not pooled. Social and brand are on a second platform, which answers every call correctly after
  3 seconds. At 23:58 on January 30, brand's January 29 is revised to 0, so it's due 400.00 on the last day.
- Right: one change to each cap just after midnight, as when the calls take 1.9 seconds. NOTES.md has a
  slow platform's caps looked at again once it has finished.
- Seen: search and social are cut by a few cents every 3 seconds, while brand stays at 200.00. It takes
  119 changes, and 2.18 goes unspent. With ten times the money and a poll every hour, that goes on for the
  whole hour. It takes **2,401 changes in place of 3, and 483.34 goes unspent** in place of 0.60.

**9. Resuming 10,000 campaigns takes a minute, and writes 41 GB.** Seen with the built program.
- Input: 10,000 campaigns on the demo's platform share a page, with `probe_seconds` of 1. Each report has
  31 days, so the accounts are 17 MB. The page breaks, and is mended once all are paused.
- Right: about as long as pausing them, which takes as many calls and 4.5 seconds.
- Seen: the resumes took 58 seconds, and the run wrote 41 GB. With 2,000 campaigns, it was 6 seconds and
  1.7 GB.

### For the owner to decide

README.md or NOTES.md allows each of these, and the first review didn't list them.
- **A paused campaign whose cap can't be changed strands that whole cap.** In a pool, from January 25, a
  person has paused brand with a cap of 5,000.00, and its cuts get 403. The others' caps halve each day from
  January 27, and 5,015.49 goes unspent. This trial polled every 30 minutes.
- **A new campaign with no report can stop all the others.** One is added on January 20, with a share of 0
  and a cap of 1,000.00. It's paused and has never run, and its reports get 503. It's estimated to have
  spent 19,001.40, and every cap was still 0 a day and a half later.
- **A five-minute outage of the whole site can end a pool's last day.** All three pages are down from 12:00
  to 12:05. The campaigns are resumed with caps that they've already spent, and 498.46 goes unspent. Without
  pooling it's 3.49.
- **So can a wrong figure that lasts one poll.** Search's January 29 is 600.00 too high at noon on
  January 31, and is then corrected. Nothing spends again, and 500.00 goes unspent.
- **A cap that's set by hand can stand at another campaign's cost.** With bug 1's curve, brand is set from
  450.00 to 1,600.00 at 14:01 on January 29. That stands, and search is cut from 1,125.00 to 725.00.
- **A share of 0 may not wind a campaign down that day.** With bug 1's curve, brand is given one at 09:01 on
  January 29. It keeps its cap, and spends 280.94 more.
- **A rate limit can leave campaigns unreached.** With the built program, a platform allows 10 calls a
  second in bursts of 100, and otherwise answers 429. After three polls, 40 seconds apart, 21 of 100
  campaigns had never been reached. With `Retry-After: 1`, all were.

### What else was tried

Nothing more was found in these. The first is simulated, and the rest used the built program.
- The turn of the month during a platform's outage, with a kill in the middle of a poll, a broken page, a
  minimum, a ceiling and a late revision to January, pooled and not.
- Answers that are chunked, compressed or have no length, a byte-order mark, cents written as `2400.0`,
  times with offsets or nanoseconds, and a platform's address with a query.
- 1,495 pages that hang beside 5 that work.
- Both outputs sent to one file or pipe, and output that's closed or full.
- A config behind a link or in a pipe, repeated keys, and other ways to write an amount.
