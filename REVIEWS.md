# Reviews

## 2027-01-07, at 926907c

### Bugs, worst first

Bugs 1 to 4 were seen by running the unchanged `main` in the tests' simulation. Each is in January 2027,
UTC, with 31,000.00, a poll every 5 minutes, and search, social and brand with shares of 5, 3 and 2. They
spent 500.00, 300.00 and 200.00 on each earlier day. Unless it says otherwise, the curve is flat, they
spend evenly, and reports are up to the moment.

**1. A pool gives away money that was spent but not yet reported, and overspends the month.**
- Input: pooled, with weights of 3 from Monday to Friday, 1 on Saturday and 0 on Sunday. Each campaign
  spends its cap in 4 hours, and reports are 6 hours late. On Friday, January 29, 3,000.00 is left and the
  caps are 1,125.00, 675.00 and 450.00. A person pauses search at 04:01, when all three caps are spent.
- Right: the month ends at 31,000.00 or less, as it does without the pause or without pooling. Rules 4
  and 9 in NOTES.md say that unreported money isn't treated as unspent, and that pooled money isn't given
  out twice. None of the causes of an overspend that NOTES.md lists applies.
- Seen: search counts as having spent 191.42 of its 1,125.00, and the others are raised to 1,235.14 and
  823.44. The day's 2,250.00 becomes 3,183.58, and **the month ends at 31,183.58**. With caps spent in
  2 hours, reports 3 hours late and the pause at 02:01, it ends at 31,277.33.

**2. A refused cap is passed by far more than one poll's spending, and can overspend the month.**
- Input: not pooled. Each campaign spends its cap in 4 hours, and reports are 6 hours late. At 00:01 on
  January 31, search's cap is set to 2,000.00 by hand. Its platform answers each cut with 403, but would
  take a pause.
- Right: search is paused at about 500.00. NOTES.md says that "a refused cap can be passed by one poll's
  spending", and lists a refusal as a cause of an overspend only if the pause is refused too.
- Seen: search spends all 2,000.00, and **the month ends at 32,000.00**. On January 11, with caps spent in
  8 hours and reports 3 hours late, it spends 1,000.00 against a refused 500.00. With even spending, or
  with reports on time, it stops within 0.04 of that.

**3. One cent stops every campaign on the last day, if one platform was down at midnight.**
- Input: pooled or not. Search is on a platform of its own, which answers 503 from 23:30 on January 30
  until 11:58 on January 31. During the outage, search's January 29 is revised up by 0.01. The pacer runs
  throughout, and the other platform is always reached.
- Right: one campaign is cut by 0.01, and the month ends at 31,000.00. By NOTES.md the day's caps have been
  in place since midnight, when each campaign that wasn't out of reach went through a round. README.md
  gives this loss as a limit only for a pacer that missed midnight, or a first cut that's refused.
- Seen: at noon the caps become 249.99, 150.00 and 100.00, all three stop, and **499.99 goes unspent**.
  Without the revision, the caps stand and nothing is lost.

**4. One cent stops a campaign on the last day, if another platform takes over 2 seconds to poll.**
- Input: pooled or not. Social and brand are on a second platform, which answers every call correctly
  after 1.1 seconds. At 11:58 on January 31, search's January 29 is revised up by 0.01.
- Right: one campaign is cut by 0.01, and the month ends at 31,000.00, as it does when the calls take
  0.9 seconds. NOTES.md cuts one campaign "by that much, or to the money left if that's lower", and about
  500.00 is left. It does let a slow platform's money be held back, but only until that has finished.
- Seen: search is cut from 500.00 to 249.98, stops at noon and is never put back. **249.98 goes unspent.**
  No call failed.

**5. A working page is called broken, for good, because of how its cookies are kept.** Seen with the built
program. `curl -L -b /dev/null` gets a 200 and the text from both pages.
- Input: `/signup` redirects to itself with `Set-Cookie: seen=1; Domain=; Path=/` until it gets that
  cookie. Or `/signup` redirects to `/form` with `Set-Cookie: sid=deleted; Max-Age=0`, and `/form` sends a
  visitor who has a `sid` back to `/signup`.
- Right: the probe passes, since each probe is a new visitor who keeps cookies (NOTES.md). A browser
  ignores an empty Domain, and doesn't send a cookie that was deleted.
- Seen: "it responded with status 302" at each probe, and the campaign is `paused: page broken`.

### For the owner to decide

README.md or NOTES.md names each of these gaps. Each was tried in the same January, with two polls a day for
those that last the whole month.
- **A minimum without pooling can end the month early.** With 500.00 on brand, every cap is 0 from
  January 28. With 280.00, search and social get nothing on January 31.
- **A minimum in a pool can stop the others on quiet days.** With 500.00 on brand and bug 1's curve, search
  and social get 0 every Saturday, and brand gets about 455.00, which is below its minimum.
- **A campaign that's never reached spends without limit.** With a 403 for each call about brand, and a
  cap of 1,000.00 there, the month costs 55,800.00.
- **A campaign whose reports always fail stays at 0 after the first day off.** With bug 1's curve, brand
  stops on January 3, and 5,907.70 goes unspent.
- **A page that breaks on a pool's last day strands its part.** Search's breaks at 01:00, and 478.48 goes
  unspent.
- **A pacer that first starts at noon on the last day stops every campaign,** after a revision of 0.01.
  499.99 goes unspent.

### What else was tried

With the built program, and nothing more was found:
- About 65 kinds of page: redirects, large and odd headers, compression, charsets, character references,
  20 MB bodies and bodies cut short. Besides bug 5, some rare ones were called broken: a Latin-1 byte in a
  `Location` or in a needed cookie, `..%2F` in a redirect, a body deflated unasked, a server that insists
  on `Accept`, and expected text with `é` and `&amp;` copied from a Latin-1 source.
- Odd names and ids, a platform's address with a path, tokens, unknown fields in an answer, and reports
  dated far in the past or the future.
- The largest amounts, shares and intervals, a budget of 0, and 10,000 campaigns with minimums and
  ceilings, pooled and not.
- Accounts that are cut short, empty or behind a link, a data folder that's deleted while in use, a second
  `run`, and a hangup under `nohup`.

### What's called proved

In a copy, three slips left all 216 claims proved: counting every campaign as stuck, leaving affordable
caps standing when a raise is due, even to a minimum, and printing a small pool's statement as if it weren't
pooled. README.md now calls those parts only tested. It also said that no raise goes out while a cut is
stuck, though trimmed ones do, and it didn't say that the proofs are about estimated spending (bugs 1 and
2), or that the one cut leaves out a slow platform's money (bug 4).
