# Notes

## Open questions
- **Which platforms?** SPEC.md names none, so the pacer speaks one small HTTP protocol, and each real
  platform needs an adapter to it. Rule 3 depends on the platform saying who paused a campaign, and
  refusing a change that's based on an old version of it.
- **Does "the money left" leave out today's spending?** It does here, which is the safer reading. A
  daily cap covers the whole day, so a cap that's changed late on the month's last day can leave
  part of that day's money unspent.
- **Should a paused campaign's money go to the others?** It doesn't. The campaign keeps its share for
  later days, and a person can move it by changing the shares.

## Rules that must always hold
1. Newly assigned caps, in whole cents, never total more than the estimated money left.
2. A revised figure replaces the earlier one, and is never counted twice.
3. The pacer never resumes a campaign that a person paused.
4. Money that a platform hasn't reported yet is never treated as unspent.
5. We stop paying for visits to a broken page, and don't start again until it works.
6. The statement adds up: confirmed, estimated and remaining money make the budget.
