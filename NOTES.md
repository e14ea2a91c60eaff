# Notes

## Open questions about the spec
- **Which answers does a draft rely on?** Taken as all of them: every question that it asked and hasn't withdrawn, and what each edit found its machine to be. Reading the merged plan or the history outside a draft isn't a question, and nor is an edit that's refused.
- **How does a refused draft go on?** The spec doesn't say. Here its operator moves it to a newer snapshot, and then rechecks or withdraws each stale step by hand. Nothing accepts a changed answer for them.
- **What if an administrator's change doesn't fit the merged plan?** It's refused, so the machines have to be moved first.
- **Does "together" mean one host, or one rack?** Taken as one host.

## Rules that must always hold
1. A draft merges only if every answer that it relied on still holds, including an answer that found nothing.
2. The merged plan never overfills a host, puts separated machines on one host, or has a machine on a host that isn't there.
3. A refused draft keeps all of its edits, and changes nothing in the plan.
4. A merge makes all of its draft's edits and no others, and never overwrites a change that its operator hasn't been shown.
5. A draft whose answers hold and whose result fits is merged. A stale one is told which question changed, and who changed it.
6. A draft is private: nobody else sees or changes it, and other merges don't change its snapshot.
7. Only administrators set capacities and separation rules.

## Other rules that a user would notice
- An answer holds if it's the same now, even if it changed in between. A list of hosts with room holds while the same hosts qualify, however much they have to spare.
- If an answer changed in several ways, the cause is given for the first name that differs. It's the version since which the old answer has been wrong about that name.
- Two drafts that edit one machine conflict, even if they make the same edit.
- An edit sets the whole machine. So rechecking a stale edit means that the draft's machine replaces the other person's, even if they resized or removed it.
- An edit can't be withdrawn, only followed by another.
- A draft may overfill a host or break a rule along the way. An edit is refused only for a machine or host that the draft doesn't have, or for adding a machine that it has.
- A rule may name machines that don't exist, and covers them once they do.
- Names are 1 to 63 of a-z, 0-9, `-`, `_` and `.`, and start with a letter or a digit. A size is from 0 to 1,000,000,000 MB, and from 0 to 1,000,000 CPUs.
- Every merge and every change by an administrator makes a version, even if the plan is the same. The history is kept for ever, and so is a draft until it's merged or discarded.
- An administrator can't read other people's drafts, or demote an administrator. Accounts aren't deleted.
- Quotas: the plan may have 2,000 hosts, 20,000 machines, and 500 rules of 2 to 50 machines. An operator may have 20 drafts, each with 1,000 edits and 200 questions, whose answers may list 200,000 names in all.
