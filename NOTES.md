# Notes

## Open questions about the spec
- **Which answers does a draft rely on?** Taken as all of them: every question that it asked and hasn't withdrawn, and what each edit found its machine to be. Reading the merged plan or the history outside a draft isn't a question, and nor is an edit that's refused.
- **How does a refused draft go on?** The spec doesn't say. Here its operator moves it to a newer snapshot, and then rechecks or withdraws each stale step by hand. Nothing accepts a changed answer for them.
- **What if an administrator's change doesn't fit the merged plan?** It's refused, so the machines have to be moved first.
- **Does "together" mean one host, or one rack?** Taken as one host.

## Rules that must always hold
1. A draft merges only if every answer that it relied on still holds, including an answer that found nothing.
2. The merged plan never overfills a host, puts separated machines on one host, or has a machine on a host that isn't there.
3. A refused draft keeps all of its edits, and changes nothing in the plan.
4. A merge makes all of its draft's edits and no others, and never overwrites a change that its operator hasn't been shown.
5. A draft whose answers hold and whose result fits is merged. A stale one is told which question changed, and who changed it.
6. A draft is private: nobody else sees or changes it, and other merges don't change its snapshot.
7. Only administrators set capacities and separation rules.
