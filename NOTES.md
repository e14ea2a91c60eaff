# Notes

## Open questions about the spec
None.

## Rules that must always hold
1. A draft merges only if every answer that it relied on still holds, including an answer that found nothing. That goes for `hosts_for` too.
2. The merged plan never overfills a host, puts separated machines on one host, or has a machine on a host that isn't there.
3. A refused draft keeps all of its edits, and changes nothing in the plan.
4. A merge makes all of its draft's edits and no others, and never overwrites a change that its operator hasn't been shown. Nor does an undo overwrite what a later version has made of a machine.
5. A draft whose answers hold, and whose result keeps rules 2 and 12, is merged. A stale one is told which question changed, and who changed it.
6. A draft is private: nobody else sees or changes it, no reply to them depends on it, and other merges don't change its snapshot.
7. Only administrators set capacities and separation rules.
8. A move never changes a machine's size, a resize never changes its host, and only an add, or the undo of a remove, brings a machine into the plan.
9. A draft loses an edit only when its operator withdraws that edit, or merges or discards the draft.
10. After a withdrawal, each remaining answer is still the truth about the snapshot that gave it, with the remaining earlier edits made. So a draft only goes stale through a change to the plan.
11. Once the first has been added, there is always at least one administrator, even if two demote each other at once.
12. No merge or undo brings a machine onto a host that's closed at that moment, however old the draft or the undone merge is.
13. An accepted drain leaves its host empty in the draft, and changes only where those machines are. None of its moves overfills a host, puts separated machines together, or goes to a closed host. A refused drain changes nothing.
14. An accepted undo leaves each machine that the merge edited as it was just before that merge, and changes nothing else in the plan, and no draft. A refused undo changes nothing.
15. An administrator can find everyone who has access, and take it away from any other member by the name that's listed.
16. No recheck turns an add into the replacement of a machine.
17. A new drain's moves never merge into a rack other than the one given, unless its operator has rechecked or withdrawn its question about that rack.

## Other rules that a user would notice
- A draft relies on every question that it asked and hasn't withdrawn, and on what each of its edits found its machine to be. Reading the merged plan or the history outside a draft isn't a question.
- A refused edit or drain isn't an answer that the draft relies on. So an operator who's told `unknown_host`, and picks another host, can merge even if the first has since been added.
- A refused draft goes on when its operator moves it to a newer snapshot, and then rechecks or withdraws each stale step by hand. Nothing accepts a changed answer for them.
- An administrator's change that the merged plan wouldn't fit is refused, so the machines have to be moved first. That includes a rule that separates two machines that share a host.
- A host is open until an administrator closes it, and setting its capacity leaves it open or closed. One that's removed and added again is new, and so is open.
- Machines may stay on a closed host, be resized there, or leave. Only a merge's result is judged, and by name, so a draft may move a machine off a closed host and back, or remove it and add another of its name there. An edit onto a closed host is accepted.
- A merge that's unsafe in several ways is told `closed_host` first. Stale answers come before any violation.
- Closing or reopening a host changes the answer to `host`. Neither `hosts_with_room` nor `hosts_for` lists a closed host.
- A drain relies only on its questions, and on what each machine that it moves was. Other operators' work on a destination matters only if the merge would be unsafe, or if it changes whether the draft's earlier edits overfill a host in the drain's `rack`.
- A drain into a rack goes stale when any open host joins or leaves that rack, or one there is closed or reopened, even one that it didn't pick or the one that it drains. One that an earlier release saved has no question about its rack.
- A drain counts as one question, or two if it's given a rack, and an edit for each machine, even one that finds no room. If it would break several quotas, it's told of the one on questions, then those on names, then the one on edits.
- A rack that has no hosts isn't an error: `hosts_for` finds nothing there, and a drain into it finds no room.
- An undo relies only on each machine that the merge edited being as the merge left it, or absent if it left none. That goes for an edit that changed nothing too, and even if it was a move and the later change a resize. A machine that has changed and changed back, or been replaced by one just like it, counts as the same.
- An undo's steps are the changes that it would make, numbered from 1. A machine that has changed makes only the first of its steps stale.
- An undo counts toward none of the quotas on drafts.
- Machines are "together" if they're on one host, and not if they only share a rack.
- An answer holds if it's the same now, even if it changed in between. A list of hosts with room holds while the same hosts qualify, however much they have to spare.
- If an answer changed in several ways, the cause is given for the first name that differs. It's the version since which the old answer has been wrong about that name.
- A refusal explains fewer than 20 stale steps if over 250,000 changes have been made since the oldest of their answers: 5,000,000 divided by that number, and at least one. It still lists them all. A change to a rule counts as its number of machines, before or after, whichever is larger, and always as 50 if one of those 20 is a `hosts_for`. So it takes only 5,000 changes to the largest rules. The same goes for an undo.
- A cause lists only those of its version's changes that touch the host, machine or pair of machines in dispute, as the draft sees them. So it leaves out a change that the draft's own edits hide.
- For `hosts_for`, those are changes to the host in dispute, to machines on it before or after, to the machine asked about, and to rules that name that machine before or after.
- An edit that an earlier release saved sets just what differs between its `before` and `after`: the host, the size, both or neither. One that found no machine is an add, and one that left none is a remove. One that was already rechecked makes the `after` that its operator accepted, even if that undoes someone's work.
- An answer that an earlier release saved may have missed other people's changes to machines that the draft had edited. It's stale, and if undoing those changes never makes it right, the latest of them is given as its cause. Until it's rechecked or withdrawn, it can also count as relying on any earlier edit.
- Two drafts that edit one machine conflict, even if they make the same edit.
- A move sets only the host, and a resize only the memory and CPUs. Later steps see the rest of the machine as other people have left it, and are stale too if that changes their answers.
- A recheck of an edit shows as `before` the machine in the snapshot, with the draft's earlier edits made, and as `after` that machine with this edit made.
- A move or resize of a machine that's gone does nothing. Once it's rechecked, it has null for both, in the draft and then in the history, and relies on there being no such machine.
- A rechecked remove removes the machine whatever it has become.
- An add that an earlier release let its operator recheck over a machine still replaces it, as they accepted. It can't be rechecked again while that name is taken.
- An edit can be withdrawn, stale or not, unless a later step relied on it. That's any later edit of the same machine, and any later question whose answer would have been different without it. Each question is judged at the version that gave its answer, with the draft's other earlier edits made, wherever the snapshot is now.
- A withdrawn step stops counting toward the quotas, and its number isn't used again. The other steps keep their numbers, answers and versions. A withdrawn edit never reaches the history.
- A draft may overfill a host or break a rule along the way. An edit is refused only for a machine or host that the draft doesn't have, or for adding a machine that it has.
- A rule may name machines that don't exist, and covers them once they do.
- Names are 1 to 63 of a-z, 0-9, `-`, `_` and `.`, and start with a letter or a digit. A size is from 0 to 1,000,000,000 MB, and from 0 to 1,000,000 CPUs.
- Setting a host or a rule by a bad name gets 400 with `field` `name`, after access is checked and before the body is. Other routes answer it with 404. A path with an encoded slash or a control byte, or a name of `.` or `..`, gets 400 `odd_path` on every route.
- Every merge, undo and change by an administrator makes a version, even if the plan is the same. A draft is kept until it's merged or discarded.
- The history shows every edit that was merged, even of a machine that its draft added and then removed. It's kept for ever, and has no quota.
- A draft's id shows when it was opened, and is otherwise random. Drafts are listed by that time, and in any order if it's the same.
- Anyone may join by any free name, with no access until they're given a role. The name may be an email address, or look like another's in a different alphabet. Nothing checks that it's theirs, so an administrator should ask them before giving it a role.
- Any member, even a newcomer, may change their password by giving the old one. All of their earlier tokens then stop working, and their role and drafts stay. A wrong old password, or a new one that joining would refuse, changes nothing.
- An administrator may set any other member's role, including another administrator's, with effect from that member's next request. They can't set their own.
- An administrator can't read other people's drafts, or set their passwords. Accounts aren't deleted.
- Quotas: the plan may have 2,000 hosts, 20,000 machines, and 500 rules of 2 to 50 machines. An operator may have 20 drafts, each with 1,000 edits and 200 questions, whose answers may list 200,000 names in all.
- The answers in all of one operator's drafts may list 400,000 names together, and other operators' drafts never count. Only a question, recheck or drain that adds names is refused for this, and a recheck adds names only if its new answer lists more than the old one. So drafts that were stored over the quota still open and merge. If both quotas on names are met, the message gives the draft's.
- The reply to a write with an `idempotency-key` is kept for a day, and counts toward no quota.
