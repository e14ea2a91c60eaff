# Notes

## Open questions about the spec
None.

## Rules that must always hold
1. A draft merges only if every answer that it relied on still holds, including an answer that found nothing. If they all hold, and its result keeps rules 2 and 3 and the plan's quotas, it's merged. A stale draft is told which question changed, and who changed it.
2. The merged plan never overfills a host, puts separated machines on one host, or has a machine on a host that isn't there.
3. No merge or undo brings a machine onto a host that's closed at that moment, however old the draft or the undone merge is.
4. A merge makes all of its draft's edits and no others, and never overwrites a change that its operator hasn't been shown.
5. A move sets only a machine's host, and a resize only its memory and CPUs. Only an add, or the undo of a remove, brings a machine into the plan, and no recheck turns an add into the replacement of a machine.
6. A refused merge, drain or undo changes nothing. A draft loses an edit only when its operator withdraws that edit, or merges or discards the draft.
7. After a withdrawal, each remaining answer is still the truth about the snapshot that gave it, with the remaining earlier edits made. So a draft only goes stale through a change to the plan.
8. An accepted drain leaves its host empty in the draft, and changes only where those machines are. None of its moves overfills a host, puts separated machines together, or goes to a closed host.
9. A new drain's moves never merge into a rack other than the one given, unless its operator has rechecked or withdrawn its question about that rack.
10. An accepted undo leaves each machine that the merge edited as it was just before that merge, and changes nothing else in the plan, and no draft. It never overwrites what a later version has made of a machine.
11. A draft is private: nobody else sees or changes it, not even an administrator. No reply to them depends on it, and other merges don't change its snapshot.
12. Only administrators set capacities and separation rules.
13. Once the first has been added, there is always at least one administrator, even if two demote each other at once. An administrator can find everyone who has access, and take it away from any other member by the name that's listed.

## Other rules that a user would notice
These are the ones that neither SPEC.md nor README.md gives.

### The plan
- Names are 1 to 63 of a-z, 0-9, `-`, `_` and `.`, and start with a letter or a digit. A size is from 0 to 1,000,000,000 MB, and from 0 to 1,000,000 CPUs.
- Setting a host or a rule by a bad name gets 400 with `field` `name`, after access is checked and before the body is. Other routes answer it with 404. A path with an encoded slash or a control byte, or a name of `.` or `..`, gets 400 `odd_path` on every route.
- A rule may name machines that don't exist, and covers them once they do. They may share a rack.
- Closing or reopening a host changes the answer to `host`. A closed host that's removed and added again is open.
- A version is made even if the plan stays the same. The history shows every edit that was merged, even of a machine that its draft added and then removed.

### Drafts
- A draft's id shows when it was opened, and is otherwise random. Drafts are listed by that time, and in any order if it's the same. A draft never expires.
- An edit is refused only for a quota, for a machine or host that the draft doesn't have, or for adding a machine that it has. Only a merge's result is judged, so on its way a draft may overfill a host, break a rule, or put a machine on a closed host.
- An answer holds if it's the same now, even if it changed in between. A list of hosts with room holds while the same hosts qualify, however much they have to spare.
- Two drafts that edit one machine conflict, even if they make the same edit. The steps after a move or a resize see the rest of the machine as other people have left it, and are stale too if that changes their answers.
- A rechecked edit shows as `before` the machine in the snapshot, with the draft's earlier edits made, and as `after` that machine with this edit made. So a remove takes the machine whatever it has become. A move or resize of a machine that's gone has null for both, in the draft and then in the history, and relies on there being no such machine.
- Whether a question relied on an edit is judged at the version that gave its answer, with the draft's other earlier edits made, wherever the snapshot is now. It doesn't matter whether the edit is stale.
- A withdrawn step's number isn't used again, and the other steps keep their numbers, answers and versions. A withdrawn edit never reaches the history.

### Drains and undos
- A drain relies only on its questions, and on what each machine that it moves was. So one into a rack goes stale when any open host joins or leaves that rack, or one there is closed or reopened, even one that it didn't pick or the one that it drains. Other operators' work on a destination matters only if the merge would be unsafe, or if it changes whether the draft's earlier edits overfill a host in that rack.
- A rack that has no hosts isn't an error: `hosts_for` finds nothing there, and a drain into it finds no room.
- An undo relies on the whole of each machine that the merge edited, or on its absence, even if the edit changed nothing, or was a move and the later change a resize. A machine that has changed and changed back counts as the same.
- An undo's steps are the changes that it would make, numbered from 1. A machine that has changed makes only the first of its steps stale.

### Refusals of a merge or an undo
- Stale answers are reported before any violation, and `closed_host` before the other violations.
- If an answer changed in several ways, the cause is given for the first name that differs. It's the version since which the old answer has been wrong about that name.
- A cause lists only those of its version's changes that touch the host, machine or pair of machines in dispute, as the draft sees them, so it leaves out a change that the draft's own edits hide. For `hosts_for`, those are changes to the host in dispute, to machines on it before or after, to the machine asked about, and to rules that name that machine before or after.
- Fewer than 20 stale steps are explained if over 250,000 changes have been made since the oldest of their answers: 5,000,000 divided by that number, and at least one. A change to a rule counts as its number of machines, before or after, whichever is larger, and always as 50 if one of those 20 is a `hosts_for`. So it takes only 5,000 changes to the largest rules.

### Members
- Anyone may join by any free name, which may be an email address, or look like another's in a different alphabet. Nothing checks that it's theirs, so an administrator should ask them before giving it a role.
- A new role takes effect from that member's next request. Accounts aren't deleted, and nobody can set another member's password.
- A member who changes their password keeps their role and drafts. A wrong old password, or a new one that joining would refuse, changes nothing.

### Quotas
- The plan may have 2,000 hosts, 20,000 machines, and 500 rules of 2 to 50 different machines.
- An operator may have 20 drafts, each with 1,000 edits and 200 questions. Withdrawn steps and undos don't count.
- The answers may list 200,000 names in one draft, and 400,000 in all of one operator's drafts. Only a question, recheck or drain that adds names is refused for this, and a recheck adds names only if its new answer lists more than the old one. If both quotas are met, the message gives the draft's.
- A drain counts as one question, or two if it's given a rack, and an edit for each machine, even one that finds no room. If it would break several quotas, it's told of the one on questions, then those on names, then the one on edits.

### What earlier releases saved
- An edit that the first release saved sets just what differs between its `before` and `after`: the host, the size, both or neither. One that found no machine is an add, and one that left none is a remove. One that was already rechecked makes the `after` that its operator accepted, even if that reverses someone's work.
- An answer that the first release saved may have missed other people's changes to machines that the draft had edited. It's stale, and if rewinding those changes never makes it right, the latest of them is given as its cause. Until it's rechecked or withdrawn, it can also count as relying on any earlier edit.
- An add that was rechecked over a machine still replaces it, as its operator accepted. It can't be rechecked again while that name is taken.
- A drain into a rack may have no question about that rack.
- Drafts that were saved over the operator's quota of names still open and merge.
