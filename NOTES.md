# Notes

## Open questions about the spec
- **What was an edit that an earlier release saved?** Those kept only the machine before and after, and not what was asked for. Each is taken to set just what differs: the host, the size, both or neither. One that found no machine is an add, and one that left none is a remove.
  - So a move to where the machine already was, or a resize to the size that it had, does nothing, since it could have been either.
  - An edit that was already rechecked under the earlier release still makes the `after` that its operator was shown and accepted, even if that undoes someone's work. Nothing tells it from a rechecked add.
- **How much may be stored in all?** The quotas are for each operator, and the history has none. One operator's drafts can take about 500 MB, and so can 3,000 merges of 1,000 edits. Once memory is short, everyone's writes get 507, and only a draft's operator can discard it. The alternatives are a quota on an operator's drafts together, or ending old drafts and history.
  - Each request on a draft also reads the history since its snapshot, at about 0.1 s for a million changes. So at some 50 million it would get 422 until the draft is refreshed, and a refusal would until its stale steps are rechecked.
- **Should an operator be able to withdraw an edit?** They can't, so a draft that has 1,000 edits and is refused as unsafe can't be mended. And if someone else adds a machine of the same name, the draft can only merge by replacing theirs. The way out of both is to enter the other edits in a new draft.
- **Does a draft rely on an edit that was refused?** It doesn't. An operator who's told `unknown_host`, and picks another host, can merge even if the first has since been added. The alternative is to remember the refusal as a question that found nothing.
- **Should the history show a merged draft's every edit?** It does, so everyone sees a machine that the draft added and then removed. The alternative is to keep only each machine's net change.
- **How is an administrator's access taken away?** No route demotes one or changes a password, so a leaked password or a mistaken promotion is for good. The alternative is to let administrators demote each other.
- **Who may join, and by what name?** Anyone who can reach the service, by any name that's free, even one that looks like another's in a different alphabet. They have no access until they're given a role. The alternative is for administrators to invite people.

## Rules that must always hold
1. A draft merges only if every answer that it relied on still holds, including an answer that found nothing.
2. The merged plan never overfills a host, puts separated machines on one host, or has a machine on a host that isn't there.
3. A refused draft keeps all of its edits, and changes nothing in the plan.
4. A merge makes all of its draft's edits and no others, and never overwrites a change that its operator hasn't been shown.
5. A draft whose answers hold and whose result fits is merged. A stale one is told which question changed, and who changed it.
6. A draft is private: nobody else sees or changes it, no reply to them depends on it, and other merges don't change its snapshot.
7. Only administrators set capacities and separation rules.
8. A move never changes a machine's size, a resize never changes its host, and only an add brings a machine into the plan.

## Other rules that a user would notice
- A draft relies on every question that it asked and hasn't withdrawn, and on what each edit found its machine to be. Reading the merged plan or the history outside a draft isn't a question, and nor is an edit that's refused.
- A refused draft goes on when its operator moves it to a newer snapshot, and then rechecks or withdraws each stale step by hand. Nothing accepts a changed answer for them.
- An administrator's change that the merged plan wouldn't fit is refused, so the machines have to be moved first.
- Machines are "together" if they're on one host, and not if they only share a rack.
- An answer holds if it's the same now, even if it changed in between. A list of hosts with room holds while the same hosts qualify, however much they have to spare.
- If an answer changed in several ways, the cause is given for the first name that differs. It's the version since which the old answer has been wrong about that name.
- A refusal explains fewer than 20 stale steps if over 250,000 changes have been made since the oldest of their answers: 5,000,000 divided by that number, and at least one. It still lists them all.
- A cause lists only those of its version's changes that touch the host, machine or pair of machines in dispute, as the draft sees them. So it leaves out a change that the draft's own edits hide.
- An answer that an earlier release saved may have missed other people's changes to machines that the draft had edited. It's stale, and if undoing those changes never makes it right, the latest of them is given as its cause.
- Two drafts that edit one machine conflict, even if they make the same edit.
- A move sets only the host, and a resize only the memory and CPUs. Later steps see the rest of the machine as other people have left it, and are stale too if that changes their answers.
- A recheck of an edit shows as `before` the machine in the snapshot, with the draft's earlier edits made, and as `after` that machine with this edit made.
- A move or resize of a machine that's gone does nothing. Once it's rechecked, it has null for both, in the draft and then in the history, and relies on there being no such machine.
- A rechecked add replaces someone else's machine of that name, and a rechecked remove removes the machine whatever it has become.
- An edit can't be withdrawn, only followed by another.
- A draft may overfill a host or break a rule along the way. An edit is refused only for a machine or host that the draft doesn't have, or for adding a machine that it has.
- A rule may name machines that don't exist, and covers them once they do.
- Names are 1 to 63 of a-z, 0-9, `-`, `_` and `.`, and start with a letter or a digit. A size is from 0 to 1,000,000,000 MB, and from 0 to 1,000,000 CPUs.
- Every merge and every change by an administrator makes a version, even if the plan is the same. The history is kept for ever, and so is a draft until it's merged or discarded.
- A draft's id shows when it was opened, and is otherwise random. Drafts are listed by that time, and in any order if it's the same.
- A member's name is whatever they chose when they joined, and may be an email address. Nothing checks that it's theirs, so an administrator should ask them before giving it a role.
- An administrator can't read other people's drafts, or demote an administrator. Accounts aren't deleted.
- Quotas: the plan may have 2,000 hosts, 20,000 machines, and 500 rules of 2 to 50 machines. An operator may have 20 drafts, each with 1,000 edits and 200 questions, whose answers may list 200,000 names in all.
