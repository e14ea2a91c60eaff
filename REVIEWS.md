# Reviews

## 2027-01-07, at 9789095
One bug, in getting back in after a theft. None was found in drafts, merges, drains or undos.

### Bug: the log doesn't always name an administrator whom a thief appointed, so they can't be demoted
**Input**
1. Start with the administrator root, and keep the log. Join as `александра.иванова`.
2. As a thief with root's token, send `PUT /members/<that name, percent-encoded>/role` with `{"role":"administrator"}`. It gets 204.
3. Follow README.md's "If every administrator's account is lost or stolen": restart with `ADMIN_NAME=rescue`, demote root, and look in the log for whom the thief gave a role.

**The right answer:** the owner learns that name and demotes it. README.md says that "the log has an `audit:` line with the name in each `PUT /members/:name/role`", and NOTES.md allows names in any alphabet.

**What it did:** the log has just the first seven letters and a half, and then a hash:

    audit: attempt … PUT /members/:name/role caller m… on "~d0~b0~d0~bb~d0~b5~d0~ba~d1~81~d0~b0~d0~bd~d0~~a8999c2a0e761068"
    app: m0664766619e4cac582a2677d0dd690e9 now has role 2

Setting a role by that text, by the letters that it shows, or by the member's id gets 404. No route lists members, and the history doesn't name one who hasn't changed the plan. So the thief stayed an administrator, and demoted rescue (204), whose `GET /plan` then got 403. The whole name was only in the store's own files.

It also happens to a name of 11 Cyrillic letters, or of 64 `x`s. With 10, or 63, the name is all there, though README.md doesn't say how to read `~d0~96`, or `x~40y.com` for `x@y.com`.

### For the owner to decide
These are as README.md or NOTES.md describes them. Each was tried, and could hurt a user.
1. **One operator can fill the memory for good, in seconds.** An undo counts toward no quota. With `STET_MEMORY=512MB`, undoing a merge of 1,000 edits with the longest names, then that undo, and so on, got 507 after 1,135 empty requests and under 10 s. Another operator made five more merges, and then couldn't open a draft. The first page of `GET /history` got 503, even after a restart. Logging in and demoting still worked.
2. **A drain into a rack can merge into another rack.** Ann drains h1 with `"rack":"a"`, which picks h2. Root moves h2 to rack b. Her merge gets 200, and the machines are in rack b with no warning.
3. **An undo can remove someone else's machine.** Ann adds x, and later removes it. Bob adds his own x, of the same size on the same host. An undo of Ann's add gets 200, and removes Bob's.
4. **A refusal that found nothing isn't relied on.** Ann's drain into rack k gets `no_room`, so she drains elsewhere. Bob frees room in k, and her merge gets 200. SPEC.md has a draft rely on "an answer that found nothing".
5. **A closed host can get a new machine under an old name.** One draft removes y (1,024 MB) from a closed host and adds a y of 8,000 MB there, and it merges.
6. **A rechecked add replaces someone else's machine of that name.** The recheck's `before` is the only warning.
7. **One later change blocks a whole undo,** as in NOTES.md's open question. After Bob resizes one of a drain's machines, none of them can be put back by undoing the drain, unless his work is undone first.

### What was tried
All of it was on the built server.
- 210,000 random operations by three members, with kills and restarts, compared with a separately written model: every question, edit, drain, recheck, withdrawal, merge and undo, each cause's version, and the history.
- Random drafts and history saved by the first release (50c45e7), and then upgraded. The drafts read the same, no merge got a 500, and undoing every merge from the last emptied the plan.
- Strangers, newcomers and other people's drafts. Odd versions, names, numbers, and unknown or repeated fields. A retry with an `idempotency-key`, also after a kill and after a demotion.
- Six undos of one version at once, and an undo that races a merge for the same room. A second server on the same folder, and a journal with its last writes cut off, are both refused.
- The quotas, with the longest names: a history page of 100,000 changes (0.1 s), a refusal that lists 200,000 names (0.5 s), and a withdrawal from a draft answered at 200 versions (0.9 s).

## 2027-01-07, at 0905e6d
A second review of the same code, so all of the above still stands. One more bug, in explaining a refusal after a long history. No lost work or wrong merge was found.

### Bug: after many changes to large rules, a stale merge or undo gets 422, and isn't told what changed
**Input**
1. Root adds h1 and h2, each with 1,000,000 MB and 1,000 CPUs. Ann merges an add of `web-00` to `web-19` on h1, with 1 MB and 1 CPU each (version 3), and then a move of them all to h2 (4).
2. Ann opens a draft that removes those 20. Root merges a resize of them all to 2 MB (5).
3. Root sends `PUT /rules/r0` to `r9` in turn, 150,000 times in all. Each rule always has the same 50 names, such as `db-0-00` to `db-0-49`, and none of Ann's machines. A script that sets 500 rules every hour makes that many versions in under two weeks. The server then takes 160 MB.
4. Ann sends `POST /history/4/undo`, and then merges her draft.

**The right answer:** each gets 409 `stale_answer`, with `stale_steps` 1 to 20, and version 5 by root as the cause. SPEC.md has a merge name "the invalidated question and its cause". TICKET.md has an undo of any age get 409 and say why. README.md puts the 422 at "some 50 million changes", or at 300,000 for `hosts_for` alone, and says that a draft which is far behind gets fewer explanations.

**What it did:** each ran for 5 s, and got this, with no steps and no cause:

    422 {"error":"over_cpu","message":"this needs more CPU time than a request's limit of 5000 ms: nothing was saved, so ask for less at once"}

At 100,000 they still got 409, after about 4 s. At 250,000 they got 422 again, also after a restart, and the merge did after a refresh. The draft keeps its edits, and merged once all 20 steps were rechecked, but nothing tells Ann which ones need it.

With names of 63 characters, a draft with 20 stale `separated_from` questions about the rules' machines got 422 after 60,000 changes, and one with 20 `machine` questions after 80,000. Bob's `POST /drafts` waited 4.8 s behind one try. In the same history, one stale question was explained in 0.6 s after 120,000, and 20 `hosts_for` got 409 in 1.4 s. After 250,000 changes to hosts, or to rules of three names, step 4 got its 409s in under 2 s.

### For the owner to decide
1. **A retry with an `idempotency-key` doesn't always get the first reply,** though NOTES.md says that it's kept for a day. A repeated `POST /join` gets 409 `taken`, as if someone else had the name. A repeated `POST /password` gets 401, though the password was changed. A repeated question whose reply was over 1 MiB (`machines_on`, with 17,000 of the longest names) gets 409 `already_done`, and is in the draft just once.
2. **Restoring a backup under a running server loses writes that got 200,** and README.md doesn't say to stop it first. With the folder swapped, one more write was accepted before the 503s began, and was missing after a restart. With the files copied over, writes went on being accepted, and the next start refused the journal as damaged.

### What was tried
All of it was on the built server.
- About 390 random histories that passed through up to four earlier releases (50c45e7, c2cb0a4, cdd6403 and fa16200), with drafts left open and some kills. Everything read the same after each upgrade, and the history replayed to the plan. In half of them, the old drafts were then mended by rechecks and withdrawals, and each of the 1,200 that merged did just what it showed. Nothing got a 500. Each earlier release refuses today's data, and leaves it usable.
- Refusals over `host`, `hosts_with_room` and `hosts_for`, behind up to a million moves to and from the host in dispute, with and without 1,000 edits of the draft's own (2.4 s at most).
- With the memory full: discarding, withdrawing, changing a password, closing a host and adding a rescue administrator all work. 64 large reads or stale undos at once don't bring the server down.
- A data folder that's copied while in use, reached through a link, removed, or has a byte changed. A journal that can't grow gives 507, and loses no accepted write.
- 60 odd names for members: each that could join could be given a role. Odd names for hosts and rules. The log kept a thief's 20 promotions among 20,000 other requests. README.md's examples run as written.
