# Reviews

## 2027-01-07, at 9789095
One bug, in getting back in after a theft. None was found in drafts, merges, drains or undos.

### Bug: the log doesn't always name an administrator whom a thief appointed, so they can't be demoted
**Input**
1. Start with the administrator root, and keep the log. Join as `александра.иванова`.
2. As a thief with root's token, send `PUT /members/<that name, percent-encoded>/role` with `{"role":"administrator"}`. It gets 204.
3. Follow README.md's "If every administrator's account is lost or stolen": restart with `ADMIN_NAME=rescue`, demote root, and look in the log for whom the thief gave a role.

**The right answer:** the owner learns that name and demotes it. README.md says that "the log has an `audit:` line with the name in each `PUT /members/:name/role`", and NOTES.md allows names in any alphabet.

**What it did:** the log has just the first seven letters and a half, and then a hash:

    audit: attempt … PUT /members/:name/role caller m… on "~d0~b0~d0~bb~d0~b5~d0~ba~d1~81~d0~b0~d0~bd~d0~~a8999c2a0e761068"
    app: m0664766619e4cac582a2677d0dd690e9 now has role 2

Setting a role by that text, by the letters that it shows, or by the member's id gets 404. No route lists members, and the history doesn't name one who hasn't changed the plan. So the thief stayed an administrator, and demoted rescue (204), whose `GET /plan` then got 403. The whole name was only in the store's own files.

It also happens to a name of 11 Cyrillic letters, or of 64 `x`s. With 10, or 63, the name is all there, though README.md doesn't say how to read `~d0~96`, or `x~40y.com` for `x@y.com`.

### For the owner to decide
These are as README.md or NOTES.md describes them. Each was tried, and could hurt a user.
1. **One operator can fill the memory for good, in seconds.** An undo counts toward no quota. With `STET_MEMORY=512MB`, undoing a merge of 1,000 edits with the longest names, then that undo, and so on, got 507 after 1,135 empty requests and under 10 s. Another operator made five more merges, and then couldn't open a draft. The first page of `GET /history` got 503, even after a restart. Logging in and demoting still worked.
2. **A drain into a rack can merge into another rack.** Ann drains h1 with `"rack":"a"`, which picks h2. Root moves h2 to rack b. Her merge gets 200, and the machines are in rack b with no warning.
3. **An undo can remove someone else's machine.** Ann adds x, and later removes it. Bob adds his own x, of the same size on the same host. An undo of Ann's add gets 200, and removes Bob's.
4. **A refusal that found nothing isn't relied on.** Ann's drain into rack k gets `no_room`, so she drains elsewhere. Bob frees room in k, and her merge gets 200. SPEC.md has a draft rely on "an answer that found nothing".
5. **A closed host can get a new machine under an old name.** One draft removes y (1,024 MB) from a closed host and adds a y of 8,000 MB there, and it merges.
6. **A rechecked add replaces someone else's machine of that name.** The recheck's `before` is the only warning.
7. **One later change blocks a whole undo,** as in NOTES.md's open question. After Bob resizes one of a drain's machines, none of them can be put back by undoing the drain, unless his work is undone first.

### What was tried
All of it was on the built server.
- 210,000 random operations by three members, with kills and restarts, compared with a separately written model: every question, edit, drain, recheck, withdrawal, merge and undo, each cause's version, and the history.
- Random drafts and history saved by the first release (50c45e7), and then upgraded. The drafts read the same, no merge got a 500, and undoing every merge from the last emptied the plan.
- Strangers, newcomers and other people's drafts. Odd versions, names, numbers, and unknown or repeated fields. A retry with an `idempotency-key`, also after a kill and after a demotion.
- Six undos of one version at once, and an undo that races a merge for the same room. A second server on the same folder, and a journal with its last writes cut off, are both refused.
- The quotas, with the longest names: a history page of 100,000 changes (0.1 s), a refusal that lists 200,000 names (0.5 s), and a withdrawal from a draft answered at 200 versions (0.9 s).
