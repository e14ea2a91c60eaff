# Host Placement Draft Merger

An HTTP service where operators edit private drafts of one virtual machine placement plan. A draft remembers each question that it was asked. A merge asks them all again, and either merges the draft or names the answer that changed and who changed it.

## Run it

    stet build
    ADMIN_NAME=root ADMIN_PASSWORD='a long password' tmp/main

It listens on `HOST` and `PORT` (127.0.0.1:8080), and keeps its data in the folder `DATA` (data/). The two `ADMIN_` settings add the first administrator. Back the folder up before an upgrade, since an earlier release may refuse what this one saves. In another shell:

```sh
api() { curl -s -X "$2" "127.0.0.1:8080$3" -H "Authorization: Bearer $1" ${4:+--json "$4"}; echo; }
field() { sed "s/.*\"$1\":\"\([^\"]*\)\".*/\1/"; }

root=$(curl -s 127.0.0.1:8080/login --json '{"name":"root","password":"a long password"}' | field token)
ann=$(curl -s 127.0.0.1:8080/join --json '{"name":"ann","password":"another password"}' | field token)
api $root PUT /members/ann/role '{"role":"operator"}'
api $root PUT /hosts/h1 '{"rack":"b","memory_mb":8192,"cpus":8}'

# Ann finds no room in rack a, so she puts her machine in rack b.
draft=/drafts/$(api $ann POST /drafts | field id)
api $ann POST $draft/questions '{"ask":"hosts_with_room","rack":"a","memory_mb":4096}'
api $ann POST $draft/edits '{"edits":[{"do":"add","machine":"web","host":"h1","memory_mb":4096,"cpus":2}]}'

# Rack a gets a host, so her merge is refused: "The answer at step 1 was changed by root, in version 2."
api $root PUT /hosts/h2 '{"rack":"a","memory_mb":8192,"cpus":8}'
api $ann POST $draft/merge

# She takes the new answer, changes her mind, and merges.
api $ann POST $draft/refresh
api $ann POST $draft/steps/1/recheck
api $ann POST $draft/edits '{"edits":[{"do":"move","machine":"web","host":"h2"}]}'
api $ann POST $draft/merge
```

### Take a host out for maintenance

```sh
# From now on, no merge can bring a machine onto h2. Those that it has may stay, be resized or leave.
api $root PUT /hosts/h2/closed '{"closed":true}'

# The drain asks which machines h2 has, and moves web to h1.
draft=/drafts/$(api $ann POST /drafts | field id)
api $ann POST $draft/drain '{"host":"h2"}'
drain=$(api $ann POST $draft/merge | tr -dc 0-9)  # the version that it made

# When the work is done, root reopens it, and Ann undoes the drain, which puts web back on h2.
api $root PUT /hosts/h2/closed '{"closed":false}'
api $ann POST /history/$drain/undo
```

A drain works from the draft's snapshot and its edits so far, on an open or a closed host. It takes the machines by most memory, then most CPUs, then name. Each goes to a host that `hosts_for` would give, with the drain's `rack` and its earlier moves made. It prefers the drained host's rack, then the most spare memory, then the first name. The reply has the new `steps`, which are ordinary ones: a `machines_on` question, and then a move for each machine. If it's given a `rack`, a second question comes before the moves: `hosts_with_room` for that rack, with 0 MB and 0 CPUs. So the merge is refused if one of those hosts has left the rack.

**A drain tries no other order, and moves nothing else to make room,** so it can be refused though the machines could be made to fit. Then move some by hand in the same draft, and drain again. A refused drain changes nothing, and gets 409 with the first of these `error`s that applies: `unknown_host`, that of a quota which its steps would break, or `no_room`, with all the `machines` that found no host.

### Undo a merge

`POST /history/:version/undo` puts each machine that a merge edited back as it was just before that version. It can be anyone's merge, of any age, or an undo. The undo is at once a new version by the caller, and needs no draft. In the history, its `draft` is null, `undoes` is the version that it undid, and its `changes` are that version's, last first, with `before` and `after` swapped. Every other version's `undoes` is null.

A version that doesn't exist gets 404. A refused undo changes nothing, and gets 409 with the first of these `error`s that applies:
- `not_a_merge`: the version is an administrator's change to a host or a rule.
- `stale_answer`: one of its machines is no longer as the merge left it, and **an undo never overwrites a later change.** The explanations name the machine and who changed it. Undo that version first, or make the edits in a draft.
- `unsafe_plan` or `conflict`, as for any merge. So reopen a host before you undo its drain.

### How much it can hold

The history has every edit that was ever merged, has no quota, and is kept in memory. That limits how long the service can run in a given amount:
- Each merged or undone edit takes about 170 to 320 bytes, depending on the length of its names. Once the data fills three quarters of the memory limit, everyone's writes get 507. With `STET_MEMORY=512MB`, that was after 1.2 million edits with the longest names, and 2.2 million with short ones. Nothing trims the history, so the cure is a higher `STET_MEMORY`.
- Each change to one of the largest rules, with 50 names of 63 characters, takes about 9 KB.
- A request on a draft reads the history since its snapshot, and gets 422 after 5 s. A refresh cures that. A refused merge, or the withdrawal of an edit, reads back to the version of each answer that it has to judge, so recheck those too. An undo reads back to its merge only if it's stale.

**A refusal or a withdrawal still works after a million changes to the largest rules,** or after 300,000 if it has to explain a `hosts_for` whose machine they name. These times were measured after each number of such changes, with the longest names and an otherwise small plan. A full plan and draft can add about a second.

| Request | 400,000 | 700,000 | 1,300,000 | 422, by extrapolation |
|-|-|-|-|-|
| A stale merge or undo | 1.7 s | 2.8 s | 3.9 s | 1.5 million |
| The same, if it explains that `hosts_for` | 4.2 s | 422 | 422 | 480,000 |
| The withdrawal of an edit, or a recheck | 1.4 s | 3.1 s | 3.4 s | 1.5 million |

Other changes cost much less to read: about 0.1 s for a million edits in large merges, which would reach the limit at some 50 million, and 0.4 s for a million versions of one change each.

Leave room for drafts as well. One operator's 400,000 names took 75 MB, at the longest. The reply to a write that has an `idempotency-key` is also kept in memory for a day, and no quota counts it.

### If every administrator's account is lost or stolen

1. Stop the server, and start it on the same `DATA` with an `ADMIN_NAME` that no member has, and a new `ADMIN_PASSWORD`. That adds an administrator. A name that's taken gets neither the role nor the password. If there's a thief, use a `HOST` or `PORT` that only you can reach, or they could demote the new account too.
2. Log in by that name, and read `GET /members`, which lists everyone who has access.
3. Set the role of each lost or stolen account to `newcomer`, and of anyone else whom you can't vouch for. A thief's name can look just like a colleague's, so copy each from the list, and percent-encode it in the path: `x@y.com` is `PUT /members/x%40y.com/role`. Then read the list again.
4. Read `GET /history` for what they changed, and start the server as usual.

A member who still knows their password can shut a thief out by `POST /password`. One who doesn't has to join by a new name, and loses their drafts.

## Routes

| Who | Route | What it does |
|-|-|-|
| Anyone | `POST /join`, `POST /login` | Takes `name` and `password`, and returns a `token`, which `POST /logout` ends |
| Any member | `POST /password` | Takes `old_password` and `new_password`, ends all of their tokens, and returns a new `token` |
| Administrator | `GET /members` | Lists as `members` the `name` and `role` of every operator and administrator, in the order that they joined |
| | `PUT /members/:name/role` | Sets another member's `role` to `newcomer` (no access), `operator` or `administrator` |
| | `PUT`, `DELETE /hosts/:name` | Sets a host's `rack`, `memory_mb` and `cpus`, or removes it |
| | `PUT /hosts/:name/closed` | Sets `closed` to true or false. A new host is open, and setting its capacity doesn't change that |
| | `PUT`, `DELETE /rules/:name` | Sets the `machines` of which no two may share a host, or removes the rule |
| Operator or administrator | `GET /plan` | The merged plan, and its `version` |
| | `GET /history?after=0&limit=20` | Who made each version, and what it changed |
| | `POST /history/:version/undo` | Takes back that merge, and returns the new `version`, or refuses with 409 |
| | `POST /drafts`, `GET /drafts` | Opens a draft on a snapshot of the plan, or lists your own |
| The draft's operator | `GET`, `DELETE /drafts/:id` | Shows its questions and edits as numbered `steps`, or discards it |
| | `POST /drafts/:id/questions` | Answers from the snapshot and the draft's edits so far, and remembers the answer |
| | `POST /drafts/:id/edits` | Makes a list of `edits`, all or none |
| | `POST /drafts/:id/drain` | Moves every machine off a `host`, into a `rack` if one is given, or refuses with 409 |
| | `POST /drafts/:id/merge` | Merges and removes the draft, or refuses with 409 |
| | `POST /drafts/:id/refresh` | Moves the snapshot to the latest version. The steps keep their answers |
| | `POST /drafts/:id/steps/:step/recheck` | Replaces the step's answer with the snapshot's, or refuses with 409 |
| | `DELETE /drafts/:id/steps/:step` | Withdraws a question or an edit, or refuses with 409 |

| `ask` | Fields | Answer |
|-|-|-|
| `hosts_with_room` | any of `rack`, `memory_mb` and `cpus` | `names` of the open hosts with that much to spare |
| `hosts_for` | `machine`, and optionally `rack` | `names` of the other open hosts that have room for it, and no machine that it's separated from. None if it doesn't exist |
| `host` | `host` | `host`, with its capacity and load, or null |
| `machines_on` | `host` | `names` of its machines |
| `machine` | `machine` | `machine`, with its host and size, or null |
| `separated_from` | `machine` | `names` of the machines that it may not share a host with |

An edit has a `machine`, and `do` is `add` (with `host`, `memory_mb` and `cpus`), `move` (`host`), `resize` (`memory_mb` and `cpus`) or `remove`. It relies on an answer too: what that machine was, or that there was none. A move sets only the host and a resize only the size, so a recheck keeps other people's changes to the rest, and does nothing if they removed the machine. The step shows the machine `before` and `after` it.

An add can't be rechecked if the snapshot has a machine of that name, once the draft's earlier edits are made. The `error` is `machine_exists`, and nothing changes, so withdraw the step.

An edit can't be withdrawn if a later step relied on it: an edit of the same machine, or a question whose answer would have been different without it. The `error` is then `relied_on`, and `steps` has their numbers. Withdraw those first, from the last.

A refused merge has one of three `error`s. `stale_answer` lists the `stale_steps`, with `explanations` for the first 20 (or fewer if it's far behind, as NOTES.md says, but always the first): the `question`, what its answer `was`, what it is `now`, and the `cause`. `unsafe_plan` has one `violation`, whose `kind` is `overfilled`, `together`, `missing_host` or `closed_host`. The last has a `machine` that would be on a closed `host`, which had none of that name. `conflict` means that the plan would be over its quota of machines. To retry a write safely, send an `idempotency-key` header.

## How it's checked

**Proved,** taking the store's tables and the library on trust. The gaps that these rules share are under "Where the proofs stop".

*Of every change that any route saves:*
- The stored plan is safe: no host is overfilled, no separated machines share a host, and every machine's host exists.
- No machine arrives on a closed host.
- Machines change only by an undo, or by the merge of one of the caller's drafts, when every answer stored in it still holds. The plan is then just what its edits make of it, in order.
- An undo changes machines only if each that the merge edited is still as the merge left it. It leaves each of those as it was just before that merge, and changes no other machine, and no host, rule or draft.
- Only an administrator changes a host or a rule, and only its operator changes a draft.
- What an edit does never changes. Until a draft is merged or discarded, it can only lose one edit at a time, with its other steps untouched.
- The history and each earlier version's snapshot stay as they were, and each version's changes say truly what they made of the plan.
- Each stored answer is the whole truth about the snapshot that gave it, with the draft's earlier edits made, even when it finds nothing. That's still so after a withdrawal.
- Only someone who's an administrator at that moment sets a role, and never their own. No route disables or removes a member. So an administrator is always left.

*Of the function behind each route:*
- A question or a list of edits that's accepted is added at the draft's end, as it was asked for. One that's refused changes nothing.
- An accepted drain adds a true `machines_on` answer to the draft, and then moves each of those machines to a host that `hosts_for` would give at that point. In the draft, each new host is open, isn't overfilled, and has nothing that the machine is separated from. No size and no other machine changes. A refused drain changes nothing.
- A drain that's given a rack adds a true answer about that rack too. In any plan where that answer holds, each of its moves is to a host in that rack.
- A recheck keeps the step's question or edit, and gives it the answer of the draft's snapshot. An add is rechecked only if that answer is that there's no such machine. A refused recheck changes nothing. A refresh moves only the snapshot.
- A step can be withdrawn unless it's an edit that later steps relied on, judging each question at the version that answered it. A refusal lists just those steps, in order, and changes nothing. Otherwise only that step is removed.
- A question, recheck or drain that adds names is accepted only if those and the names already in the operator's drafts come to at most 400,000. Each check on names refuses only what would break its quota.
- A merge is accepted exactly when every answer still holds, the result is safe and no machine arrives on a closed host, though a quota can then refuse to save it. A refused one changes nothing, and finds just the steps that are stale.
- When a draft merges, each machine that it edits is what its first edit of that machine expected. Whatever a machine has become, a move sets only its host, a resize sets only its size, and no edit but an add brings it into the plan.
- An undo is accepted exactly when the version to undo exists and changed no host or rule, each machine that it edited is still as it left it, the result is safe and no machine arrives on a closed host, again within the quotas. A refused one changes nothing.
- An administrator's change is accepted exactly when the result is safe, again within the quotas.
- Each stale step that's explained gets its true answer now, and always has a cause. That's a later version which made the answer wrong about some host or machine, and it's been wrong about that one ever since. The cause has that version's author, time and `undoes` from the history, and lists at least one change, all from that version.
- No reply or refusal about the plan, the history or a draft depends on another operator's drafts, and a draft's rows can only be read for their owner.

**Where the proofs stop:**
- **A machine is known only by its name, host and size.** So a draft may remove a machine from a closed host and add another of that name there. And if someone replaces a machine with one just like it, an undo or a merge takes it for the same one, and may move or remove it.
- **A merge checks only the answers that its draft stored.** A refused edit or drain stores none. A drain's moves can go to a host that has changed its rack if it was given no `rack`, if an earlier release saved it, or once its question about the rack is rechecked or withdrawn.
- **Nothing checks the data that an earlier release saved.** It's proved that a new store has a true history, true answers and steps in order, and that each change keeps it so. The rules on undos and causes depend on that. An earlier release's answers can be untrue (see NOTES.md), so finding their causes is only tested. If none were found, that merge would get a 500 and change nothing.
- **The privacy proof covers the functions in src/privacy.stet.** It trusts each handler to call one of them for the real caller, and says nothing of timing, panics, accounts, a draft's id, or what the library and the checks on a save reply. Tests run the whole server with and without a secret draft, and compare what others are sent.
- **Reading a request and writing its reply aren't proved,** nor is which function a route calls. So it's only tested that the history names the right author, that an administrator gets the change that they asked for, and that a draft loses a question or an edit, takes a new answer or is discarded just when its operator asks.
- **No proof limits a request's time or memory,** or covers one that's stopped. A write that's stopped for its time gets 422.

**Checked on every save, at run time:** the plan's quotas, that whoever sets a role is left an administrator, and that no add is saved as the replacement of a machine. So are these, though they're proved too: the plan is safe, no machine arrives on a closed host, the previous snapshot and the history don't change, an edit is never altered and is only removed singly or with its draft, only its operator changes it, and only administrators change hosts and rules.

**Only tested:**
- Access: that a newcomer can't read the plan or undo a merge. Also signing in, changing a password, listing members, getting back in, and when a new role takes effect.
- Drafts: that a valid question, edit, recheck, drain or new draft is accepted, and the reasons for refusing one.
- Drains: the order of the machines, which of their possible hosts is picked, and which machines `no_room` lists.
- Undos: that their `changes` are the merge's in reverse, which `error` a refused one gets, and which steps it lists as stale.
- Refusals: which violation is named, how many steps are explained, which host or machine a cause is about, and which of its version's changes it lists.
- That setting a capacity leaves a host open or closed.
- Reading an earlier release's hosts, drafts and history.

**The tests** compare random work on several drafts with a plain model, including all of each refusal, withdrawal, drain and undo. Simulations try racing merges, undos, demotions and changes of password, a withdrawal that races a question, a merge that races a host's closing, crashes and disk faults. Other tests limit the work of a withdrawal in a full draft, and of a refusal, for each kind of question at the quotas and for long histories. test/largest.stet and test/fullest_host.stet run the built server at the quotas in NOTES.md, and test/upgrade.sh runs it on earlier releases' data. One script takes minutes, so the gate leaves it out. After `stet build`, run it with:

    PROGRAM=$PWD/tmp/main DATA=$(mktemp -d) PORT=8099 URL=http://127.0.0.1:8099 stet run slow/many_rule_changes.stet
