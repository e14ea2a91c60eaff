# Host Placement Draft Merger

This is an HTTP service for a team that plans which virtual machines sit on which physical hosts. Each operator works in a private draft, where they ask questions, such as which hosts have spare memory, and move machines to suit the answers. When they merge the draft, the service asks every question again. It merges the draft if the answers still hold and the result is safe, and otherwise it says what's wrong.

## How it works

- The **plan** has the hosts, the machines on them, and rules about which machines may not share a host. Administrators set the hosts and rules, and operators place the machines.
- Every merge, undo and change by an administrator makes a new **version** of the plan. The **history** lists them all.
- A draft begins with a **snapshot**, which is the plan at the version when it was opened. Other people's merges don't change it.
- A **step** is one question or edit in a draft. A question is answered from the snapshot, with the draft's earlier edits made. An edit relies on an answer too: what its machine was, or that there was none. Reading the plan or the history isn't a step, and nor is a request that's refused.
- An answer is **stale** if the latest plan would give another. A draft with a stale answer can't merge, and it keeps all of its steps.
- A plan is **safe** if no host is overfilled, no separated machines share a host, and every machine's host exists. A merge or an administrator's change that would make it unsafe is refused.

## Run it

    stet build
    ADMIN_NAME=root ADMIN_PASSWORD='a long password' tmp/main

It listens on `HOST` and `PORT` (127.0.0.1:8080), and keeps its data in the folder `DATA` (data/). The two `ADMIN_` settings add the first administrator. Run this in another bash shell:

```sh
api() { curl -s -X "$2" "127.0.0.1:8080$3" -H "Authorization: Bearer $1" ${4:+--json "$4"}; echo; }
field() { sed "s/.*\"$1\":\"\([^\"]*\)\".*/\1/"; }

root=$(curl -s 127.0.0.1:8080/login --json '{"name":"root","password":"a long password"}' | field token)
ann=$(curl -s 127.0.0.1:8080/join --json '{"name":"ann","password":"another password"}' | field token)
api $root PUT /members/ann/role '{"role":"operator"}'
api $root PUT /hosts/h1 '{"rack":"b","memory_mb":8192,"cpus":8}'

# Ann finds no room in rack a, so she puts her machine in rack b.
draft=/drafts/$(api $ann POST /drafts | field id)
api $ann POST $draft/questions '{"ask":"hosts_with_room","rack":"a","memory_mb":4096}'
api $ann POST $draft/edits '{"edits":[{"do":"add","machine":"web","host":"h1","memory_mb":4096,"cpus":2}]}'

# Rack a gets a host, so her merge is refused: "The answer at step 1 was changed by root, in version 2."
api $root PUT /hosts/h2 '{"rack":"a","memory_mb":8192,"cpus":8}'
api $ann POST $draft/merge

# She takes the new answer, changes her mind, and merges as version 3.
api $ann POST $draft/refresh
api $ann POST $draft/steps/1/recheck
api $ann POST $draft/edits '{"edits":[{"do":"move","machine":"web","host":"h2"}]}'
api $ann POST $draft/merge
```

To take a host out for maintenance, go on with this:

```sh
# From now on, no merge can bring a machine onto h2. Those that it has may stay, be resized or leave.
api $root PUT /hosts/h2/closed '{"closed":true}'

# The drain asks which machines h2 has, and moves web to h1.
draft=/drafts/$(api $ann POST /drafts | field id)
api $ann POST $draft/drain '{"host":"h2"}'
drain=$(api $ann POST $draft/merge | tr -dc 0-9)  # the version that it made

# When the work is done, root reopens it, and Ann undoes the drain, which puts web back on h2.
api $root PUT /hosts/h2/closed '{"closed":false}'
api $ann POST /history/$drain/undo
```

## Routes

| Who | Route | What it does |
|-|-|-|
| Anyone | `GET /healthz` | Replies 200 if the server is up |
| | `POST /join`, `POST /login` | Takes `name` and `password`, and returns a `token`, which `POST /logout` ends. Whoever joins is a `newcomer`, who has no access |
| Any member | `POST /password` | Takes `old_password` and `new_password`, ends all of their tokens, and returns a new `token` |
| Administrator | `GET /members` | Lists as `members` the `name` and `role` of every operator and administrator, in the order that they joined |
| | `PUT /members/:name/role` | Sets another member's `role` to `newcomer`, `operator` or `administrator` |
| | `PUT`, `DELETE /hosts/:name` | Sets a host's `rack`, `memory_mb` and `cpus`, or removes it |
| | `PUT /hosts/:name/closed` | Sets `closed` to true or false. A new host is open, and setting its capacity neither opens nor closes it |
| | `PUT`, `DELETE /rules/:name` | Sets the `machines` of which no two may share a host, or removes the rule |
| Operator or administrator | `GET /plan` | Shows the merged plan, and its `version` |
| | `GET /history?after=0&limit=20` | Lists who made each later version, and what it changed. The `limit` on a page is from 1 to 100 versions |
| | `POST /history/:version/undo` | Takes back that merge, and returns the new `version` |
| | `POST /drafts`, `GET /drafts` | Opens a draft, or lists your own |
| The draft's operator | `GET`, `DELETE /drafts/:id` | Shows its numbered `steps`, or discards it |
| | `POST /drafts/:id/questions` | Answers a question, and remembers the answer |
| | `POST /drafts/:id/edits` | Makes a list of `edits`, all or none |
| | `POST /drafts/:id/drain` | Moves every machine off a `host`, into a `rack` if one is given |
| | `POST /drafts/:id/merge` | Merges the draft and removes it |
| | `POST /drafts/:id/refresh` | Moves the snapshot to the latest version. The steps keep their answers |
| | `POST /drafts/:id/steps/:step/recheck` | Replaces the step's answer with the snapshot's |
| | `DELETE /drafts/:id/steps/:step` | Withdraws a question or an edit |

### Questions and edits

| `ask` | Fields | Answer |
|-|-|-|
| `hosts_with_room` | any of `rack`, `memory_mb` and `cpus` | `names` of the open hosts with that much to spare |
| `hosts_for` | `machine`, and optionally `rack` | `names` of the other open hosts that have room for it, and no machine that it's separated from. None if it doesn't exist |
| `host` | `host` | `host`, with its capacity and load, or null |
| `machines_on` | `host` | `names` of its machines |
| `machine` | `machine` | `machine`, with its host and size, or null |
| `separated_from` | `machine` | `names` of the machines that it may not share a host with |

An edit has a `machine`, and its `do` is `add` (with `host`, `memory_mb` and `cpus`), `move` (with `host`), `resize` (with `memory_mb` and `cpus`) or `remove`. Its step shows the machine `before` and `after` it.

### When a merge is refused

It gets 409, with one of three `error`s:
- `stale_answer` lists the `stale_steps`. It has `explanations` for the first 20, or for fewer if the draft is far behind. Each gives the `question`, what its answer `was`, what it is `now`, and the `cause`.
- `unsafe_plan` has one `violation`, whose `kind` is `overfilled`, `together`, `missing_host` or `closed_host`. The last names a `machine` that would arrive on a closed `host`.
- `conflict` means that the plan would be over its quota of machines. NOTES.md lists the quotas.

To mend a stale draft, refresh it, and then recheck or withdraw each stale step. Nothing accepts a changed answer for you. A rechecked move or resize keeps other people's changes to the rest of the machine, and does nothing if they removed it. An add can't be rechecked over a machine of that name, and gets 409 `machine_exists`, so withdraw it.

An edit can't be withdrawn if a later step relied on it, which is an edit of the same machine, or a question whose answer would have been different without it. That gets 409 `relied_on`, with the numbers of those `steps`. Withdraw them first, from the last.

### Drains

A drain adds ordinary `steps` to the draft: a `machines_on` question, and then a move for each machine. If it's given a `rack`, it also asks `hosts_with_room` for that rack before the moves, with 0 MB and 0 CPUs, so the merge is refused if one of those hosts has left the rack. The drained host may be open or closed.

It takes the machines by most memory, then most CPUs, then name. Each goes to a host that `hosts_for` would give at that point, preferring the drained host's rack, then the most spare memory, then the first name. **It tries no other order, and moves nothing else to make room.** If it's refused though the machines could fit, move some by hand and drain again.

A refused drain gets 409 with the first `error` that applies: `unknown_host`, that of a quota, or `no_room`, with all the `machines` that found no host.

### Undos

An undo puts each machine that a merge edited back as it was just before that version. It can take back anyone's merge, of any age, or another undo. It's at once a new version by the caller, whose `draft` is null, and whose `changes` are the merge's, last first, with `before` and `after` swapped. Its `undoes` is the version that it undid, and every other version's is null.

A version that doesn't exist gets 404. A refused undo gets 409 with the first `error` that applies:
- `not_a_merge` means that the version is an administrator's change.
- `stale_answer` means that one of its machines has changed since, and says who changed it. Undo that version first, or make the edits in a draft.
- `unsafe_plan` and `conflict` are as for a merge. So reopen a host before you undo its drain.

### Retries

Send an `idempotency-key` header with a write, and a retry within a day isn't made twice. It usually gets the first reply, but not always. A repeated `POST /join` gets 409 `taken`, and a repeated `POST /password` gets 401. A write whose reply was over 1 MiB gets 409 `already_done`, and was made just once. A different request with the same key gets 409 `key_reused`.

## Looking after it

**Backups.** Back up the `DATA` folder before an upgrade, since an earlier release may refuse what this one saves. **Stop the server before you restore a backup.** Otherwise writes can get 200 and be lost.

**Memory.** Everything is kept in memory, and nothing trims the history. Each merged or undone edit takes 170 to 320 bytes, and a change to one of the largest rules about 9 KB. One operator's drafts can take 75 MB, and no quota counts the replies that are kept for retries. Once the data fills three quarters of the memory limit, writes get 507, and the cure is a higher `STET_MEMORY`. With `STET_MEMORY=512MB`, that took 1.2 to 2.2 million edits.

**Old drafts.** A request on a draft reads the history since its snapshot, and gets 422 after 5 s. A refresh cures that. A refused merge or a withdrawal also reads back to the answers that it has to judge, so recheck those too. A stale undo reads back to its merge. These requests still work after a million changes to the largest rules, or after 300,000 if they have to explain a `hosts_for` whose machine those rules name. Other changes cost much less.

**If every administrator's account is lost or stolen:**
1. Stop the server, and start it on the same `DATA` with a new `ADMIN_PASSWORD`, and an `ADMIN_NAME` that no member has, since a name that's taken gets neither the role nor the password. If there's a thief, use a `HOST` or `PORT` that only you can reach.
2. Log in by that name, and read `GET /members`.
3. Make a `newcomer` of each lost or stolen account, and of anyone whom you can't vouch for. A thief's name can look just like a colleague's, so copy each from the list, and percent-encode it, as in `PUT /members/x%40y.com/role`. Then read the list again.
4. Read `GET /history` for what they changed, and start the server as usual.

A member who still knows their password can shut a thief out by `POST /password`. One who doesn't has to join by a new name, and loses their drafts.

## How it's checked

### What is proved

The proofs take the store's tables and the library on trust. These hold of every change that any route saves:
- The plan is safe, and no machine arrives on a closed host.
- Machines change only by an undo, or by the merge of one of the caller's drafts, when every answer stored in it still holds. The plan is then just what its edits make of it.
- An undo happens only if the merge's machines are still as it left them. It leaves them as they were just before that merge, and changes nothing else in the plan or the drafts.
- Only an administrator changes a host or a rule, and only its operator changes a draft. What an edit does never changes, and an open draft can only lose one edit at a time.
- The history and the earlier snapshots never change, and the history says truly what each version did.
- Each stored answer is the whole truth about the snapshot that gave it, with the draft's earlier edits made, even after a withdrawal.
- Only an administrator sets a role, and never their own, and no member is removed. So an administrator is always left.

These hold of the function behind each route:
- A merge is accepted exactly when every answer holds, the result is safe and no machine arrives on a closed host. The same goes for the undo of a merge, whose answers are its machines as that merge left them. An administrator's change is accepted exactly when the result is safe. A quota can still refuse to save any of these.
- A refused merge finds just the steps that are stale. Each that's explained gets its true answer now, and a cause from the history, which is a later version since which the answer has been wrong about some host or machine.
- An accepted question or edit is added at the draft's end, as it was asked for. A move sets only the host, a resize sets only the size, and no edit but an add brings in a machine.
- An accepted drain leaves its host empty in the draft, and changes no size and no other machine. Each new host there is open, isn't overfilled, and has nothing that the machine is separated from. If it was given a rack, its moves are into that rack in any plan where its answer about the rack holds.
- A recheck keeps the step's question or edit, and gives it the snapshot's answer. An add is rechecked only if there's no such machine. A refresh moves only the snapshot.
- A step can be withdrawn unless later steps relied on it, and a refusal lists just those.
- A refused question, edit, drain, recheck, withdrawal, merge or undo changes nothing.
- A question, recheck or drain adds names only if the operator's drafts then list at most 400,000. The checks on names refuse only what would break their quotas.
- No reply about the plan, the history or a draft depends on another operator's drafts.

### Where the proofs stop

- **A machine is known only by its name, host and size.** So a draft may remove a machine from a closed host and add another of that name there. And if someone replaces a machine with one just like it, an undo or a merge takes it for the same one.
- **A merge checks only the answers that its draft stored.** So a drain's moves can go to a host that has changed its rack, if it was given no `rack`, an earlier release saved it, or its question about the rack was rechecked or withdrawn.
- **Nothing checks what an earlier release saved.** The proofs about answers, causes and undos are for a store that this release began. Finding the cause of an answer that the first release got wrong is only tested, and if none were found, that merge would get 500.
- **The privacy proof covers the functions in src/privacy.stet,** and trusts each handler to call one for the real caller. It says nothing of timing, panics, accounts, a draft's id, or what the library and the checks on a save reply.
- **Reading a request, choosing the function to call and writing the reply aren't proved.** Nor is any limit on a request's time or memory.

Three more rules are checked at run time, on every save: the plan's quotas, that whoever sets a role is left an administrator, and that no add is saved as the replacement of a machine.

### What is only tested

- Signing in, passwords, retries, listing members, getting back in, when a new role takes effect, and that a newcomer has no access.
- That a valid question, edit, recheck, drain or new draft is accepted, the reasons for refusing one, and the quotas on drafts, questions and edits.
- That the history names the right author, that an administrator gets the change that they asked for, and that a draft changes just when its operator asks.
- The order of a drain's machines, which of their possible hosts it picks, and which machines `no_room` lists.
- That an undo's `changes` are the merge's in reverse, which `error` a refused one gets, and which steps it lists as stale.
- Which violation a refusal names, how many steps it explains, which host or machine a cause is about, and which changes it lists.
- Reading an earlier release's data.

The tests compare random work on several drafts with a plain model, and run the whole server with races, crashes and disk faults, and with and without a secret draft. The scripts in test/ run the built server at its quotas and on earlier releases' data. To run the proofs and the tests:

    stet prove --thorough
    stet test --thorough --scripts

That leaves out one script, which takes minutes. After `stet build`, run it with:

    PROGRAM=$PWD/tmp/main DATA=$(mktemp -d) PORT=8099 URL=http://127.0.0.1:8099 stet run slow/many_rule_changes.stet
