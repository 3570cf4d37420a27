# Commands for Absent Devices

An HTTP service that holds commands for rarely connected devices. When a device checks in, the
service shortens its backlog by the administrators' rules, and hands over the next steps.

## Running it

    stet build
    ADMIN_TOKENS=root:choose-a-long-secret tmp/main

`ADMIN_TOKENS` is a list of `name:token` pairs, with commas between them. `HOST` and `PORT` default
to 127.0.0.1 and 8080, and `DATA`, the folder for its data, to `data`.

A tablet comes out of a drawer:

```sh
call() { curl -s -X "$2" "127.0.0.1:8080$3" -H "Authorization: Bearer $1" ${4:+--json "$4"}; echo; }
token() { sed 's/.*"token":"\([^"]*\)".*/\1/'; }
root=choose-a-long-secret

call $root PUT /command-types/install '{"needs_target": true}'
call $root PUT /command-types/remove '{"needs_target": true, "cancels": {"install": "same_target"}}'
call $root PUT /command-types/restart '{"replaces": {"restart": "any_target"}}'
ann=$(call $root POST /staff '{"name": "ann"}' | token)
tablet=$(call $root POST /devices '{"name": "tablet"}' | token)

call $ann POST /devices/tablet/commands '{"type": "install", "target": "maps"}'
call $ann POST /devices/tablet/commands '{"type": "remove", "target": "maps"}'
for _ in 1 2 3 4 5; do call $ann POST /devices/tablet/commands '{"type": "restart"}'; done

call $tablet POST /check-in '{}'            # one step: a restart
call $ann GET '/commands?status=absorbed'   # the other six, each with its absorbed_by
```

A phone is to be reset, but only if its backup ran:

```sh
id() { sed 's/.*"id":"\([^"]*\)".*/\1/'; }
call $root PUT /command-types/backup '{}'
call $root PUT /command-types/reset '{"barrier": true}'
phone=$(call $root POST /devices '{"name": "phone"}' | token)

backup=$(call $ann POST /devices/phone/commands '{"type": "backup"}' | id)
call $ann POST /devices/phone/commands '{"type": "reset", "needs": ["'$backup'"]}'

call $phone POST /check-in '{}'             # one step: the backup
call $phone POST /check-in '{"results": [{"id": "'$backup'", "outcome": "failed"}]}'   # no steps
call $ann GET '/commands?status=skipped'    # the reset, with the backup as its unmet_need
```

A reset is queued for the wrong device, and taken back:

```sh
reset=$(call $ann POST /devices/phone/commands '{"type": "reset"}' | id)
call $ann POST /commands/$reset/withdraw    # withdrawn, with ann as its withdrawn_by
call $phone POST /check-in '{}'             # no steps
```

## Routes

Callers send a bearer token. An administrator may do all that staff may. A list has `items`, oldest
or alphabetically first, and takes `limit` and, from the last page's `next`, `from`. A write that's
retried with the same `Idempotency-Key` header is done once.

| Route | Caller | What it does |
|-|-|-|
| `PUT /command-types/:name` | administrator | Defines or redefines a type |
| `POST /staff`, `POST /devices` | administrator | Takes a `name`, and returns its `token`, just this once |
| `GET /staff`, `DELETE /staff/:name` | administrator | Lists or removes staff |
| `POST /devices/:name/token` | administrator | Replaces a device's token |
| `GET /command-types`, `GET /command-types/:name`, `GET /devices` | staff | Shows them |
| `POST /devices/:name/commands` | staff | Queues a `type`, with an optional `target`, `payload` (any JSON), `expires_at` (RFC 3339) and `needs` |
| `GET /commands/:id` | staff | Shows a command and its status |
| `POST /commands/:id/withdraw` | its sender, or an administrator | Takes back a queued command, and returns it. It needs no body |
| `GET /commands`, `GET /devices/:name/commands` | staff | Lists your own commands, or a device's. `?status=` filters them |
| `POST /check-in` | device | Takes `results`, and returns `steps` |
| `GET /healthz` | anyone | Says that the server is up |

### Command types

Every field is optional. A rule maps the names of types to `same_target` or `any_target`.

| Field | Meaning |
|-|-|
| `replaces` | This command makes an earlier one of those pointless, and runs in its place |
| `cancels` | This command undoes all earlier ones of those. If that leaves it nothing to undo, it doesn't run either, unless the two types cancel each other |
| `follows` | This command runs after any of those that are queued with no barrier in between, even if it was queued first |
| `barrier` | Nothing is combined or reordered across this command, and it's handed over alone |
| `needs_target` | A command with no target is refused |

A step absorbs a command only if it expires no sooner than that command, and no expiry counts as the
latest. Otherwise both are handed over. But an undo that vanishes takes what it cancels with it,
whatever their expiries.

### Following

`follows` holds across handovers. Where `wipe` follows `backup`, a wipe is never handed over ahead
of a queued backup with no barrier between them. It stays `queued` until the backup goes out, and
later commands may pass it. It still runs if the backup fails, expires, vanishes, or is skipped or
withdrawn. In these examples a bar separates handovers.

- **The one exception** is a backup that has itself to wait for the wipe, directly or by way of
  other queued commands, through needs, `follows` or an order that two commands must keep. So "wipe,
  upload (needs the wipe), backup (needs the upload)" gives "wipe | upload | backup".
- **A replacement takes the place in the order of the command that it replaces.** So "wipe, backup,
  full_backup" gives "full_backup, wipe", and "wipe, secure_wipe, backup" gives "backup,
  secure_wipe". If it can't, as when it has to wait for the follower, the replaced command runs
  after all. So "wipe, backup, full_backup (needs the wipe)" gives "backup, wipe | full_backup", and
  "configure, install, upgrade" gives "install, configure | upgrade".
- **If it isn't yet known whether a command will run, its follower waits to see.** So "configure,
  install, upload, remove (needs the upload)" starts with just the upload. If that fails, the
  install and the configure come next. The command goes out first only where waiting would get no
  further, as when the upload needs the configure. That gives "install | configure | upload".

### Needs

`needs` has the ids of up to 10 earlier commands for the same device, from any sender and on either
side of a barrier. A repeated id counts once. More get 400 `too_many_needs`, one that's unknown or
another device's gets 422 `unknown_need`, and one that has failed, expired, or been skipped,
absorbed or withdrawn gets 409 `need_not_met`. Staff see `needs` on every command, and devices never
do.

- **Waiting.** A command stays `queued` until all that it needs have `ran`, and can expire or be
  absorbed meanwhile. It comes after them even where `follows` says otherwise. A handover ends
  before the first step with an unmet need.
- **Skipping.** When a command fails, expires, or is skipped or withdrawn, each queued one that
  needs it is `skipped` at once, or `expired` if its own time is up too. Other commands go on as
  usual.
- **Shortening.** A command with an unmet need absorbs nothing yet, and doesn't vanish. What it
  would absorb stays `queued`, unless a step relies on it or has to keep its order with it.

### Withdrawing

A command can be withdrawn while it's `queued` and its time isn't up. After that the answer is 409
`too_late`, **even for one that's `delivered` and not yet reported,** since the device may be
running it. Withdrawing it again gets 200 and changes nothing. Other staff and devices get 403,
whatever its status.

The rest of the backlog is shortened and ordered without it, and has room for another command.

### Checking in

A device sends `{"results": [{"id": "…", "outcome": "ran"}]}`, or `{}`. An outcome is `ran`,
`failed` or `expired`, and can have a `detail`, of which the first 500 bytes are kept. The reply has
the `steps` to run in order, whether `more` are queued behind them, and any results that were
`refused`, each with a `reason`.

A reply can be lost, so a step is sent again until it's reported, and no new ones are sent till
then. So a device should remember the ids that it has run, report `expired` for a step that's past
its `expires_at`, and report a step that wipes its memory before it starts it.

A check-in hands over the commands up to the next barrier. It stops sooner at a step with an unmet
need, or if `follows` would change the outcome, as by putting an old removal after a newer install
(see NOTES.md). A command that one beyond that point would absorb then stays `queued` until its
absorber's turn, unless a step relies on it or has to keep its order with it. So does a command that
follows one beyond that point, as Following says.

A command's `status` is `queued`, `delivered`, `ran`, `failed`, `expired`, `absorbed`, `skipped` or
`withdrawn`. An absorbed one has `absorbed_by`, and `absorbed_because`: `replaced`, `canceled` or
`nothing_left_to_undo`. A skipped one has `finished_at`, and `unmet_need`, the id of one of its own
needs that failed, expired, or was skipped or withdrawn. A withdrawn one has `finished_at`, and
`withdrawn_by`, which names the caller as `sender` would.

## Limits

### Sizes

| What | Limit |
|-|-|
| A device's queued commands | 1,000. One more gets 409 `backlog_full`, even if it's a reset |
| A command's needs | 10 |
| A target | 255 bytes |
| A payload | 8,192 bytes and 32 levels |
| A check-in | 4 MiB |
| A check-in's or a withdrawal's CPU time | 5 seconds, during which other writers wait |
| A page of a list | 1 to 200 items, and 50 by default |
| The types that one rule names | 100 |
| Command types | 250. A new one beyond that gets 409 `too_many_types`, but any can be redefined, and data that was saved with more keeps them all |

### Running the service

- **Full memory can stop check-ins, and no route frees it.** Every command is kept for good, in
  memory as well as on disk, and writes get 507 once either is full. A check-in is a write, and a
  restart doesn't help. A sender has no quota, and about 20,000 commands of 8 KB fill 256 MiB.
- **All staff and administrators see every command,** with its payload.
- **A removed member's commands stay, and pass to whoever is given that name,** who counts as their
  sender and so may withdraw them.
- **A list whose `from` isn't one of its own `next` values starts again at its first page,** and
  gives no error.

### Steps that go wrong

- **A step that's never reported holds up all later ones,** even after its expiry.
- **If an absorber fails, or expires on the device, the commands that it absorbed stay absorbed,**
  and their work isn't done.
- **A barrier that fails, expires, or is skipped or withdrawn still counts as a barrier.** The
  commands behind it that don't need it are still delivered, even to a device that a reset failed to
  wipe.
- **A need on a reset is met before the reset starts.** A device reports a step that wipes its
  memory before it starts it, and the reply to that report already has the commands that need it. If
  the reset then fails, saying so is refused as `already_reported`, and it stays `ran`.

### Rules and needs

- **A command that's held back can be passed by the undo of one that it follows** for `any_target`.
  Where `sync` follows `vpn_on` and `backup`, "vpn_on, sync, vpn_off, backup" runs the sync last,
  with the VPN off. To avoid that, say that `vpn_off` follows `sync`. The same goes for a sync that
  stays queued for the sake of its backup or a need, or of an absorber that's then withdrawn.
- **A type that cancels another can vanish although it has work of its own.** If `upgrade` cancels
  `download`, "download, upgrade" can vanish, and nothing is upgraded. So can the removal of an app
  that the device had before it was enrolled. To avoid that, say `replaces` and not `cancels`.
- **`follows` doesn't extend to a type that could replace the one that it names.** Where `wipe`
  follows `backup` and `full_backup` replaces `backup`, "wipe, full_backup" runs the wipe first,
  since nothing is replaced and no rule names the two. To avoid that, name both kinds of backup.
- **Two commands of one type and target keep their order, even at the cost of `follows`.** In "wipe,
  backup, backup", where the first backup needs the wipe, both backups run after the wipe.
- **A command that a queued one needs is never absorbed, and never vanishes,** which can cost extra
  steps. If an upload needs the first of two backups, both run. So do an install that it needs and a
  later removal.

## What's proved, checked and tested

A *handover* is the new steps of one check-in, and an *undo* is a command that cancels another. It
*vanishes* if it's absorbed along with what it cancels, so that neither runs.

The proofs are about commands as they're stored. **That a command is stored with the type, target,
payload, expiry and needs that were sent, and with its caller as the sender, is only tested.**

**Proved of every change to the stored data,** by any route or job, taking the store library on
trust:
- A command is never removed or rewritten. Its one status only moves forward. Once it's delivered,
  it can only gain a report, and a final status never changes.
- A command is absorbed only by one that was still queued for the same device, with no barrier
  between the two. A barrier neither absorbs nor is absorbed.
- No step passes a barrier, and a barrier passes no command. A barrier is handed over alone.
- Nothing new is handed to a device until it has reported on all of its last steps.
- A command is replaced or canceled only by a later one whose stored definition says so, for that
  type and target, and the saved reason names the right rule. The absorber is delivered in the same
  change, or it's an undo that vanishes. An undo that vanishes names a command that it canceled.
- A step absorbs a command only if it expires no sooner, where no expiry counts as the latest.
- An undo doesn't vanish if a command that it cancels was delivered before, or is queued before it
  and delivered now.
- Within one handover, no step comes before one that its stored definition says it follows. If one
  replaces or cancels another, the two keep the order that they were queued in.
- A command isn't first handed over once its time is up, and a queued one doesn't expire early.
- No change adds a type beyond the 250th.
- A command is handed over, or absorbs another, only once every command that it needs has run.
- A command is skipped only if the need that it names is its own, and failed, expired, or was
  skipped or withdrawn. No command stays queued once one that it needs has ended in any of those
  ways, or has been absorbed.
- A new command needs only its own device's earlier ones, which have run or still may.
- A command is withdrawn only while it's queued and its time isn't up, by its sender or by a caller
  with an administrator's role, and it names that caller. It's then never handed over, and absorbs
  nothing.

**Proved of the function that withdraws:** it never refuses the sender or an administrator while the
command is queued and its time isn't up, and a repeat changes nothing. No other command changes,
except for queued ones that are skipped or expire.

**Proved of the functions that a check-in calls,** up to the point where its reply is written:
- A device's steps are just its own unreported ones, in their saved order. If it gets none, it has
  none queued, whatever they need.
- The outcome that a device reports for a delivered step is saved, even if its other results are
  refused. The exception is `expired` for a step with no expiry. If a check-in has two outcomes for
  one step, one of them is saved.
- A report on another device's command gets the same refusal as one on a command that doesn't exist.

**Proved of the functions that shorten and order a backlog.** They take the commands up to the next
barrier. Here a command *overrides* one that it replaces or cancels, and *survives* if it isn't
absorbed. It *relies on* the earlier ones that it must follow. Two commands *clash* if one overrides
the other. The definitions can imply that others rely on or clash with each other too (see
NOTES.md). A command *waits for* those that it must follow, and for earlier ones that it needs or
clashes with.
- No command is handed over, or replaced by a step, while one that it must follow stays queued,
  unless that one waits for it, directly or by way of others.
- With the same exception, if either of the two is replaced in a handover, what runs in their places
  keeps their order.

The functions may stop short of the barrier. They're proved not to if no need is unmet and no
command must follow a later one, even by taking a replaced one's place. Otherwise, **where they stop
is only tested,** and these rules cover just the commands before that point, as if the rest weren't
queued.
- A command is absorbed by the nearest later one that overrides it, expires no sooner and isn't
  replaced or canceled itself, or else by a nearer undo that vanishes. If its absorber stays queued,
  so does it.
- But a command isn't absorbed if a queued one needs it. Nor is it if one that's between it and its
  absorber relies on it, as in "install, configure, remove". That doesn't apply if the one between
  is replaced or canceled itself, or if it must follow the absorber too and nothing else that's left
  between those two overrides the first.
- An undo vanishes only if it canceled something and replaced nothing, no earlier command that it
  undoes will run, nothing needs it, and the check-in found no other work for it, such as an install
  that was delivered before.
- Such an undo does vanish, if no need is unmet and no absorber stays queued. So an install and its
  removal then both vanish, whatever their expiries, if nothing else bears on them.
- No step leaves an earlier command queued that it must follow or clashes with.
- Within one handover, a step is passed by a later one only while it waits for another, or has to go
  after one on account of a replacement. So if no command must follow a later one, in either way,
  the steps keep the order that they were queued in.
- Steps are found to have no order only if some have to go after each other.

These two are proved only where the first steps that are found leave no command queued that one of
them, or a command that it replaces, must follow. Otherwise **which steps go is only tested.**
- If no need is unmet, each survivor is handed over exactly once, unless a command beyond the stop
  would absorb it.
- A command that one beyond the stop would absorb is handed over only if another step has to go
  after it, or after an earlier command that it absorbs. The exception is one that's sent ahead to
  get the backlog moving: it's older than every survivor and waits for no earlier command, and the
  oldest survivor or a command before that waits for it.

**Checked on every change,** which is refused if it fails: only a command's own device takes it or
reports on it.

**Only tested:**
- That a shortened backlog leaves a device as the whole one would have. A model tablet has installs,
  configures, removals that may wipe settings, locks, a stand-in for each of those, chains of
  `follows`, needs, withdrawals, and steps that fail or expire. It lets a configure find an app that
  it would have missed, where the rules ask for that. The first two limits under Rules and needs are
  cases where they differ.
- That a command runs after one that it follows from the first check-in to the last, as the stored
  commands show it. A model tries that with replacements, conflicts, needs, failures and
  withdrawals.
- That a check-in always finds a step and returns, where commands have needs or wait for those that
  they follow, so that no device is stuck.
- That a handover ends just before the first step with an unmet need, that `follows` gives way just
  to needs, and which other undos stay queued in case a command is skipped or withdrawn.
- That an undo still vanishes with a command that outlasts it, where others bear on the two.
- What the definitions only imply: which types stand in for others or cancel each other, and so
  which commands are relied on, which undos are kept and which steps clash beyond those that a rule
  names.
- That a check-in doesn't find other work for an undo that has none.
- When a command is sent ahead, when a replaced one runs after all, and when a follower waits to
  see.
- That a command expires on time while its device is away, so that those that need it are skipped.
- That a check-in or a withdrawal fits its CPU time. test/largest.stet tries the costliest kinds
  that we know of.
- Refusing definitions that contradict each other, the limit of 10 needs, who has an administrator's
  role, who may call each route, the JSON that's sent, and races and crashes. A device's replies are
  compared with and without another device's command.
