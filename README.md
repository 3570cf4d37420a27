# Commands for Absent Devices

An HTTP service that holds commands for rarely connected devices. When a device checks in, the
service shortens its backlog by the administrators' rules, and hands over the next steps.

## Running it

    stet build
    ADMIN_TOKENS=root:choose-a-long-secret tmp/main

`ADMIN_TOKENS` is a list of `name:token` pairs, with commas between them. `HOST` and `PORT` default
to 127.0.0.1 and 8080, and `DATA`, the folder for its data, to `data`. Every command is kept for
good, in memory as well as on disk, and writes get 507 once either is full.

A tablet comes out of a drawer:

```sh
call() { curl -s -X "$2" "127.0.0.1:8080$3" -H "Authorization: Bearer $1" ${4:+--json "$4"}; echo; }
token() { sed 's/.*"token":"\([^"]*\)".*/\1/'; }
root=choose-a-long-secret

call $root PUT /command-types/install '{"needs_target": true}'
call $root PUT /command-types/remove '{"needs_target": true, "cancels": {"install": "same_target"}}'
call $root PUT /command-types/restart '{"replaces": {"restart": "any_target"}}'
ann=$(call $root POST /staff '{"name": "ann"}' | token)
tablet=$(call $root POST /devices '{"name": "tablet"}' | token)

call $ann POST /devices/tablet/commands '{"type": "install", "target": "maps"}'
call $ann POST /devices/tablet/commands '{"type": "remove", "target": "maps"}'
for _ in 1 2 3 4 5; do call $ann POST /devices/tablet/commands '{"type": "restart"}'; done

call $tablet POST /check-in '{}'            # one step: a restart
call $ann GET '/commands?status=absorbed'   # the other six, each with its absorbed_by
```

A phone is to be reset, but only if its backup ran:

```sh
id() { sed 's/.*"id":"\([^"]*\)".*/\1/'; }
call $root PUT /command-types/backup '{}'
call $root PUT /command-types/reset '{"barrier": true}'
phone=$(call $root POST /devices '{"name": "phone"}' | token)

backup=$(call $ann POST /devices/phone/commands '{"type": "backup"}' | id)
call $ann POST /devices/phone/commands '{"type": "reset", "needs": ["'$backup'"]}'

call $phone POST /check-in '{}'             # one step: the backup
call $phone POST /check-in '{"results": [{"id": "'$backup'", "outcome": "failed"}]}'   # no steps
call $ann GET '/commands?status=skipped'    # the reset, with the backup as its unmet_need
```

A reset is queued for the wrong device, and taken back:

```sh
reset=$(call $ann POST /devices/phone/commands '{"type": "reset"}' | id)
call $ann POST /commands/$reset/withdraw    # withdrawn, with ann as its withdrawn_by
call $phone POST /check-in '{}'             # no steps
```

## Routes

Callers send a bearer token. An administrator may do all that staff may. A list has `items`, oldest
or alphabetically first, and takes `limit` and, from the last page's `next`, `from`. A write that's
retried with the same `Idempotency-Key` header is done once.

| Route | Caller | What it does |
|-|-|-|
| `PUT /command-types/:name` | administrator | Defines or redefines a type |
| `POST /staff`, `POST /devices` | administrator | Takes a `name`, and returns its `token`, just this once |
| `GET /staff`, `DELETE /staff/:name` | administrator | Lists or removes staff |
| `POST /devices/:name/token` | administrator | Replaces a device's token |
| `GET /command-types`, `GET /command-types/:name`, `GET /devices` | staff | Shows them |
| `POST /devices/:name/commands` | staff | Queues a `type`, with an optional `target`, `payload` (any JSON), `expires_at` (RFC 3339) and `needs` |
| `GET /commands/:id` | staff | Shows a command and its status |
| `POST /commands/:id/withdraw` | its sender, or an administrator | Takes back a queued command, and returns it. It needs no body |
| `GET /commands`, `GET /devices/:name/commands` | staff | Lists your own commands, or a device's. `?status=` filters them |
| `POST /check-in` | device | Takes `results`, and returns `steps` |
| `GET /healthz` | anyone | Says that the server is up |

A device can have 1,000 commands queued. A payload can have 8,192 bytes and 32 levels, a target 255
bytes and a check-in 4 MiB, and each of a type's three rules can name 100 types.

There may be 250 types. Defining a new one beyond that gets 409 `too_many_types`, but any type can
be redefined. Data that was saved with more types keeps them all.

### Command types

Every field is optional. A rule maps the names of types to `same_target` or `any_target`.

| Field | Meaning |
|-|-|
| `replaces` | This command makes an earlier one of those pointless, and runs in its place |
| `cancels` | This command undoes all earlier ones of those. If that leaves it nothing to undo, it doesn't run either, unless the two types cancel each other |
| `follows` | This command runs after those that it's handed over with, even if it was queued first |
| `barrier` | Nothing is combined or reordered across this command, and it's handed over alone |
| `needs_target` | A command with no target is refused |

A step absorbs a command only if it expires no sooner than that command, and no expiry counts as the
latest. Otherwise both are handed over. But an undo that vanishes takes what it cancels with it,
whatever their expiries.

The rules have two limits that may surprise you:
- **A command that's held back can be passed by the undo of one that it follows** for `any_target`.
  Where `sync` follows `vpn_on` and `backup`, "vpn_on, sync, vpn_off, backup" runs the sync last,
  with the VPN off. To avoid that, say that `vpn_off` follows `sync`. The same goes for a sync that
  stays queued for the sake of a need, or of an absorber that's then withdrawn.
- **A type that cancels another can vanish although it has work of its own.** If `upgrade` cancels
  `download`, "download, upgrade" can vanish, and nothing is upgraded. So can the removal of an app
  that the device had before it was enrolled. To avoid that, say `replaces` and not `cancels`.

### Needs

`needs` has the ids of up to 10 earlier commands for the same device, from any sender and on either
side of a barrier. A repeated id counts once. More get 400 `too_many_needs`, one that's unknown or
another device's gets 422 `unknown_need`, and one that has failed, expired, or been skipped,
absorbed or withdrawn gets 409 `need_not_met`. Staff see `needs` on every command, and devices never
do.

- **Waiting.** A command stays `queued` until all that it needs have `ran`, and can expire or be
  absorbed meanwhile. It comes after them even where `follows` says otherwise. A handover ends
  before the first step with an unmet need.
- **Skipping.** When a command fails, expires, or is skipped or withdrawn, each queued one that
  needs it is `skipped` at once, or `expired` if its own time is up too. Other commands go on as
  usual.
- **Shortening.** A command with an unmet need absorbs nothing yet, and doesn't vanish. What it
  would absorb stays `queued`, unless a step relies on it or has to keep its order with it.

Needs have a limit too:
- **A command that a queued one needs is never absorbed, and never vanishes,** which can cost extra
  steps. If an upload needs the first of two backups, both run. So do an install that it needs and a
  later removal.

### Withdrawing

A command can be withdrawn while it's `queued` and its time isn't up. After that the answer is 409
`too_late`, **even for one that's `delivered` and not yet reported,** since the device may be
running it. Withdrawing it again gets 200 and changes nothing. Other staff and devices get 403,
whatever its status.

The rest of the backlog is shortened and ordered without it, and has room for another command. But a
withdrawn barrier still counts as a barrier.

### Checking in

A device sends `{"results": [{"id": "…", "outcome": "ran"}]}`, or `{}`. An outcome is `ran`,
`failed` or `expired`, and can have a `detail`, of which the first 500 bytes are kept. The reply has
the `steps` to run in order, whether `more` are queued behind them, and any results that were
`refused`, each with a `reason`.

A reply can be lost, so a step is sent again until it's reported, and no new ones are sent till
then. So a device should remember the ids that it has run, report `expired` for a step that's past
its `expires_at`, and report a step that wipes its memory before it starts it.

A check-in hands over the commands up to the next barrier. It stops sooner at a step with an unmet
need, or if `follows` would change the outcome, as by putting an old removal after a newer install
(see NOTES.md). A command that one beyond that point would absorb then stays `queued` until its
absorber's turn, unless a step relies on it or has to keep its order with it.

A command's `status` is `queued`, `delivered`, `ran`, `failed`, `expired`, `absorbed`, `skipped` or
`withdrawn`. An absorbed one has `absorbed_by`, and `absorbed_because`: `replaced`, `canceled` or
`nothing_left_to_undo`. A skipped one has `finished_at`, and `unmet_need`, the id of one of its own
needs that failed, expired, or was skipped or withdrawn. A withdrawn one has `finished_at`, and
`withdrawn_by`, which names the caller as `sender` would.

## What's proved, checked and tested

**Proved of every change to the stored data,** by any route or job, taking the store library on
trust:
- A command is never removed, and what was sent never changes. Its one status only moves forward.
  Once it's delivered, it can only gain a report, and a final status never changes.
- A command is absorbed only by one that was still queued for the same device, with the same count
  of barriers before it. A barrier neither absorbs nor is absorbed. Queuing one raises that count.
- A step isn't handed over while a command before an earlier barrier, or that barrier, is still
  queued, or while a step from an earlier handover is unreported. A barrier goes out alone, and only
  when nothing before it is queued.
- A command is replaced or canceled only by a later one whose stored definition says so, for that
  type and target, and the saved reason names the right rule. The absorber is delivered in the same
  change, or it's an undo that vanishes. An undo that vanishes names a command that it canceled.
- A step absorbs a command only if it expires no sooner, where no expiry counts as the latest.
- An undo doesn't vanish if a command that it cancels was delivered before, or is queued before it
  and delivered now.
- Of the steps that are handed over together, none comes before one that its stored definition says
  it follows. If one replaces or cancels another, the two keep the order that they were queued in.
- A command isn't first handed over once its time is up, and a queued one doesn't expire early.
- No change adds a type beyond the 250th.
- A command is handed over, or absorbs another, only once every command that it needs has run.
- A command is skipped only if the need that it names is its own, and failed, expired, or was
  skipped or withdrawn. No change that ends a command so, or absorbs it, leaves one queued that
  needs it.
- A new command needs only its own device's earlier ones, which have run or still may.
- A command is withdrawn only while it's queued and its time isn't up, by its sender or by a caller
  with an administrator's role, and it names that caller. It's then never handed over, and absorbs
  nothing.

**Proved of the function that withdraws:** such a caller is never refused in that time, and a repeat
changes nothing. No other command changes, except for queued ones that are skipped or expire. Which
callers have an administrator's role is only tested.

**Proved of the functions that a check-in calls,** up to the point where its reply is written:
- A device's steps are just its own unreported ones, in their saved order. If it gets none, it has
  none queued, whatever they need.
- A report on a delivered step is saved, whatever else the check-in reports, unless it says
  `expired` of one with no expiry. Another device's command gets the same refusal as one that
  doesn't exist.
- The commands up to the next barrier are planned together. The rules below are about those of them
  that come before the point where the check-in stops, as if the rest weren't queued. If an absorber
  isn't handed over yet, the commands that it would absorb stay queued with it.
- A command is absorbed by the nearest later one that overrides it, lasts as long and isn't replaced
  or canceled, or else by a nearer undo that vanishes. One exception is for a command that a queued
  one needs. The other is for one between the two that relies on the first and isn't replaced or
  canceled itself, if it needn't follow the second or comes before another that overrides the first.
  A command relies on at least the earlier ones that it must follow.
- Where no need is unmet and no absorber stays queued, an undo vanishes exactly when it canceled
  something and replaced nothing, no earlier command that it undoes will run, and it isn't needed or
  marked as having other work to do. So an install and its unmarked removal both vanish there,
  whatever their expiries, if nothing else in the backlog bears on them. Elsewhere no others vanish,
  and those may stay queued.
- Where no need is unmet, each remaining command that would also survive the whole batch is handed
  over, exactly once.
- One that wouldn't survive is handed over only if another step waits for it, or for an earlier
  command that it absorbs. The exception is for one sent ahead: it's older than every survivor,
  waits for no earlier command, and is waited for by the oldest survivor or by a command before
  that.
- No step passes an earlier command that it must follow or clashes with, and leaves it queued.
- A step is passed by a later one only while it waits for one that it must follow, or for an earlier
  one that it clashes with.
- If no command must follow a later one, the steps keep the order that they were queued in, and if
  no need is unmet either, all of the commands are settled. A set of steps is found to have no order
  only if some wait for each other.

**Checked on every change,** which is refused if it fails: only a command's own device takes it or
reports on it.

**Only tested:**
- That a shortened backlog leaves a device as the whole one would have. A model tablet has installs,
  configures, removals that may wipe settings, locks, a stand-in for each of those, chains of
  `follows`, needs, withdrawals, and steps that fail or expire. It lets a configure find an app that
  it would have missed, where the rules ask for that. The two limits under Command types are cases
  where they differ.
- That a check-in with needs always finds a step and returns, so that no device is stuck.
- That a handover ends just before the first step with an unmet need, that `follows` gives way just
  to needs, and which other undos stay queued in case a command is skipped or withdrawn.
- That an undo still vanishes with a command that outlasts it, where others bear on the two.
- What the definitions only imply: which types stand in for others or cancel each other, and so
  which commands are relied on, which undos are kept and which steps clash beyond those that a rule
  names.
- That an undo isn't marked as having other work when it has none.
- Where a check-in stops if its steps have no order, and when a command is sent ahead.
- That a check-in or a withdrawal fits its CPU time. test/largest.stet tries the costliest kinds
  that we know of.
- Refusing definitions that contradict each other, the limit of 10 needs, who may call each route,
  the JSON that's sent, and races and crashes. A device's replies are compared with and without
  another device's command.
