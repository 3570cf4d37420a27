# Commands for Absent Devices

A tablet that spent a month in a drawer shouldn't install an app, remove it and restart five times.
This HTTP service holds commands for devices that are rarely connected, and shortens each backlog
when its device comes back.

Administrators define the types of command, and say which replace, cancel or must follow others.
Support staff queue commands for devices, and can see what became of each one. When a device checks
in, the service hands it the commands that still make sense, in order.

These pages use a few words in their own way. A *step* is a command that's handed to a device, and a
*handover* is the new steps of one check-in. A command is *absorbed* if it doesn't run because
another makes it pointless. An *undo* is a command that cancels another, and the two *vanish* if
neither has to run. Examples list a backlog in the order that it was queued, with a bar between
handovers.

## Running it

Build the service, and start it with a token for one administrator:

    stet build
    ADMIN_TOKENS=root:choose-a-long-secret tmp/main

`ADMIN_TOKENS` is a list of `name:token` pairs, with commas between them. `HOST` and `PORT` default
to 127.0.0.1 and 8080, and `DATA`, the folder for its data, to `data`.

In another shell, queue seven commands for a tablet, and have it check in:

```sh
call() { curl -s -X "$2" "127.0.0.1:8080$3" -H "Authorization: Bearer $1" ${4:+--json "$4"}; echo; }
token() { sed 's/.*"token":"\([^"]*\)".*/\1/'; }
root=choose-a-long-secret

call $root PUT /command-types/install '{"needs_target": true}'
call $root PUT /command-types/remove '{"needs_target": true, "cancels": {"install": "same_target"}}'
call $root PUT /command-types/restart '{"replaces": {"restart": "any_target"}}'
ann=$(call $root POST /staff '{"name": "ann"}' | token)
tablet=$(call $root POST /devices '{"name": "tablet"}' | token)

call $ann POST /devices/tablet/commands '{"type": "install", "target": "maps"}'
call $ann POST /devices/tablet/commands '{"type": "remove", "target": "maps"}'
for _ in 1 2 3 4 5; do call $ann POST /devices/tablet/commands '{"type": "restart"}'; done

call $tablet POST /check-in '{}'            # one step: a restart
call $ann GET '/commands?status=absorbed'   # the other six, each with its absorbed_by
```

A phone is to be reset, but only if its backup ran:

```sh
id() { sed 's/.*"id":"\([^"]*\)".*/\1/'; }
call $root PUT /command-types/backup '{}'
call $root PUT /command-types/reset '{"barrier": true}'
phone=$(call $root POST /devices '{"name": "phone"}' | token)

backup=$(call $ann POST /devices/phone/commands '{"type": "backup"}' | id)
call $ann POST /devices/phone/commands '{"type": "reset", "needs": ["'$backup'"]}'

call $phone POST /check-in '{}'             # one step: the backup
call $phone POST /check-in '{"results": [{"id": "'$backup'", "outcome": "failed"}]}'   # no steps
call $ann GET '/commands?status=skipped'    # the reset, with the backup as its unmet_need
```

A reset is queued for the wrong device, and taken back:

```sh
reset=$(call $ann POST /devices/phone/commands '{"type": "reset"}' | id)
call $ann POST /commands/$reset/withdraw    # withdrawn, with ann as its withdrawn_by
call $phone POST /check-in '{}'             # no steps
```

## Routes

Callers send a bearer token, and an administrator may do all that staff may. A list comes a page at
a time, with its `items` oldest or alphabetically first. Pass `limit` to set a page's size, and pass
a page's `next` as `from` to get the one after it. A write that's retried with the same
`Idempotency-Key` header is done once.

| Route | Caller | What it does |
|-|-|-|
| `PUT /command-types/:name` | administrator | Defines or redefines a type |
| `POST /staff`, `POST /devices` | administrator | Takes a `name`, and returns its `token`, just this once |
| `GET /staff`, `DELETE /staff/:name` | administrator | Lists or removes staff |
| `POST /devices/:name/token` | administrator | Replaces a device's token |
| `GET /command-types`, `GET /command-types/:name`, `GET /devices` | staff | Shows them |
| `POST /devices/:name/commands` | staff | Queues a `type`, with an optional `target`, `payload` (any JSON), `expires_at` (RFC 3339) and `needs` |
| `GET /commands/:id` | staff | Shows a command and its status |
| `POST /commands/:id/withdraw` | its sender, or an administrator | Takes back a queued command, and returns it. It needs no body |
| `GET /commands`, `GET /devices/:name/commands` | staff | Lists your own commands, or a device's. `?status=` filters them |
| `POST /check-in` | device | Takes `results`, and returns `steps` |
| `GET /healthz` | anyone | Says that the server is up |

### Command types

Every field is optional. A rule maps the names of types to `same_target` or `any_target`.

| Field | Meaning |
|-|-|
| `replaces` | This command makes an earlier one of those pointless, and runs in its place |
| `cancels` | This command undoes all earlier ones of those. If that leaves it nothing to undo, it doesn't run either, unless the two types cancel each other |
| `follows` | This command runs after any of those that are queued with no barrier in between, even if it was queued first |
| `barrier` | Nothing is combined or reordered across this command, and it's handed over alone |
| `needs_target` | A command with no target is refused |

A step absorbs a command only if it expires no sooner than that command, and no expiry counts as the
latest. Otherwise both are handed over. But an undo that vanishes takes what it cancels with it,
whatever their expiries.

### Following

`follows` holds across handovers. Where `wipe` follows `backup`, a wipe is never handed over ahead
of a queued backup with no barrier between them. It stays `queued` until the backup goes out, and
later commands may pass it. It still runs if the backup fails, expires, vanishes, or is skipped or
withdrawn.

- **The one exception** is a backup that has itself to wait for the wipe, directly or by way of
  other queued commands, through needs, `follows` or an order that two commands must keep. So "wipe,
  upload (needs the wipe), backup (needs the upload)" gives "wipe | upload | backup".
- **A replacement takes the place in the order of the command that it replaces.** So "wipe, backup,
  full_backup" gives "full_backup, wipe", and "wipe, secure_wipe, backup" gives "backup,
  secure_wipe". If it can't, as when it has to wait for the follower, the replaced command runs
  after all. So "wipe, backup, full_backup (needs the wipe)" gives "backup, wipe | full_backup", and
  "configure, install, upgrade" gives "install, configure | upgrade".
- **If it isn't yet known whether a command will run, its follower waits to see.** So "configure,
  install, upload, remove (needs the upload)" starts with just the upload. If that fails, the
  install and the configure come next. The command goes out first only where waiting would get no
  further, as when the upload needs the configure. That gives "install | configure | upload".

### Needs

`needs` has the ids of up to 10 earlier commands for the same device, from any sender and on either
side of a barrier. A repeated id counts once. More get 400 `too_many_needs`, one that's unknown or
another device's gets 422 `unknown_need`, and one that has failed, expired, or been skipped,
absorbed or withdrawn gets 409 `need_not_met`. Staff see `needs` on every command, and devices never
do.

- **Waiting.** A command stays `queued` until all that it needs have `ran`, and can expire or be
  absorbed meanwhile. It comes after them even where `follows` says otherwise. A handover ends
  before the first step with an unmet need.
- **Skipping.** When a command fails, expires, or is skipped or withdrawn, each queued one that
  needs it is `skipped` at once, or `expired` if its own time is up too. Other commands go on as
  usual.
- **Shortening.** A command with an unmet need absorbs nothing yet, and doesn't vanish. What it
  would absorb stays `queued`, unless a step relies on it, as a configure does on its install, or
  has to keep its order with it.

### Withdrawing

A command can be withdrawn while it's `queued` and its time isn't up. After that the answer is 409
`too_late`, **even for one that's `delivered` and not yet reported,** since the device may be
running it. Withdrawing it again gets 200 and changes nothing. Other staff and devices get 403,
whatever its status.

The rest of the backlog is shortened and ordered without it, and has room for another command.

### Checking in

A device sends `{"results": [{"id": "…", "outcome": "ran"}]}`, or `{}`. An outcome is `ran`,
`failed` or `expired`, and can have a `detail`, of which the first 500 bytes are kept. The reply has
the `steps` to run in order, whether `more` are queued behind them, and any results that were
`refused`, each with a `reason`.

A reply can be lost, so a step is sent again until it's reported, and no new ones are sent till
then. So a device should remember the ids that it has run, report `expired` for a step that's past
its `expires_at`, and report a step that wipes its memory before it starts it.

A check-in hands over the commands up to the next barrier. It stops sooner at a step with an unmet
need, or where `follows` would change the outcome, as by putting an old removal after a newer
install. The rest stay `queued` for a later handover, and NOTES.md has the details.

### Statuses

A command's `status` is `queued`, `delivered`, `ran`, `failed`, `expired`, `absorbed`, `skipped` or
`withdrawn`. An absorbed one has `absorbed_by`, and `absorbed_because`: `replaced`, `canceled` or
`nothing_left_to_undo`. A skipped one has `finished_at`, and `unmet_need`, the id of one of its own
needs that failed, expired, or was skipped or withdrawn. A withdrawn one has `finished_at`, and
`withdrawn_by`, which names the caller as `sender` would.

## Limits

### Sizes

| What | Limit |
|-|-|
| A device's queued commands | 1,000. One more gets 409 `backlog_full`, even if it's a reset |
| A command's needs | 10 |
| A target | 255 bytes |
| A payload | 8,192 bytes and 32 levels |
| A check-in | 4 MiB |
| A check-in's or a withdrawal's CPU time | 5 seconds, during which other writers wait |
| A page of a list | 1 to 200 items, and 50 by default |
| The types that one rule names | 100 |
| Command types | 250. A new one beyond that gets 409 `too_many_types`, but any can be redefined, and data that was saved with more keeps them all |

### Running the service

- **Full memory can stop check-ins, and no route frees it.** Every command is kept for good, in
  memory as well as on disk, and writes get 507 once either is full. A check-in is a write, and a
  restart doesn't help. A sender has no quota, and about 20,000 commands of 8 KB fill 256 MiB.
- **All staff and administrators see every command,** with its payload.
- **A removed member's commands stay, and pass to whoever is given that name,** who counts as their
  sender and so may withdraw them.
- **A list whose `from` isn't one of its own `next` values starts again at its first page,** and
  gives no error.

### Steps that go wrong

- **A step that's never reported holds up all later ones,** even after its expiry.
- **If an absorber fails, or expires on the device, the commands that it absorbed stay absorbed,**
  and their work isn't done.
- **A barrier that fails, expires, or is skipped or withdrawn still counts as a barrier.** The
  commands behind it that don't need it are still delivered, even to a device that a reset failed to
  wipe.
- **A need on a reset is met before the reset starts.** A device reports a step that wipes its
  memory before it starts it, and the reply to that report already has the commands that need it. If
  the reset then fails, saying so is refused as `already_reported`, and it stays `ran`.

### Rules and needs

- **A command that's held back can be passed by the undo of one that it follows** for `any_target`.
  Where `sync` follows `vpn_on` and `backup`, "vpn_on, sync, vpn_off, backup" runs the sync last,
  with the VPN off. To avoid that, say that `vpn_off` follows `sync`. The same goes for a sync that
  stays queued for the sake of its backup or a need, or of an absorber that's then withdrawn.
- **A type that cancels another can vanish although it has work of its own.** If `upgrade` cancels
  `download`, "download, upgrade" can vanish, and nothing is upgraded. So can the removal of an app
  that the device had before it was enrolled. To avoid that, say `replaces` and not `cancels`.
- **`follows` doesn't extend to a type that could replace the one that it names.** Where `wipe`
  follows `backup` and `full_backup` replaces `backup`, "wipe, full_backup" runs the wipe first,
  since nothing is replaced and no rule names the two. To avoid that, name both kinds of backup.
- **Two commands of one type and target keep their order, even at the cost of `follows`.** In "wipe,
  backup, backup", where the first backup needs the wipe, both backups run after the wipe.
- **A command that a queued one needs is never absorbed, and never vanishes,** which can cost extra
  steps. If an upload needs the first of two backups, both run. So do an install that it needs and a
  later removal.

## What's proved and what's only tested

`stet prove` checks the proofs, and `stet test --scripts` runs the tests. The proofs take the store
library on trust, and `stet prove --list-claims` gives their exact conditions.

**These are proved of every change to the stored data,** whichever route or job makes it:
- A command is never removed or rewritten, and its one status only moves forward. Once it's
  delivered, it can only gain a report.
- Nothing is absorbed or handed over across a barrier, and a barrier is handed over alone.
- A device is handed nothing new until it has reported on all of its last steps.
- A command isn't first handed over once its time is up, and a queued one doesn't expire early.
- An absorbed command names its absorber, and a stored rule relates the two. A step never absorbs a
  command that would outlast it.
- An undo doesn't vanish if the device has been handed an earlier command that it cancels, even in
  the same check-in.
- Within a handover, a step comes after those that it follows. If one step replaces or cancels
  another, the two keep the order that they were queued in.
- A command is handed over, or absorbs another, only once all that it needs have run. It's skipped
  only if one of those failed, expired, or was skipped or withdrawn, and never stays queued after
  that. A command that a queued one needs is never absorbed.
- Only its sender or an administrator withdraws a command, and only while it's queued and its time
  isn't up. It's then never handed over, and absorbs nothing.
- No change adds a type beyond the 250th.

**These are proved of the functions that check in and withdraw,** whenever they return:
- A device gets just its own unreported steps, in their saved order. If it gets none, it has none
  queued.
- A step with a valid result gets its report, even if the device's other results are refused. A
  result for another device's command gets the same refusal as one for a command that doesn't exist.
- A withdrawal that's made in time by the sender or an administrator is never refused. It changes no
  other command, except for queued ones that are skipped or expire.

**These are proved of the planner,** which is given the commands up to the next barrier and picks a
handover from them:
- A command doesn't go out, itself or by its replacement, while one that it follows stays queued,
  unless that one has to wait for it. With the same exception, replacements keep that order within a
  handover.
- If no need is unmet, and no command or replacement has to follow a later one, none stays queued,
  and the steps keep the order that they were queued in. A command that a later step replaces or
  cancels is then absorbed, unless it would outlast that step, or another command needs it or relies
  on it. An install and its removal then vanish, if nothing else bears on them.

**One rule is checked on every change,** which is refused if it fails: only a command's own device
takes it or reports on it.

**The rest is only tested,** including these:
- A shortened backlog leaves a device as the whole one would have. The tests compare the two on a
  model tablet, with needs, withdrawals, failures and expiries. The first two limits under "Rules
  and needs" are cases where they differ.
- A command runs after one that it follows over a whole run of check-ins.
- A check-in always returns, within its CPU time, so that no device is stuck. test/largest.stet
  tries the costliest backlogs that we know of.
- Where a need or a conflict of order cuts a handover short, it ends where these pages say, and has
  the steps that they say.
- The planner is told rightly which commands rely on or have to wait for others, and which undos
  have other work to do, where that's only implied by the definitions (see NOTES.md) or by a chain
  of needs. Its proofs take that as given.
- A command is stored as it was sent, with its caller as the sender, and it expires on time while
  its device is away.
- Each caller has the right role, and each route refuses what it should and sends the right JSON.
- Races and crashes lose nothing that was acknowledged.
