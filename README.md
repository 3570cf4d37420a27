# Commands for Absent Devices

An HTTP service that holds commands for rarely connected devices. When a device checks in, the
service shortens its backlog by the administrators' rules, and hands over the next steps.

## Running it

    stet build
    ADMIN_TOKENS=root:choose-a-long-secret tmp/main

`ADMIN_TOKENS` is a list of `name:token` pairs, with commas between them. `HOST` and `PORT` default
to 127.0.0.1 and 8080, and `DATA`, the folder for its data, to `data`. Every command is kept for
good, in memory as well as on disk, and writes get 507 once either is full.

A tablet comes out of a drawer:

```sh
call() { curl -s -X "$2" "127.0.0.1:8080$3" -H "Authorization: Bearer $1" ${4:+--json "$4"}; echo; }
token() { sed 's/.*"token":"\([^"]*\)".*/\1/'; }
root=choose-a-long-secret

call $root PUT /command-types/install '{"needs_target": true}'
call $root PUT /command-types/remove '{"needs_target": true, "cancels": {"install": "same_target"}}'
call $root PUT /command-types/restart '{"replaces": {"restart": "any_target"}}'
ann=$(call $root POST /staff '{"name": "ann"}' | token)
tablet=$(call $root POST /devices '{"name": "tablet"}' | token)

call $ann POST /devices/tablet/commands '{"type": "install", "target": "maps"}'
call $ann POST /devices/tablet/commands '{"type": "remove", "target": "maps"}'
for _ in 1 2 3 4 5; do call $ann POST /devices/tablet/commands '{"type": "restart"}'; done

call $tablet POST /check-in '{}'            # one step: a restart
call $ann GET '/commands?status=absorbed'   # the other six, each with its absorbed_by
```

## Routes

Callers send a bearer token. An administrator may do all that staff may. A list has `items`, oldest
or alphabetically first, and takes `limit` and, from the last page's `next`, `from`. A write that's
retried with the same `Idempotency-Key` header is done once.

| Route | Caller | What it does |
|-|-|-|
| `PUT /command-types/:name` | administrator | Defines or redefines a type |
| `POST /staff`, `POST /devices` | administrator | Takes a `name`, and returns its `token`, just this once |
| `GET /staff`, `DELETE /staff/:name` | administrator | Lists or removes staff |
| `POST /devices/:name/token` | administrator | Replaces a device's token |
| `GET /command-types`, `GET /command-types/:name`, `GET /devices` | staff | Shows them |
| `POST /devices/:name/commands` | staff | Queues a `type`, with an optional `target`, `payload` (any JSON) and `expires_at` (RFC 3339) |
| `GET /commands/:id` | staff | Shows a command and its status |
| `GET /commands`, `GET /devices/:name/commands` | staff | Lists your own commands, or a device's. `?status=` filters them |
| `POST /check-in` | device | Takes `results`, and returns `steps` |
| `GET /healthz` | anyone | Says that the server is up |

A device can have 1,000 commands queued. A payload can have 8,192 bytes and 32 levels, a target 255
bytes and a result's `detail` 500, and each of a type's three rules can name 100 types.

### Command types

Every field is optional. A rule maps the names of types to `same_target` or `any_target`.

| Field | Meaning |
|-|-|
| `replaces` | This command makes an earlier one of those pointless, and runs in its place |
| `cancels` | This command undoes all earlier ones of those. If that leaves it nothing to undo, it doesn't run either |
| `follows` | This command runs after those, even if it was queued first |
| `barrier` | Nothing is combined or reordered across this command, and it's handed over alone |
| `needs_target` | A command with no target is refused |

### Checking in

A device sends `{"results": [{"id": "…", "outcome": "ran"}]}`, or `{}`. An outcome is `ran`, `failed`
or `expired`, and can have a `detail`. The reply has the `steps` to run in order, whether `more` are
queued behind them, and any results that were `refused`, each with a `reason`.

A reply can be lost, so a step is sent again until it's reported, and no new ones are sent till
then. So a device should remember the ids that it has run, report `expired` for a step that's past
its `expires_at`, and report a step that wipes its memory before it starts it.

A command's `status` is `queued`, `delivered`, `ran`, `failed`, `expired` or `absorbed`. An absorbed
one has `absorbed_by`, and `absorbed_because`: `replaced`, `canceled` or `nothing_left_to_undo`.

## What's proved, checked and tested

**Proved of every change to the stored data,** taking the store library on trust:
- A command is never removed, and what was sent never changes. Its one status only moves forward.
  Once it's delivered, it can only gain a report, and a final status never changes.
- A command is absorbed only by one that was still queued for the same device, with the same count
  of barriers before it. A barrier and an ordinary command never absorb each other. Queuing a
  barrier always raises that count.

**Proved of the functions that shorten and order one batch:**
- A command is replaced or canceled only by a later one whose rule says so, and one that replaces
  another runs. A command that's overridden by a later one that runs is absorbed, unless a later
  one must follow it.
- An undo is dropped only if it canceled something and replaced nothing, no earlier command that it
  cancels will run, and it isn't marked as undoing a delivered one.
- No command is replaced or canceled if one that runs between it and its absorber must follow it,
  unless that one must follow the absorber too.
- Each remaining step comes exactly once, and never before one that it must follow.

**Checked on every change,** which is refused if it fails: no command absorbs itself, only a
command's own device takes it or reports on it, and a queued command is neither delivered late nor
expired early.

**Only tested:** matching rules to types and targets, finding what a device was handed before,
saving and sending what those functions decide, dropping an undo when it can be, delivering in the
barriers' order, refusing cycles of `follows`, who may call each route, and races and crashes. A
model of a tablet tests that a shortened backlog leaves it as the whole one would have.
