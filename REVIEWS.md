# Reviews

## 2027-01-07, of 965c18e

One bug was found. Below, a bar separates handovers, and a device reports every step as `ran` unless
the case says otherwise.

### Bug: a need on an unrelated command sends a wipe out before the backup that it follows

Define these types:

    install {}      remove {"cancels": {"install": "same_target"}}      upload {}
    backup  {}      wipe   {"follows": {"backup": "any_target"}}

Queue these for a fresh device, and check in until no steps come:

1. wipe
2. upload
3. install maps, which needs the upload
4. remove maps
5. install maps
6. backup

**The right answer** has the backup before the wipe, as in "upload | install maps, backup, wipe".
Rule 6 in NOTES.md says that steps come in the order that the administrators asked for, except that
a command comes after those that it needs. Neither the wipe nor the backup needs anything or is
needed, and that order breaks no rule and no need.

**The program gave** "wipe, upload | install maps, backup". So the device is wiped before it's
backed up, and both commands show `ran`, with no warning.

Without the need, the same backlog gives "upload, install maps, backup, wipe". With the need, but
without commands 4 and 5, it gives "upload | install maps, backup, wipe". README.md and NOTES.md do
say that `follows` orders only the commands that are handed over together. But the reasons that they
give for handing a follower over early are conflicts of order, and this backlog has none.

### For the owner to decide

Each of these was seen, and could hurt a user. All but the first are in README.md or NOTES.md.

- **Two commands of one type and target keep their order, even at the cost of `follows`.** With the
  types above, take "wipe, upload, upload, backup", where the first upload needs the wipe and the
  backup needs the second upload. It gives "wipe | upload, upload | backup". If the uploads have
  different targets, the backup runs before the wipe. No rule names uploads.
- **A conflict over one app suspends `follows` for unrelated commands.** Where a configure follows
  installs, "wipe, configure maps, remove maps, install maps, backup" wipes before the backup.
- **`follows` doesn't protect a command from a withdrawal or a failure.** In "wipe, backup", the
  wipe runs though the backup is withdrawn or fails. Only `needs` prevents that.
- **A reset can't be withdrawn once it's `delivered`,** even if that reply was lost. The answer is
  409, and the next check-in hands it over again. This is the open question in NOTES.md.
- **A delivered step that's never reported holds up all later ones,** even after its expiry, and
  nobody can withdraw it.
- **A removed member's commands stay queued, and pass to whoever gets that name.** A new `bob`
  withdrew the old one's reset.
- **One member can fill a backlog.** After 1,000 restarts, which would shorten to one, an
  administrator's reset gets 409 `backlog_full`.
- **A sync can run with the VPN off.** Where it follows `vpn_on` and `backup`, "vpn_on, sync,
  vpn_off, backup" runs it last. `vpn_off` also passed a sync that stayed queued for an absorber,
  which was then withdrawn or skipped.
- **A type that cancels another can vanish with work to do.** If `upgrade` cancels `download`,
  "download, upgrade" gives no steps. Nor does "install, remove", whatever the device had before it
  was enrolled.
- **A failure isn't made up for.** A restart stays `absorbed` when its absorber fails, and the
  commands behind a reset that failed are still handed over.

### What was tried, with no other bug found

All of it ran against the built server, over HTTP.

- 67,000 random backlogs under everyday catalogs, with needs, withdrawals, failures, unequal
  expiries and commands queued between check-ins. A separate model of a tablet ended as the whole
  backlog would have left it.
- 33,000 more, half of them under arbitrary catalogs. No check-in was refused and no device was
  stuck. Withdrawing a command that nothing needed gave the same steps as never queuing it.
- 400 races of a withdrawal, a check-in and a new need, and then a kill and a restart.
- Strangers, devices and other staff on the routes, revoked staff, and repeated idempotency keys.
- Odd payloads, targets, details, queries and expiry times.
- Full backlogs with the largest and deepest payloads, a dense catalog of 250 types, 500 pairs
  between withdrawn barriers, and an expiry that skips 999 commands. No check-in took over about a
  second.

## 2027-01-07, of f52147a

A second look at the same code. One more bug was found, and the one above is still there. The cases
use the types above, and these:

    configure   {"follows": {"install": "same_target"}}
    full_backup {"replaces": {"backup": "any_target"}}
    lock        {"cancels": {"unlock": "any_target"}}
    unlock      {"cancels": {"lock": "any_target"}}

### Bug: a removal that never runs sends a configure out before its install

Queue these for a fresh device:

1. configure maps
2. install maps
3. upload
4. remove maps, which needs the upload

Check in, and report the upload as `failed`, so that the removal is skipped. Or withdraw the removal
after that first check-in, and report every step as `ran`.

**The right answer** has the install before the configure, as in "upload | install maps, configure
maps". Rule 6 in NOTES.md asks for that order, and neither command needs anything or is needed.
README.md says that a command with an unmet need "absorbs nothing yet", and that after a withdrawal
the rest is "shortened and ordered without it". Without command 4, the device gets "install maps,
configure maps, upload".

**The program gave** "configure maps, upload | install maps", both ways. So the app is configured
before it's there, and both commands show `ran`, with no warning. Likewise "wipe, backup, upload,
full_backup", where the last needs the upload and is skipped or withdrawn, gave "wipe, upload |
backup".

As with the bug above, the words that `follows` orders only commands that are handed over together
could be read as allowing this. But here the check-in doesn't stop between the two, since the upload
goes out. And NOTES.md excuses a command from waiting only for one that doesn't run, while this
install does.

### Another input for the bug above

It takes no pair that vanishes. "wipe, lock, lock, unlock, backup", where the unlock needs the
second lock, gave "wipe, lock, lock | unlock, backup". With one lock, or no need, the backup comes
before the wipe.

### For the owner to decide

Each of these was seen, could hurt a user, and follows from README.md or NOTES.md.

- **Queuing a better backup can put the wipe before any backup.** "wipe, backup" gives "backup,
  wipe". But "wipe, backup, full_backup" gives "wipe, full_backup", since the backup is absorbed and
  no rule has the wipe follow its stand-in. In the same way, a `secure_wipe` that replaces wipes
  runs first in "wipe, secure_wipe, backup". Both definitions are accepted with no warning.
- **A need on a reset is met before the reset starts.** README.md tells a device to report a step
  that wipes its memory before it starts it. The reply to that report already has the commands that
  need the reset. If the reset then fails, saying so gets `already_reported`, and it stays `ran`.
- **Full memory can stop check-ins, and no route frees it.** With `STET_MEMORY` at 256 MiB, one
  member of staff filled it with about 20,000 commands of 8 KB. A device with a full backlog then
  got 507 for its check-in, even after a restart. Withdrawing one command and removing that member
  still worked. Rule 9 has to be read with this limit.

### What was tried, with no other bug found

All of it ran against the built server, over HTTP.

- 125,000 random backlogs with needs, failures and unequal expiries, judged by their order and by
  steps that could have been spared. None got stuck, or turned around two commands of which one
  overrides the other. In the shortest cases of each kind, every broken `follows` involved a need.
- Data saved by 97ca280, bca241f and 1667878, each killed with work under way, and opened by this
  build. Statuses, tokens, idempotency keys, expiries and delivery history all carried over.
- Each data file cut short, changed or missing, a second server on one folder, and a linked folder.
  The server refused to start or lost nothing, except that a journal that's cut short after a kill
  opens without its lost writes, and logs that it dropped a torn line.
- Real expiries: behind one in the year 9999, while the server was down, and 10,000 at one moment
  with a kill just after. Those and the 10,000 that needed them were settled within two seconds.
- 200 races of two check-ins, a new token for the device and a redefined type.
- One idempotency key for two devices, and repeats of the routes that give out tokens.
- 272 full backlogs under random catalogs of up to 250 types, whose first three check-ins took 0.3
  seconds at most. A chain of 1,000 needs ran to its end in 10 seconds.
