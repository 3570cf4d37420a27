# Reviews

## 2027-01-07, of 965c18e

One bug was found. Below, a bar separates handovers, and a device reports every step as `ran` unless
the case says otherwise.

### Bug: a need on an unrelated command sends a wipe out before the backup that it follows

Define these types:

    install {}      remove {"cancels": {"install": "same_target"}}      upload {}
    backup  {}      wipe   {"follows": {"backup": "any_target"}}

Queue these for a fresh device, and check in until no steps come:

1. wipe
2. upload
3. install maps, which needs the upload
4. remove maps
5. install maps
6. backup

**The right answer** has the backup before the wipe, as in "upload | install maps, backup, wipe".
Rule 6 in NOTES.md says that steps come in the order that the administrators asked for, except that
a command comes after those that it needs. Neither the wipe nor the backup needs anything or is
needed, and that order breaks no rule and no need.

**The program gave** "wipe, upload | install maps, backup". So the device is wiped before it's
backed up, and both commands show `ran`, with no warning.

Without the need, the same backlog gives "upload, install maps, backup, wipe". With the need, but
without commands 4 and 5, it gives "upload | install maps, backup, wipe". README.md and NOTES.md do
say that `follows` orders only the commands that are handed over together. But the reasons that they
give for handing a follower over early are conflicts of order, and this backlog has none.

### For the owner to decide

Each of these was seen, and could hurt a user. All but the first are in README.md or NOTES.md.

- **Two commands of one type and target keep their order, even at the cost of `follows`.** With the
  types above, take "wipe, upload, upload, backup", where the first upload needs the wipe and the
  backup needs the second upload. It gives "wipe | upload, upload | backup". If the uploads have
  different targets, the backup runs before the wipe. No rule names uploads.
- **A conflict over one app suspends `follows` for unrelated commands.** Where a configure follows
  installs, "wipe, configure maps, remove maps, install maps, backup" wipes before the backup.
- **`follows` doesn't protect a command from a withdrawal or a failure.** In "wipe, backup", the
  wipe runs though the backup is withdrawn or fails. Only `needs` prevents that.
- **A reset can't be withdrawn once it's `delivered`,** even if that reply was lost. The answer is
  409, and the next check-in hands it over again. This is the open question in NOTES.md.
- **A delivered step that's never reported holds up all later ones,** even after its expiry, and
  nobody can withdraw it.
- **A removed member's commands stay queued, and pass to whoever gets that name.** A new `bob`
  withdrew the old one's reset.
- **One member can fill a backlog.** After 1,000 restarts, which would shorten to one, an
  administrator's reset gets 409 `backlog_full`.
- **A sync can run with the VPN off.** Where it follows `vpn_on` and `backup`, "vpn_on, sync,
  vpn_off, backup" runs it last. `vpn_off` also passed a sync that stayed queued for an absorber,
  which was then withdrawn or skipped.
- **A type that cancels another can vanish with work to do.** If `upgrade` cancels `download`,
  "download, upgrade" gives no steps. Nor does "install, remove", whatever the device had before it
  was enrolled.
- **A failure isn't made up for.** A restart stays `absorbed` when its absorber fails, and the
  commands behind a reset that failed are still handed over.

### What was tried, with no other bug found

All of it ran against the built server, over HTTP.

- 67,000 random backlogs under everyday catalogs, with needs, withdrawals, failures, unequal
  expiries and commands queued between check-ins. A separate model of a tablet ended as the whole
  backlog would have left it.
- 33,000 more, half of them under arbitrary catalogs. No check-in was refused and no device was
  stuck. Withdrawing a command that nothing needed gave the same steps as never queuing it.
- 400 races of a withdrawal, a check-in and a new need, and then a kill and a restart.
- Strangers, devices and other staff on the routes, revoked staff, and repeated idempotency keys.
- Odd payloads, targets, details, queries and expiry times.
- Full backlogs with the largest and deepest payloads, a dense catalog of 250 types, 500 pairs
  between withdrawn barriers, and an expiry that skips 999 commands. No check-in took over about a
  second.
