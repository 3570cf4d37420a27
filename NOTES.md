# Notes

## Rules that must always hold
1. **Barriers.** My command is never combined with one on the other side of a barrier, or moved
   across a barrier.
2. **Statuses.** My command is never lost. It has exactly one status, and a final status never
   changes. Once it's delivered, it's never rewritten, absorbed or expired behind the device's back,
   and only the device's report settles it.
3. **Expiry.** My command is never first handed over after its expiry.
4. **Absorbing.** If my command was absorbed, it names the one that absorbed it, and an
   administrator's rule allowed that. It's never absorbed by a step that can expire on the device
   while mine would still have been good.
5. **The same outcome.** A shorter backlog leaves the device as the whole one would have, so an undo
   is never dropped while there's something left for it to undo. Here a skipped or withdrawn command
   counts as one that didn't run, and an absorbed one fails or expires with its absorber.
6. **Order.** Steps come in the order that the administrators asked for, except that a command comes
   after those that it needs. Between barriers, my command never runs ahead of a queued one that it
   follows, unless that one has to wait for mine. Replacing either doesn't lose that order.
7. **Needs.** My command is never handed over, and absorbs nothing, until every command that it
   needs has run. None of those is absorbed while mine is queued. Mine is skipped only if one of
   them failed, expired, or was skipped or withdrawn, and it never stays queued after that.
8. **Withdrawing.** Only I or an administrator can withdraw my command. Once it shows `withdrawn`,
   no check-in hands it over, and it absorbs nothing.
9. **Access.** A device gets, and reports on, only its own commands. Only administrators define
   types.
10. **No device is stuck.** Within the limits in README.md, no catalog and backlog get a check-in
    refused. With every step reported, a check-in hands over another or leaves nothing queued,
    whatever the commands need or follow.

## Other rules

### Definitions, commands and results
- A definition gets 422 if it names an undefined type, names a type in two of its rules, cancels
  itself, would follow itself, or has a rule on or about a barrier. Types are never removed, and
  changing whether one is a barrier gets 409.
- A queued command goes by the definitions that are in force when a check-in reaches it. Those
  beyond the next barrier aren't shortened until their turn.
- A command expires at the very moment of its `expires_at`, and one that's already past gets 422.
  From then on a queued one can't be needed, but a delivered one can until its device reports it. A
  device may report `expired` for any step that has an expiry, by its own clock.
- If a new command's needs are wrong in both ways, 422 comes before 409.
- Repeating a result is harmless. One that differs from the first is refused, and the rest of that
  check-in goes ahead. But a check-in that can't be read, as with an unknown field or outcome or
  invalid Unicode, gets 400, and none of its results is saved.

### Absorbing
- Only a command that survives absorbs others. If C replaces B and B replaces A, then A still runs,
  unless C replaces it too. An install and a removal that vanish name each other as their absorbers.
- A command *relies on* the types that it must follow, and on their stand-ins. One that's replaced
  or canceled still runs if a command between it and its nearest absorber relies on it, and needn't
  follow that absorber. So "install, configure, remove" all run, and so do "upgrade, configure,
  upgrade".
- A command passes over later ones that expire too soon to absorb it, but not if anything that's
  queued before one of those relies on it.
- An undo doesn't vanish if the device was ever handed, or still will be, a command that it cancels
  or one of another type that it replaces. That counts commands that failed, and those from before a
  barrier, so a removal may be sent that turns out to have nothing to remove.
- If two types cancel each other, as a lock and an unlock may, the later command never vanishes with
  the one that it cancels, since the device may have started out either way. The same goes for their
  stand-ins.
- Where an undo that has to run makes another run, and that one a third, and so on, the check-in
  stops following the chain. An undo that expires before a command that it cancels then vanishes
  with it only if it undoes no other, and nothing between the two relies on that command.
- A command counts as needed if one that needs it is queued when the check-in plans its steps, even
  if that check-in absorbs it.
- An undo is *stalled* while it or a command that it cancels has an unmet need, or if it would have
  work to do once a command that stays `queued`, for a need or an absorber, was skipped or
  withdrawn. It stays `queued`, with what it cancels. So if an install is skipped, its removal runs.

### Stand-ins
- A type that replaces another, even by way of a third, *stands in* for it, and the rules about that
  one bear on it too. If an upgrade replaces installs, a removal runs after an upgrade as it would
  after an install, and a command that must follow installs stays behind an earlier upgrade.
- A stand-in also takes on that type's own rules, to keep a command or its place. So a purge that
  replaces removals undoes an install, and keeps its order with one.
- But a command is absorbed only where a rule names the two types. It waits for a later one only
  where a rule names those two, or the commands that they replace.

### Order
- `follows` relates only the types that it names, and not the types that those follow. A command
  doesn't follow one that needs it, even by way of others, and it still follows the rest.
- Two commands *clash* if one replaces or cancels the other, and then they keep their order, even
  while the first is held back. One that follows a type for the `same_target` also clashes with the
  other types that replace or cancel that one. So a configure isn't carried past a removal.
- A replacement doesn't wait for a command that it undoes. So "configure, purge, install", where the
  purge replaces the configure and cancels installs, gives "purge, install".
- A command that's going to be absorbed is no excuse for a follower to go first, unless nothing else
  can go. In "configure, install, remove, install", the first install and the removal vanish, so
  the removal doesn't keep the last install behind the configure.

### Stopping short
- If clashes, needs and `follows` leave no order, the check-in stops short of a command that causes
  the conflict, and that one and all later ones stay `queued`. Where a removal follows a backup, and
  a backup follows installs, "remove, backup, install" gives "backup, remove | install", and the
  backup misses that install.
- A command that one beyond the stop would absorb stays `queued`, with those that it would absorb
  itself. They can expire meanwhile, and they run after all if their absorber is gone by then.
- Such a command goes out if a step relies on it or clashes with it, or with one that it absorbs.
  Where a sync follows locks, a seal cancels unlocks, and the check-in stops before the last of
  "lock, unlock, sync, seal", the unlock goes out, or the lock might run after the sync. If nothing
  else can go, such a command goes ahead by itself.
- A step that follows a command beyond the stop stays `queued`, with those that wait for it, and the
  rest go out. If that leaves none, the check-in goes on past them, as far as the last command that
  one of them follows. It hands over just those that aren't held back.
- A check-in stops short of an absorber that has an unmet need, if a step relies on or clashes with
  what that one would absorb.
- A command with an unmet need doesn't end the handover if a later one would absorb it, but an undo
  that would vanish does. So "install, backup, remove, restart", where the removal needs the backup,
  gives "backup | restart". If only the install has a need, later steps may pass the two.
