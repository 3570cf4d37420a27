# Notes

## Rules that must always hold
1. **Barriers.** My command is never combined with one on the other side of a barrier, or moved
   across a barrier.
2. **Statuses.** My command is never lost. It has exactly one status, and a final status never
   changes. Once it's delivered, it's never rewritten, absorbed or expired behind the device's back,
   and only the device's report settles it.
3. **Expiry.** My command is never first handed over after its expiry.
4. **Absorbing.** If my command was absorbed, it names the one that absorbed it, and an
   administrator's rule allowed that. It's never absorbed by a step that can expire on the device
   while mine would still have been good.
5. **The same outcome.** A shorter backlog leaves the device as the whole one would have, so an undo
   is never dropped while there's something left for it to undo. Here a skipped or withdrawn command
   counts as one that didn't run, and an absorbed one fails or expires with its absorber.
6. **Order.** Steps come in the order that the administrators asked for, except that a command comes
   after those that it needs. Between barriers, my command never runs ahead of a queued one that it
   follows, unless that one has to wait for mine. Replacing either doesn't lose that order.
7. **Needs.** My command is never handed over, and absorbs nothing, until every command that it
   needs has run. None of those is absorbed while mine is queued. Mine is skipped only if one of
   them failed, expired, or was skipped or withdrawn, and it never stays queued after that.
8. **Withdrawing.** Only I or an administrator can withdraw my command. Once it shows `withdrawn`,
   no check-in hands it over, and it absorbs nothing.
9. **Access.** A device gets, and reports on, only its own commands. Only administrators define
   types.
10. **No device is stuck.** Within the limits in README.md, no catalog and backlog get a check-in
    refused. With every step reported, a check-in hands over another or leaves nothing queued,
    whatever the commands need or follow.

## Other rules
- A check-in shortens only the commands before the next barrier. The rest stay `queued` until their
  turn, and the rules that apply are those in force then.
- Only a command that survives absorbs others. If C replaces B and B replaces A, then A still runs,
  unless C replaces it too.
- An install and the removal that cancels it name each other as their absorbers.
- A command that's overridden still runs if one that's queued between it and its nearest absorber
  relies on it, and needn't follow that absorber. A command relies on the types that it must
  follow, and on their stand-ins. So "install, configure, remove" all run, and so do "upgrade,
  configure, upgrade".
- A command passes over later ones that expire too soon to absorb it, but not if anything that's
  queued before one of those relies on it.
- Where an undo that has to run makes another run, and that one a third, and so on, the check-in
  stops following the chain. An undo that expires before a command that it cancels then vanishes
  with it only if it undoes no other, and nothing between the two relies on that command.
- A type that replaces another, even by way of a third, stands in for it. If an upgrade replaces an
  install, a removal runs after an upgrade as it would after an install, and the two keep their
  order. A command that must follow installs stays behind an earlier upgrade.
- A stand-in also takes on the rules of the types that it stands in for, to keep a command or its
  place. A purge that replaces removals undoes an install, and keeps its order with one. But a
  command is absorbed only where a rule names the two types. It waits for a later one only where a
  rule names those two, or the commands that they replace.
- A replacement doesn't wait for a command that it undoes. So "configure, purge, install", where the
  purge replaces the configure and cancels installs, gives "purge, install".
- If two types cancel each other, as a lock and an unlock may, the later command never vanishes with
  the one that it cancels. The service can't know which way the device started out. The same goes
  for their stand-ins.
- A command that cancels one type and replaces another still runs if the device was ever handed
  either, or still will be.
- "Was ever handed" counts commands that failed, and those from before a barrier. So a removal may
  be sent that turns out to have nothing to remove.
- `follows` relates only the types that it names, and not the types that those follow.
- When a command is held back by `follows`, later ones that it replaces or cancels, or that replace
  or cancel it, stay behind it. If no order can do both, the check-in stops short of a command that
  causes the conflict. That one and all later ones stay `queued` for the next handover.
- A step that follows a command beyond the stop stays `queued` too, with those that wait for it,
  and the rest go out. If that leaves none, the check-in goes on past them, as far as the last
  command that one of them follows. It hands over just those that aren't held back.
- A command that's going to be absorbed is no excuse for a follower to go first, unless nothing else
  can go. In "configure, install, remove, install", the first install and the removal vanish, so
  the removal doesn't keep the last install behind the configure.
- A command that stays `queued` for a later absorber keeps those that it would absorb `queued` too.
  While they wait, they can expire, and they run after all if their absorber is gone by then.
- A check-in that stops short always hands over a step. If nothing else can go, a command that a
  later one would absorb goes ahead by itself, for a step of a later handover.
- Such a command also goes out for the sake of one that it absorbs. Where a sync follows locks, a
  seal cancels unlocks, and the check-in stops before the last of "lock, unlock, sync, seal", the
  unlock is handed over. Otherwise the lock would stay queued with it, and might run after the sync.
- A command that follows a type with the `same_target` also keeps its order with other types that
  replace or cancel that one. So in "install, configure, remove, install", the configure runs before
  the removal, and the last install comes in the next handover.
- A definition gets 422 if it names an undefined type, names a type in two of its rules, cancels
  itself, would follow itself, or has a rule on or about a barrier. Types are never removed, and
  changing whether one is a barrier gets 409.
- A command expires at the very moment of its `expires_at`, and one that's already past gets 422.
  A device may report `expired` for any step that has an expiry, by its own clock.
- Repeating a result is harmless. One that differs from the first is refused, and the rest of that
  check-in goes ahead. But a check-in that can't be read, as with an unknown field or outcome or
  invalid Unicode, gets 400, and none of its results is saved.
- A removal runs if the device was ever handed an install of that app, or still will be. The service
  knows nothing of what a device had before it was enrolled.
- A command doesn't wait for one that vanishes in the same check-in. Where a sync follows vpn_on,
  "sync, vpn_on, vpn_off" is just the sync.
- Where a removal follows a backup, and a backup follows installs, "remove, backup, install" gives
  "backup, remove" and, once that's reported, "install". The backup misses that install, which has
  to wait for it by way of the removal.
- A command doesn't follow one that needs it, even by way of others. It still follows the rest. If
  needs and rules leave no order all the same, the check-in stops short.
- A command with an unmet need that a later one would absorb isn't a step, so it doesn't end the
  handover.
- A check-in also stops short of an absorber that can't go yet, if a step relies on what that one
  would absorb, or has to keep its order with it.
- An install and its removal both stay `queued` while either has an unmet need. If the install is
  skipped, the removal runs.
- The handover ends at such a removal if it's the one with the need. So "install, backup, remove,
  restart", where the removal needs the backup, gives "backup" and then "restart". If only the
  install has a need, later steps may pass the two.
- While a command waits for its needs, or an absorber stays `queued`, an undo doesn't vanish if it
  would have work to do once that one was skipped or withdrawn. It stays `queued`, with what it
  cancels.
- A command counts as needed if one that needs it is queued when the check-in plans its steps, even
  if that check-in absorbs it.
- A queued command whose time is up counts as expired when it's named as a need, or someone tries to
  withdraw it. A delivered one doesn't until its device says so. If needs are wrong in both ways,
  422 comes before 409.
