# Notes

## Open questions
When a check-in stops short, a command that a later one would absorb stays queued, unless a step
relies on it or has to keep its order with it. Two rare cases stretch that exception.

- **May it go out for a step of a later handover?** It does if nothing else can go. Say that
  configures and removals replace their own kind, and "configure, remove, install" is queued twice.
  The first install has to come after the first configure and removal, but can't go with both. So
  the configure goes ahead by itself, which can take a handover more than it used to.
- **May it go out for the sake of a command that it absorbs?** It does. Where a sync follows locks,
  and the check-in stops before the last of "lock, unlock, sync, lock", the unlock is handed over.
  Otherwise the first lock would stay queued with it, and might run after the sync (rule 6).

## Rules that must always hold
1. My command is never combined with one on the other side of a barrier, or moved across a barrier.
2. Once my command has been delivered, it's never rewritten, absorbed or expired behind the device's
   back. Only the device's report settles it.
3. My command is never lost. It has exactly one status, and a final status never changes.
4. If my command was absorbed, it names the one that absorbed it, and an administrator's rule
   allowed that.
5. A shorter backlog leaves the device as the whole one would have: an undo is never dropped while
   there's something left for it to undo.
6. Steps come in the order that the administrators asked for, and none is first handed over after
   its expiry.
7. A device gets, and reports on, only its own commands. Only administrators define types.
8. My command is never absorbed by a step that can expire on the device while mine would still have
   been good.
9. Within the limits in README.md, no catalog and backlog get a device's check-in refused.

## Other rules
- A check-in shortens only the commands before the next barrier. The rest stay `queued` until their
  turn, and the rules that apply are those in force then.
- Only a command that survives absorbs others. If C replaces B and B replaces A, then A still runs,
  unless C replaces it too.
- An install and the removal that cancels it name each other as their absorbers.
- A command that's overridden still runs if one that's queued between it and its nearest absorber
  relies on it, and needn't follow that absorber. A command relies on the types that it must
  follow, and on their stand-ins. So "install, configure, remove" all run, and so do "upgrade,
  configure, upgrade".
- A command passes over later ones that expire too soon to absorb it, but not if anything that's
  queued before one of those relies on it.
- Where an undo that has to run makes another run, and that one a third, and so on, the check-in
  stops following the chain. An undo that expires before a command that it cancels then vanishes
  with it only if it undoes no other, and nothing between the two relies on that command.
- A type that replaces another, even by way of a third, stands in for it. If an upgrade replaces an
  install, a removal runs after an upgrade as it would after an install, and the two keep their
  order. A command that must follow installs stays behind an earlier upgrade.
- A stand-in also takes on the rules of the types that it stands in for, to keep a command or its
  place. A purge that replaces removals undoes an install, and keeps its order with one. But a
  command is absorbed, or waits for a later one, only where a rule names the two types.
- If two types cancel each other, as a lock and an unlock may, the later command never vanishes with
  the one that it cancels. The service can't know which way the device started out. The same goes
  for their stand-ins.
- A command that cancels one type and replaces another still runs if the device was ever handed
  either, or still will be.
- "Was ever handed" counts commands that failed, and those from before a barrier. So a removal may
  be sent that turns out to have nothing to remove.
- `follows` relates only the types that it names, and not the types that those follow.
- When a command is held back by `follows`, later ones that it replaces or cancels, or that replace
  or cancel it, stay behind it. If no order can do both, the check-in stops short of a command that
  causes the conflict. That one and all later ones stay `queued` for the next handover.
- A command that stays `queued` for a later absorber keeps those that it would absorb `queued` too.
  While they wait, they can expire, and they run after all if their absorber is gone by then.
- A check-in that stops short always hands over a step.
- A command that follows a type with the `same_target` also keeps its order with other types that
  replace or cancel that one. So in "install, configure, remove, install", the configure runs before
  the removal, and the last install comes in the next handover.
- A definition gets 422 if it names an undefined type, names a type in two of its rules, cancels
  itself, would follow itself, or has a rule on or about a barrier. Types are never removed, and
  changing whether one is a barrier gets 409.
- A command expires at the very moment of its `expires_at`, and one that's already past gets 422.
  A device may report `expired` for any step that has an expiry, by its own clock.
- Repeating a result is harmless. One that differs from the first is refused, and the rest of that
  check-in goes ahead. But a check-in that can't be read, as with an unknown field or outcome or
  invalid Unicode, gets 400, and none of its results is saved.
- Commands outlast the member of staff who queued them. Someone who's later given the same name
  counts as their sender.
- A removal runs if the device was ever handed an install of that app, or still will be. The service
  knows nothing of what a device had before it was enrolled.
- `follows` is an order among the commands that are handed over together. A command still runs if
  the one that it follows failed, expired or was never queued. It waits for a later one only if that
  one runs: where a sync follows vpn_on, "sync, vpn_on, vpn_off" is just the sync.
- Where a removal follows a backup, and a backup follows installs, "remove, backup, install" gives
  "backup, remove" and, once that's reported, "install". The backup misses that install, and so does
  any other command in the first part that follows installs.
- If an absorber fails, or expires on the device, the commands that it absorbed stay absorbed, and
  their work isn't done. Rule 5 counts them as having failed or expired too.
- A barrier that fails or expires still counts. The commands behind it are still delivered, even to
  a device that a reset failed to wipe.
- All support staff and administrators see every command, with its payload.
- A sender can't take a command back, and has no quota.
- A step that's never reported holds up all later ones, and a full backlog refuses even a reset.
