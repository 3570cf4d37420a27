# Notes

## Open questions
SPEC.md is a short brief. These are the readings that were chosen, for the owner to confirm.

- **Does a command that cancels another still run?** Usually both vanish, as with installing an app
  and removing it. But the removal runs if the device was ever handed an install of that app, or
  still will be. The service knows nothing of what a device had before it was enrolled, so where
  that matters, say `replaces` and not `cancels`.
- **Is "must follow" an order, or a dependency?** It's an order among the commands that are handed
  over together. A command still runs if the one that it follows failed, expired or was never queued.
- **Does a barrier that fails or expires still count?** Yes: nothing is combined or reordered across
  it. The commands behind it are still delivered.
- **Who sees a command?** All support staff and administrators see every command, with its payload,
  since one person's command can be absorbed by another's.
- **Can a sender take a command back?** No. SPEC.md lists no such status.

## Rules that must always hold
1. My command is never combined with one on the other side of a barrier, or moved across a barrier.
2. Once my command has been delivered, it's never rewritten, absorbed or expired behind the device's
   back. Only the device's report settles it.
3. My command is never lost. It has exactly one status, and a final status never changes.
4. If my command was absorbed, it names the one that absorbed it, and an administrator's rule
   allowed that.
5. A shorter backlog leaves the device as the whole one would have: an undo is never dropped while
   there's something left for it to undo.
6. Steps come in the order that the administrators asked for, and never start after their expiry.
7. A device gets, and reports on, only its own commands. Only administrators define types.
