# Notes

## Open questions
- **How much time is "around a fault", and how long is the limit?** The spec doesn't say. They're
  settings of the bench, the same for every trigger.
- **Where does a trigger go if it overlaps an incident that's full or sealed?** It starts a new
  incident with its whole window. So two incidents can share samples, though neither repeats one.
- **Who seals an incident whose last contributor never comes?** Any other logger does: at once if
  the missing one is dead, and after a grace period if it's only late.

## Rules that must always hold
1. Every trigger belongs to exactly one incident, which spans all the time that it asked for.
2. Triggers that overlap share an incident, and no incident is longer than the limit.
3. No sample appears twice in an incident, and none that a logger handed over is left out.
4. A sealed incident never changes, and nobody sees half of one.
5. Time that a logger can't account for is shown as missing, with the exact span, and no other is.
6. A dead or late logger doesn't cost the others their history.
