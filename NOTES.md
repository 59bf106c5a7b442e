# Notes

## Open questions about the spec
- **Are "shared charges" more than the shares of a common meter?** Taken as no. The register says
  what percentage each property bears, and a billing system works out the amounts.
- **Does a protection also stop a temporary shutoff for works?** Taken as no, or a burst pipe could
  never be mended. It stops a disconnection, and crews are told who is protected before any shutoff.

## Rules that must always hold
1. The shares of a common meter total exactly 100%.
2. Nobody lives in a property that has no connection.
3. Every active meter has a customer who is responsible for it.
4. A protection goes wherever its occupant goes, and no disconnection notice stands on any
   connection that supplies them, however far upstream.
5. A split or a merger loses no occupant and no access note, and cuts off no neighbour.
6. A plan changes the register only when an officer approves it, and then wholly and once.
7. A developer learns nothing about occupants or customers, and sees no other developer's plans.
