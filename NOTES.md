# Notes

## Open questions about the spec
The spec is a short brief. These are the readings that the program takes, for the owner to confirm.

- **What are reserves made of?** Any mix of a fixed weight of fuel, minutes of flying, a distance to an alternate airport and a percentage of the trip's *time*. All but the first are priced at the cruise burn. A percentage of the trip's *fuel*, as some regulators ask for, would be slightly more.
- **How does a runway limit weight?** Each variant has tables of runway length against weight. There's no model of height or heat, so a route gives a length that's already corrected for them.
- **When does a route fall short?** When a variant carries fewer passengers than the route asks for. A route that gives no number asks for every seat.
- **What if more than one limit stops a route?** All of them are named, since lifting just one would gain nothing. That happens in a tie, and on a route that can't be flown even empty.

## Rules that must always hold
1. No load that we promise breaks a weight limit, the tanks or a runway's limit.
2. Reserve fuel is never spent to gain range: every flight lands with all of it.
3. Allowed payload never rises with distance.
4. Passenger counts are whole numbers, always rounded down, and never more than the seats.
5. We don't undersell: one more kilogram than the allowed payload would break a limit.
6. Every edge, and every route that falls short, is labeled with the limit that actually stops it.
