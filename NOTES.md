# Notes

## Open questions
SPEC.md is a short brief. These are the answers that the program gives for now.

- **Where do listings come from?** From one file of adverts, which the operator replaces. Agents don't talk to this server, and it saves nothing.
- **What if two agents disagree about a home?** It matches if any one advert meets all the filters by itself. One agent's price is never combined with another's bedrooms.
- **What are the map's coordinates?** Whole metres on a flat grid, such as a national grid or a UTM zone. The website converts from latitude and longitude.
- **How is a drawn area loosened?** By also taking homes within some distance of it.
- **How little is "little"?** Fewer than five homes.
- **Which change is smallest, when one is money and another is metres?** They aren't compared. Each limit gets its own smallest change.

## Rules that must always hold
1. I'm shown the homes that fit my filters, and no others.
2. The number beside a choice is the number of homes that I get by picking it, from the same listings.
3. A home counts once, however many agents advertise it.
4. I'm never asked to loosen a filter that I marked essential.
5. A suggestion really finds more homes, and no smaller change to that limit would.
6. My matches never wait for somebody else's counts or suggestions.
7. My call always ends, and at its deadline I have whole stages, in order, and never part of one.
