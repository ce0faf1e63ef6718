# Notes

## Open questions
- **Is the limit for each filter, or for the whole store?** It's taken to be for the whole store, since any filter can hide a profile, and a member feels their sum.
- **What gives way if the limit can't be kept?** The limit does. A store that outgrows even the longest fingerprints still records pairs, warns, and stops merging.
- **How long is a season, and when does it expire?** It's taken to be a calendar quarter in UTC. A store keeps four by default, counting the current one.

## Rules that must always hold
1. Once I'm told that a pair is recorded, it isn't offered again until its season expires, whatever is merged or killed, and even if the power fails.
2. Two filters are merged only if the store's estimated rate of wrongly hidden profiles stays within the limit.
3. Every fingerprint survives a merge or a resize.
4. Seasons don't mix: a pair neither expires early with an older season, nor stays hidden with a newer one.
5. A damaged file is reported, and never makes a recorded pair look safe to show.
6. Commands that run at the same time don't lose each other's pairs.
