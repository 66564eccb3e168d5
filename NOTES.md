# Notes

## Open questions
- **How long are lines kept?** The spec says that every line can be rebuilt, so none is ever deleted.
  When the disk is full, new batches are refused.
- **Is a pin forever?** The spec says "never". Here a maintainer can take a pin off again, so that a
  mistaken one can be undone. Nothing else lifts it.
- **Who merges?** The spec doesn't say. A merge can't be undone, so only a maintainer makes one. The
  service has no need to, since a line joins any unpinned template that's close enough to it.
- **Is there one stream of logs, or one for each application?** There is one. Every shipper feeds the
  same templates and the same traffic total, and every engineer can read every line.

## Rules that must always hold
1. Every line that I shipped comes back exactly as I sent it, however its template has changed since.
2. Every accepted line is counted once, at its own timestamp. A refused batch leaves no trace, and a
   batch that I retry under the same idempotency key isn't counted again.
3. A template that I pinned never grows more general.
4. A merge loses no count, and every template ID that I was ever given still works.
5. A surge is a rise in a template's share of the traffic, so doubling everything flags nothing.
6. Only shippers add lines, only engineers and maintainers read them, and only maintainers pin and merge.
