# Notes

## Open questions about the spec
- **Does a failed trial need "the required number of results" to reopen the breaker?** We say no.
  That number guards the step from closed to open. One failed trial sends a half-open breaker back
  to open, since it never closed and the outage is the same one.
- **Is a trial still outstanding after the breaker reopens or closes?** We say yes, in both
  breakers: it holds its place until it replies, because the service is still working on it. So
  trials that never reply can keep a breaker half-open for good. Callers need their own timeouts.
- **What about late replies other than a successful trial?** The spec only rules that one out. The
  replacement ignores every reply to a call made before it last opened, so a late failure can't
  reopen it, and neither kind enters the rolling counts once it has closed again.

## Rules that must always hold
1. Neither breaker goes from closed to open on fewer than the required number of results.
2. Neither breaker has more trial calls outstanding than their limit.
3. In the replacement, a reply to a call made before the breaker opened never counts as a
   successful trial.
4. An open breaker lets nothing through until its cool-down is over, and a closed one refuses
   nothing.
5. Every disagreement about admitting a call is reported, and its reduced trace shows the same
   disagreement when it's replayed.
