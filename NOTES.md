# Notes

## Open questions about the spec
- **Does the server's own time count?** The spec says that the measured *sizes* are replayed, so it
  doesn't. A test server's speed says little about production, and leaving it out makes a budget
  pass or fail the same way on every run.
- **Unused by whom?** Removing a field from an endpoint removes it for every screen. So a field is
  unused only if no read of that endpoint, on any described screen, shows it or feeds on it.
- **What is a required read?** Every read that isn't marked `optional`. A screen has loaded when
  its required reads have arrived, though optional ones compete with them for the link.
- **Is a response that's still fresh (`max-age`) asked for again?** Yes. The spec says that reads
  are repeated conditionally, so a repeat visit always pays for its round trips.

## Rules that must always hold
1. No request starts before the values that it needs have arrived.
2. Transfers that overlap share the link equally, and never get more than it can carry.
3. A field that feeds another request, or is displayed, is never called unused.
4. A screen with a failed required read never passes its budget.
5. The chain that's blamed is a real one, and its steps add up to the loading time.
6. The tool only reads: it sends nothing but GETs, and only to the server that I named.
