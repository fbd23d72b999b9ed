# Notes

## Open questions about the spec
- **Does the link do anything but lose things?** The spec gives it a delay and losses, so here it
  never reorders, duplicates or damages anything. It loses receipts as well as envelopes.
- **Which timers does "resending everything" use?** Textbooks differ. Here every piece has its own
  timer under all three strategies, so that they differ only in what a timeout sends again.

## Rules that must always hold
1. The delivered text is always an exact beginning of the original, with nothing doubled or out of
   order.
2. Neither side acts on information that hasn't reached it.
3. Unconfirmed pieces never outnumber the sender's allowed window.
4. A run isn't over until the whole message has been delivered.
5. Every resend gets a caption, and the caption is true.
6. The comparison is fair: all three strategies meet the same losses, on the same clock.
