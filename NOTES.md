# Notes

## Open questions about the spec
1. **Is a warning with no report a confirmed notice?** We say no, so its user is paused and gets a
   fallback notice. But most mail servers only report trouble. An administrator who trusts silence
   can mark a warning `accepted` in the list, and it then counts until a report says otherwise.
2. **When does a pause begin?** When the user's first warning was sent, and not when the command
   notices, or the clock would have run in between. The list doesn't say when the grace period
   itself began, so the time before the first warning isn't given back.
3. **What if an accepted fallback notice later bounces or is delayed?** We say that the user was
   never told, so the pause carries on as if it had never ended.
4. **Where does the clock live?** The spec names no quota system, so the command keeps the clocks
   in a ledger of its own and prints the new deadlines, for the administrator to apply.

## Rules that must always hold
1. My grace clock never runs while I have no delivered or accepted notice.
2. A delay report never counts as my having been told, and a permanent failure overrides a delay.
3. My new deadline is my old one plus exactly the time that I was paused, in whole seconds.
4. A report that can't be paired with a mail that was sent is listed, and changes nobody's clock.
5. A fallback notice only restarts my clock once the mail server has accepted it.
6. Time that I've been given is never taken back, so my deadline is never earlier than a notice said.
