# Notes

## Open questions about the spec
1. **Is a warning with no report a confirmed notice?** We say no, so its user is paused and gets a
   fallback notice. But most mail servers only report trouble. An administrator who trusts silence
   can mark a warning `accepted` in the list, and it then counts until a report says otherwise.
2. **When does a pause begin?** When the user's first warning was sent, and not when the command
   notices, or the clock would have run in between. The list doesn't say when the grace period
   itself began, so the time before the first warning isn't given back.
3. **What if an accepted fallback notice later bounces or is delayed?** We say that the user was
   never told, so the pause carries on as if it had never ended.
4. **Where does the clock live?** The spec names no quota system, so the command keeps the clocks
   in a ledger of its own and prints the new deadlines, for the administrator to apply.
5. **Should a warning that's taken off the list still count?** We say no, even if it was delivered,
   but the pause still begins with it. So a list with only the latest reminders gives users the time
   between the two. Counting it would suit such a list, but then a wrong row couldn't be taken back.
6. **Is a reminder that gives the new deadline the same grace period?** We treat it as another one,
   so its delivery doesn't end the first one's pause. Joining them would take a column that names
   the grace period.
7. **Should a bounce that we can't use pause anyone?** We say no, so an `accepted` warning or a
   fallback notice still counts, and the exit code may be 0. A bounce in prose, or one that only
   names the address that mail was forwarded to, is listed. One that's forwarded as an attachment
   isn't even listed. Pairing by the Message-ID alone, where a mail had one recipient, would catch
   more of them, but would take a bounced archive copy for the user's own.
8. **Can reports be trusted?** We believe any that names a mail and its recipient. So a user can
   stay paused by forging bounces of the mail that they got, and whoever can read the ledger, which
   has the usual file permissions, can forge anyone's. Their dates are believed too: a `relayed`
   report with no usable date, or a future one, outranks a delay that's dated before the run.

## Rules that must always hold
1. My grace clock never runs while I have no delivered or accepted notice.
2. A delay report never counts as my having been told, and a permanent failure overrides a delay.
3. My new deadline is my old one plus exactly the time that I was paused, in whole seconds.
4. A report that can't be paired with a mail that was sent is listed, and changes nobody's clock.
5. A fallback notice only restarts my clock once the mail server has accepted it.
6. Time that I've been given is never taken back, so my deadline is never earlier than a notice said.

## Other rules
- Warnings with the same user and deadline are one grace period, and any one of them can tell the
  user. Its fallback address is the last one in its rows, not counting a row that repeats another.
- If the first warning was sent after the deadline, the pause begins at the deadline.
- A corrected `sent_at` counts as if it had always been right. But a pause that a run has saved
  stands, even if a correction or a later report would shorten it. To undo one, lower
  `paused_seconds` in the ledger, and delete any warning there that was never sent.
- One bad row refuses the whole list. So does a `sent_at` in the future, two rows that disagree about
  one warning, or a known warning with a new deadline. A bad fallback address only affects its user.
- `address` and `message_id` may be written as in a mail's header, as in `Ann <ann@example.edu>`, but
  each has to hold just one. `fallback` has to be a bare address.
- A warning that's taken off the list stops counting as a notice, but a pause still begins with it.
  A grace period with none left is neither mailed nor printed, even if it's paused. Both stay in the
  ledger, and their reports are still paired.
- Fractions of a second are dropped, and times are printed in UTC.
- A report is paired by its Message-ID and recipient. The id is the returned mail's, or else the
  report's In-Reply-To. If it has neither, an envelope id will do, unless two mails to that recipient
  share it. Original-Recipient is tried before Final-Recipient.
- Addresses ignore ASCII case, and an international domain is the same as its `xn--` form. A report's
  `utf-8` address may use RFC 6533's escapes.
- Where a report's action and status disagree, the worse news wins. `failed` is permanent even with
  a 4.x.x status, and `expanded` counts as `relayed`.
- A report is dated by its Last-Attempt-Date or else its Date, but no earlier than the mail was sent
  and no later than the run that first read it, which also dates one that has neither.
- Every report in a message is read, except in an attached message. A bounce or a recipient with no
  readable status fields is listed as unreadable and changes no clock. Other mail is ignored.
  Neither these nor unpaired reports affect the exit code.
- A paused user gets one try for each run. An address that has bounced in this grace period isn't
  tried again, but one that the relay refused, or whose notice is delayed, is.
- If the relay itself can't be used, or it hangs for five minutes on each of three notices in a row,
  the rest of that run's notices wait for the next run.
- If the relay's answer is lost, or a crash comes within seconds of it, the user stays paused and
  gets a second notice.
- Runs with the same state folder wait for each other.
