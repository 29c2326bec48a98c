# Notes

## Open questions about the spec
- **Is there one bit allowance, or one for each kind of message?** If a full fix fitted where a short report does, remainders would be pointless. So there are two, both fixed when the format is made.
- **Do the tag's number and the time count against the allowance?** Taken as no. The radio link supplies them, and the caller passes them in beside the message.
- **May the check value rule out a candidate?** Taken as yes. A candidate is a cell from which the tag would have sent exactly this message, check value included.
- **What if no candidate satisfies the limits?** Nobody can tell which report is at fault, so none is certain from the fix before to the fix after, those two included.

## Rules that must always hold
1. A report is certain only when exactly one candidate satisfies the speed and boundary limits.
2. While an animal keeps to those limits and its messages arrive intact, its true place is never ruled out. So a certain report is never wrong.
3. The herd only changes the order of candidates. It never adds one, removes one or makes one certain.
4. Every message fits its bit allowance.
5. A repeated message changes nothing, and nor does a refused one.
6. The tracks depend on which messages arrived, and not on their order.
