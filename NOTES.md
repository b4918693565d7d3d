# Notes

## Open questions
- SPEC.md gives no format for the sketch or the wishes, so README.md will define both.

## Rules that must always hold
1. Every name gets exactly one seat, or is reported as ambiguous.
2. Guests who sit back to back at different tables never count as table companions.
3. A suggested swap never breaks a wish that was already met, whichever of the other suggestions I take.
4. A suggested swap grants the wishes that it says it will.
5. If you're beside me, opposite me or back to back with me, then I am with you.
6. Every seated guest gets one place card, in the order that I'd pass the chairs.
