# Notes

## Open questions
- **Do the lifetimes along a chain of names add up?** SPEC.md doesn't say, and real providers do
  both, so a plan says which kind each name is. Visitors follow an `alias` themselves, so only its
  target's lifetime counts. The name server follows a `flat-alias` and gives out the address under a
  fresh lifetime, so the two add up. If in doubt, write `flat-alias`, which never stops sooner.
- **May the owner give up on a name server that never confirms?** Here, no: forwarding goes on for
  good, and the report names the server.

## Rules that must always hold
1. No visitor finds the old machine gone. It forwards until every old answer that could have been
   issued has expired, including those issued before a lifetime was shortened.
2. A name server that hasn't confirmed an update counts as still giving the old answer.
3. No accepted message is lost, whatever crashes.
4. No message is delivered twice.
5. Nobody is sent to the new machine before their site is there.
6. I don't pay for the old machine longer than I must, and I'm told which record is to blame.
