# Notes

## Open questions
- **Does a board get a new revision when a subassembly that it follows changes?** Here it does.
  That's how a link can follow the latest while each board revision keeps its parts for good.
- **May an engineer edit a list that the board reaches only through a pinned link?** SPEC.md says
  "any of the parts lists beneath it", but a pinned revision can't change, and the board's stamp
  wouldn't cover an edit of the latest one. Here the engineer has to unpin it, or open it, first.
- **Is "reachable" judged before or after the engineer's own edits?** Here it's both. A list counts
  if it was reachable when the board was opened, and also if the commit edits it or starts to
  follow it.

## Rules that must always hold
1. My commit is refused if anything that my opened assembly reaches through unpinned links has
   changed since I opened it. So I never overwrite a change that I haven't seen.
2. A change that my assembly reaches only through pinned links, or not at all, never disturbs it:
   it gets no new revision, and my commit isn't refused.
3. A committed revision always expands to the same parts and quantities.
4. A commit that I was told is done survives a crash or a power cut. Any other is saved whole or
   not at all, and a refused one changes nothing.
5. A refusal shows me each list that changed, and a real path of unpinned links that leads to it.
6. No assembly contains itself, or links to something that isn't there.
