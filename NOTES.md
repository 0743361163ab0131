# Notes

## Open questions
- **May a fragment include itself if the data would end the recursion,** as for a tree? SPEC.md says that it fails, so it does, as soon as the second include is reached. One in a branch that isn't taken is never reached, and does no harm.
- **Who may connect?** SPEC.md has no accounts. The server keeps nothing and shares nothing between connections, so anyone who can reach the port may render. There's no TLS.

## Rules that always hold
1. My document reads the same whatever order I answer the callbacks in. If it fails, it fails at the same place, for the same reason.
2. Text reaches me in reading order, once, as soon as every hole before it is filled.
3. I'm never asked for data that only a branch that isn't taken would use, and never asked twice for the same thing in one render.
4. A slow answer holds up only the text that depends on it. The rest of the document, and my other renders, carry on.
5. A fragment that includes itself, directly or through others, fails that render alone, and I'm told the loop.
6. One render's data never appears in another's text.
7. Every render ends once, as done or failed, and is never called done with text missing.
