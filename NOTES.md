# Notes

## Open questions about the spec
- **Is a translation still current after someone changes it outside the editor?** The spec only
  speaks of changes to the source. Nobody knows which wording the new text was made from, so it's
  outdated until it's approved, or until the approved text is put back.
- **What is a translation that has no remembered source,** as they all are on the first run? It's
  outdated, since it may only be current when a remembered source matches.
- **Which file format?** The spec names none. Each language is one flat JSON object of strings.

## Rules that must always hold
1. A translation is only marked current if it was approved for exactly today's source wording.
2. If I put the source wording back, its translations are current again.
3. Text that a language inherits is never saved as its own.
4. No language falls back to itself, however long the chain.
5. A cell shows what users will see: the text of the nearest language in its chain that has one.
6. Saving never loses a message that I didn't change, even if someone else has just edited the files.
7. A translator's worklist has every message that's outdated or missing in their language.
