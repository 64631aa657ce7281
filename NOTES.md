# Notes

## Open questions
- **Which export?** The spec names no format. The checker reads JSON in the shape of Figma's file
  export, which is also easy to write from another tool. No real export was at hand to try.
- **Does a variant count among its own comparable variants?** Here it does, which is the more
  cautious reading: two against one is a majority, but one against one and two against two aren't.
- **May a layer's name depend on a choice?** Here it may not. "Label" in every light variant and
  "Text" in every dark one is reported.

## Rules that must always hold
1. I'm only told to expect a value that more than half of the comparable variants share exactly.
2. The siblings that a finding cites really have that value, and a variant that has it is never blamed.
3. A combination that I declared impossible is never reported missing, and nor is one that I drew.
4. Every other combination of my choices is reported missing.
5. Reordering the variants in my file never changes which one is blamed.
