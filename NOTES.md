# Notes

## Open questions
- SPEC.md doesn't say how a clerk learns what a sign means. Here a clerk is shown each first picture beside its good. After that, they remember a sign as the good that they themselves read, unless the delivery comes back. They're never told what a misread sign meant.
- SPEC.md doesn't say whether a first picture has a source. Here it isn't a copy, so it has none.

## What must always hold
1. A clerk goes by my strokes and their own memory, and never by what I meant.
2. The same strokes get the same reading, in whatever order I draw them.
3. Every copy has exactly one source, which is an earlier sign for the same good. So every sign leads back to one first picture.
4. History is never rewritten: once I'm told that my sign was made, it stays as I drew it.
5. Every stroke takes time, and I can't get around that by writing two signs at once.
6. I'm paid only when the right good arrives, and nobody else can spend my coins or sign my name.
