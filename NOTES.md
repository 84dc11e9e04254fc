# Notes

## Open questions
- SPEC.md doesn't say what to do when a code has fewer words than the alphabet has letters. Each letter gets one word, so that all letters take the same number of rows, and a small code has only some of them.

## Rules that must always hold
1. No word of a code that I'm offered appears across two of its words laid end to end.
2. Wherever my bracelet is cut, reading it in the woven direction gives the message that I wove, from its start.
3. The start word never stands for a letter, and a bracelet has it exactly once.
4. A code is called the largest possible only if there's no larger one.
5. The search stays within its budget, and gives me the best code that it found.
6. A pattern that isn't a bracelet of my key is refused, and never read as a guess.
