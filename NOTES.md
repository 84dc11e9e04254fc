# Notes

## Open questions
- If standard error is a closed pipe, is a lost warning "a closed pipe" (141) or lost output (3)? It's 141, so that `2>&1 | head` ends as any closed pipe does.
- If `repair` can't write its warning and also has no repair to list, is that lost output (3), or an error that keeps its code (1)? It's 3, since the warning comes first.

## Rules that must always hold
1. No word of a code that I'm offered appears across two of its words laid end to end.
2. Wherever my bracelet is cut, reading it in the woven direction gives the message that I wove, from its start.
3. The start word never stands for a letter, and a bracelet has it exactly once.
4. A code is called the largest possible only if there's no larger one.
5. The search stays within its budget, and gives me the best code that it found.
6. A pattern that isn't a bracelet of my key in either direction is refused, and never read as a guess.
7. A key that's printed loads as the same key.
8. Every key that I've already given away still loads, and weaves and reads all that it did, with the same rows and messages.
9. A key from `--letters TEXT` always weaves that TEXT.
10. I'm warned of what the other direction says exactly when that's a different message. `repair` warns me even if the loop doesn't read forwards.
11. With a checked key, one row in the wrong colour never gives me another message without a warning, whichever way I type it. In the woven direction, it's always refused.
12. Reordering a key's lines, or giving a spare word a letter, changes none of its bracelets.
13. If one wrong, extra or missing row stops my bracelet from reading in the woven direction, `repair` lists my message when I type it that way. If it reads in neither direction, `repair` lists my message whichever way I type it. Every repair gives the message beside it, in the direction that it says.
14. Whenever `read` turns a loop round, it tells me so, and the reversed rows are exactly the bracelet of the message that it prints.
15. A loop that reads as typed is never turned round: it gives that message, with any warning from rule 10 or 11.

## Other rules
- Each letter gets one word, so that all letters take the same number of rows, and a small code carries only some letters.
- The search refuses more than 4,194,304 possible words (colours to the power of rows). Its tables for that many take up to about 500 MB.
- The budget is counted in choices and not in seconds, so that the same command always gives the same key.
- A choice is one word put into a code that's being built. All the workers' choices count toward the budget.
- Only this run's own evidence makes a code the largest, and never a published result. Above 1,000 families, it doesn't try to rule out every larger code.
- When the backtracking ends, an audit has to agree before the code is called the largest. It puts no word into a code, so it isn't counted in the budget. It adds about a tenth to the time for 4 colours in 4 rows, and less for 2 rows.
- The last `--letters` counts. Colours on both sides of any of them are refused, even with other options between, or if it's written `--letters=TEXT`.
- There have to be at least two colours. A name is one word with no comma, and case doesn't matter.
- A letter is one printable Unicode character. One that the key only has in the other case is woven in that case.
- To clean a text is to drop every U+FE0E and U+FE0F, and then put it in NFC. `design` cleans the text of `--letters`, and refuses an invisible (default-ignorable) character that's left, by its number and with exit code 2. `weave` only cleans a message that the key can't weave as it is, and then treats it as if the cleaned text had been typed. A key is never cleaned, and may have invisible letters.
- A key or a pattern may begin with a byte-order mark. A no-break or other non-ASCII space doesn't separate colours. Every error, even about a command or an option, writes such a space or an invisible character by its number, as in `<U+00A0>`. A control or a direction mark is written as its bytes, as in `\x01`.
- A key is printed even if its code only has room for the start word, unless it's checked. If the letters from `--letters` don't fit, no key is printed.
- A key's words may be in any order, and the spare ones have to be comma-free too. A spare word in a loop is refused, unless it's the check word.
- A key is checked if it has the line `checked`, in small letters, anywhere below its colours. It's a bad key if it has two, or has no word besides the start.
- A checked key's bracelet ends with a check word, even if its message is empty. README.md says which word that is. If only that word is wrong or missing, any error from `read` has the word "check", even if the slip makes a second start word or leaves part of a word.
- `read` turns round a loop that only reads in reverse, unless rule 11 forbids it, and then the error says that a row may be wrong, or the loop may be backwards. For every loop that it refuses, it suggests `repair`. An error is always about the rows as they were typed.
- `repair` lists its repairs by row, then as change, take out and add, then in the order of the key's colours. Those that are read backwards follow all the others, in the same order. It gives only the first for each message. If there's none, the error says whether it tried one direction or both. A row that's missing after the last is before row 1, and so is the only row of a loop that's typed with none.
- The warning about the other direction comes before the output. It has the other message just as `read` would print it, with nothing escaped.
- A key that isn't checked spends no rows on guarding against mistakes, so a wrong row can give another message with no warning.
- The exit code is 1 if the letters don't fit, a checked key would have only the start, a message has a letter that the key lacks, `read` is given a loop that isn't a bracelet, or `repair` finds no repair. It's 2 for a bad argument, colour or key, and 3 if output or help was lost. A closed pipe ends it quietly with 141.
- If `read`, `weave` or `repair` can't write a notice or a warning, it stops there and prints nothing. The exit code is 3, or 141 for a closed pipe. An error that can't be written keeps its exit code, and `design` prints its key whatever becomes of standard error.
