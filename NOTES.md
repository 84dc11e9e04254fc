# Notes

## Rules that must always hold
1. No word of a code that I'm offered appears across two of its words laid end to end.
2. Wherever my bracelet is cut, reading it in the woven direction gives the message that I wove, from its start.
3. The start word never stands for a letter, and a bracelet has it exactly once.
4. A code is called the largest possible only if there's no larger one.
5. The search stays within its budget, and gives me the best code that it found.
6. `read` never guesses: it only prints a message if the rows are exactly its bracelet. A loop that reads as typed gives that message, and is never turned round. One that only reads in reverse is turned round, and I'm told so, unless rule 11 forbids it. Any other is refused.
7. A key that's printed loads as the same key.
8. Every key that I've already given away still loads, and weaves and reads all that it did, with the same rows and messages.
9. A key from `--letters TEXT` always weaves that TEXT.
10. I'm warned of what the other direction says exactly when that's a different message. `repair` warns me even if the loop doesn't read forwards.
11. With a checked key, one row in the wrong colour never gives me another message without a warning, whichever way I type it. In the woven direction, it's always refused.
12. Reordering a key's lines, or giving a spare word a letter, changes none of its bracelets.
13. If one wrong, extra or missing row stops my bracelet from reading in the woven direction, `repair` lists my message when I type it that way. If it reads in neither direction, `repair` lists my message whichever way I type it. Every repair gives the message beside it, in the direction that it says.

## Other rules

### Designing
- The search refuses more than 4,194,304 possible words (colours to the power of rows). Its tables for that many take up to about 500 MB.
- The budget counts the choices of all the workers, and not seconds, so the same command always gives the same key. The audit makes no choices, and isn't counted.
- Only this run's own evidence makes a code the largest, and never a published result. Above 1,000 families, it doesn't try to rule out every larger code.
- The last `--letters` counts. Colours on both sides of any of them are refused, even with other options between, or if it's written `--letters=TEXT`.
- An invisible (default-ignorable) character that's left in the text of `--letters` after cleaning is refused by its number, ahead of any other that can't be a letter.
- A key is printed even if its code only has room for the start word, unless it's checked. If the letters from `--letters` don't fit, no key is printed.

### Keys and patterns
- There have to be at least two colours. A name is one word with no comma, and case doesn't matter.
- A letter is one printable Unicode character. A key that's loaded may have invisible ones.
- A key's words may be in any order, and the spare ones have to be comma-free too. A spare word in a loop is refused, unless it's the check word.
- The line `checked` is in small letters. It's a bad key if it has two, or is checked and has no word besides the start.
- A checked key's bracelet ends with a check word even if its message is empty.
- A key or a pattern may begin with a byte-order mark. A no-break or other non-ASCII space doesn't separate colours.

### Reading and repairing
- An error from `read` is about the rows as they were typed, and for every loop that it refuses, it suggests `repair`. If the loop reads in reverse but rule 11 forbids turning it round, the error says that a row may be wrong, or the loop may be backwards.
- If only the check word is wrong or missing, any error from `read` has the word "check", even if the slip makes a second start word or leaves part of a word.
- `repair` lists its repairs by row, then as change, take out and add, then in the order of the key's colours. Those that are read backwards are in the same order. If there's none, the error says whether it tried one direction or both. The only row of a loop that's typed with none goes before row 1.
- The warning about the other direction comes before the output. It has the other message just as `read` would print it, with nothing escaped.

### Errors and exit codes
- Every error, even about a command or an option, writes a non-ASCII space or an invisible character by its number, as in `<U+00A0>`. A control or a direction mark is written as its bytes, as in `\x01`.
- The exit code is 1 if the letters don't fit, a checked key would have only the start, a message has a letter that the key lacks, `read` refuses a loop, or `repair` finds no repair. It's 2 for a bad argument, colour or key, and for a character of `--letters` that can't be a letter.
- The exit code is 3 if output, help, a notice or a warning was lost. If any of those was lost to a closed pipe, the program ends quietly with 141.
- If `read`, `weave` or `repair` loses a notice or a warning, it stops there and prints nothing. So `repair` then gives 3, even if it has no repair to list. An error that can't be written keeps its exit code, and `design` prints its key whatever becomes of standard error.
