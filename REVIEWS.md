# Reviews

## 2027-01-06, of commit 2c62c3e

**No bug found.** The gaps below are ones that README.md or NOTES.md already names, but they could hurt a knotter.

### What I tried
- `weave`, `read` and `repair` against my own model, on 18,000 drawn loops of 600 keys, with no difference. The keys had 1 to 8 rows a word, were checked or not, and had shuffled lines, CRLF and colours such as `start`, `checked` and `red` beside `reddish`. The loops were cut anywhere, typed either way, and had up to two slips or a spoiled check word.
- `design` at 58 sizes, up to the limit. Each code passed my own comma-free check. Each one that's called the largest has as many words as there are families, or as the known maximum. The slowest took 13 s.
- 144,515 printable characters as letters, odd colour names on a terminal, the smallest and largest budgets, empty input, bad UTF-8, a full or closed output, and a key or a chart piped into `read`.
- A key that's doubled, cut short, linked or piped, the 21 given cases, and test/largest.sh.

### For the owner to decide
Worst first. key.txt and checked.txt are README.md's keys.

1. **A loop that's typed backwards with a wrong row gets no repair, or a wrong one.** `read` takes either direction and sends you to `repair`, which only tries one. `repair checked.txt g b w r r r w r g r w b g r r r` is ED backwards, with its fifth row in blue. It prints just `Change row 2 to red: "DE"`, with no warning, so you'd unpick a good row. I took every wrong row in 25 short messages, backwards. Only wrong messages were listed for 48 of 1,224 with key.txt, and 2 of 1,524 with checked.txt. The ticket asked to leave `repair` alone. Should it mention repairs in the other direction?
2. **A checked bracelet with one wrong row can read as another message, if it's typed backwards.** `read checked.txt g g w g g b b b g w r w g r r r` is OY backwards, with row 12 in gold. It prints `-0`, with no warning. Typed forwards it's refused, but the error says to try the other direction, which leads to `-0`. It doesn't suggest `repair`, which finds OY. For the same reason, a good `-0` that's typed backwards is refused, though the ticket says to turn it round, and `weave` warns of neither. This affects 2 messages of two letters and 24 of three. It's the open question in NOTES.md, whose rule 11 says "always" with no word about direction.
3. **A checked key that has lost its last line still loads, and has other check words.** With `head -n -1 checked.txt` as the key, a good BEST FRIENDS is refused. `repair` then offers three changes that would spoil it, such as `Change row 27 to red: "BEST DRIENDS"`. With only the `checked` line lost, HI reads as `HIS`, with no warning. Should a key show that it's whole?
4. **With a key that isn't checked, a third of wrong rows give another message** (408 of those 1,224). `r r r g g w w g r w b r` is HI with row 5 in gold, and `repair key.txt` prints `Nothing to repair: ".I"`. Rarely, a wrong row is now taken for typing backwards: `read key.txt r r r g b b b w b r w g r w r g` is ZOE with row 9 in blue, and prints the notice and `EQ0`.
5. **A check word misses letters in the wrong order.** `read checked.txt r r r g r w b r r w w g w w b r` is HI with its letters swapped, and prints `IH`.

Two smaller things. `repair` took 15 s and about 900 MB for one wrong row in 20,000 checked letters, and both grow with the square, but no real bracelet is that long. And if standard error can't be written, `read` turns a loop round without its notice, and still exits with 0.

## 2027-01-07, of commit e8c888f

**Two small bugs,** both in how the command line reports a problem. I found none in the codes, bracelets or repairs. The last review's five gaps are still open.

### What I tried
- Rule 8, against builds of 3552841, a9443a7 and 346a665. With 1,128 of their keys, full of odd letters and colour names, 4,653 messages gave the same rows and read back the same.
- Every budget from 1 to 400, and 150 larger ones, at 18 sizes. Each code passed my own comma-free check, and no larger budget gave a smaller one. I also ran 64 sizes at the default budget, and 9 and 10 colours in 2 rows until the search ended, at the known maximums.
- Seven searches on one core, and under valgrind, which has no AVX-512. The keys were the same.
- 50 everyday names and messages, typed backwards, with keys of many other sizes than README.md's.
- Messages that look like options, repeated options, colours typed at a terminal, and slow, non-blocking or closed streams.

### Bugs
1. **An error about a command or an option hides an invisible character.** In bash, `design red blue -n 4 $'--checked\u200b'` prints `unknown option "--checked". Did you mean --checked?`, with the U+200B unseen inside the quotes. It should show `--checked<U+200B>`, since NOTES.md says that an error writes such a character by its number, as it does for a colour. A no-break space, which a command pasted from a web page may have, is hidden too: try `weave key.txt hi $'--rows\u00a0'` or `$'read\u00a0key.txt' r`.
2. **Help that can't be written exits with 101.** `--help > /dev/full` and `weave --help > /dev/full` print `The program couldn't write its standard output.` NOTES.md says that the code is 3 if output was lost, as it is for `weave key.txt hi > /dev/full`.

### For the owner to decide
1. **With two rows a word, NOTES.md's open question is about everyday messages.** It says "a few" loops, and README.md only calls it common with one row. Take ten.txt from `design red white blue gold pink teal mint navy lime cyan -n 2 --checked`. Typed backwards, 9 of my 50 good bracelets are refused, including the ticket's own BEST FRIENDS. With `design red white blue gold pink -n 2 --checked --letters TEXT`, it's 19 of the 47 that fit, such as LOVE. The error can't be trusted either: `read ten.txt r g c m w t m p w g` is LEO in the woven direction, with row 3 wrong. It says to try the other direction, which prints `DPF` with no warning. None of my messages met this with three rows or more. Should `design --checked` warn about short words, or that error suggest `repair`?
2. **A check word can have one letter that it never counts.** The last word in dictionary order adds nothing to the remainder, so its letter can be skipped or doubled unnoticed. With the key from `design red white blue -n 4 --checked`, that's W. `r r r w b r w b b w r w b r r w` is NOW with its W skipped and its check word intact, and `read` prints `NO`. It's Y for four colours in three rows. Only one wrong row is promised, but skipping a letter on the chart is an easy slip, and README.md doesn't name it.
3. **Text after `--letters` without quotes becomes colours.** `design red white blue -n 4 --letters MEET AT TEN > key.txt` exits with 0, and makes a key with threads called AT and TEN. `weave` takes a message without quotes, so it's a natural slip. Should `design` say which colours it used?
