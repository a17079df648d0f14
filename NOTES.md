# Notes

## Open questions
- **Who declares a feature's delay?** The spec could mean the engineer or the catalog. Both do here:
  the engineer gives a delay with each feature, and it can't be less than the catalog's.
- **What does a window give?** The spec names no sums or averages, so the preview shows the newest
  value that's stamped inside the window.
- **Does a flagged feature stay in the spec?** No. It's flagged as a leak and refused, since a window
  that ends after the label time also ends after the label time minus its delay.
- **Do times finer than a nanosecond matter?** Digits after the ninth are dropped, so a value that's less
  than a nanosecond after its label can be previewed. Such times could be refused instead.
- **Should an edit that's saved empty be called off, as in git?** Here it empties the spec, with no undo.
- **Should a save keep the file's comments?** Here it drops them, and only `edit` warns of that.
- **May data files be links to somewhere else?** A link that leads out of the data folder is refused, so a
  folder of links into a cache, as DVC can make, can't be used.
- **Should one bad label table stop the shell from starting?** It does, even a stray `fraud copy.csv`. It
  could be skipped with a warning instead.

## Rules that must always hold
1. My spec never has a feature whose window ends later than the label time minus its delay.
2. Any window that ends after the label time is flagged, whether I typed it, edited it or opened it.
3. A preview never shows me a value that's stamped after its row's label time.
4. Completion only offers me features whose entity is my spec's key.
5. A spec that I save reads back as the same spec.
6. A refused command, a refused edit or a failed save never costs me work.

## Other rules
- A feature appears once. Adding it again changes its window, and a file that has it twice is refused.
- A change of key or label table is refused while it would strand a feature. With no features, a table
  that lacks the key's column clears the key.
- An edit or an opened file is accepted or refused whole. Refused text is kept as a draft, and changes
  and saves are refused until `edit` mends it or `discard` gives it up.
- A line that can't be read is refused as a typo. It's flagged as a leak too if it has a word such as
  `label+2h`, or a negative delay with no `ends` after it.
- Control characters in names and values are printed as U+FFFD. The prompt shows `?` or leaves them out.
- Lines that begin with `#` are comments. They aren't part of the spec, so a save drops them.
- Only LF and CR LF end a line. A comment is refused if it has another line end inside it, such as a lone
  CR or U+2028, since the pipeline might read what follows as a line.
- A save needs a label table and a key. It doesn't overwrite a file that has changed since it was
  read, unless it's `save force`.
- On a terminal with line editing, leaving with unsaved work asks first, and Ctrl-C stops a preview.
- In a pipe or on a dumb terminal, leaving doesn't ask. Whenever the shell ends without a yes, as it also
  does at Ctrl-C or Ctrl-D at the question, a closed terminal or pipe, or SIGTERM, a refused edit goes to a
  private file in the temporary folder. So does an unsaved spec, unless the commands were piped. The shell
  says where, or prints the text if that fails, and its exit code isn't 0.
- Piped commands carry on after one is refused, so a later `save` saves what was accepted.
- Piped input that's only blank lines counts as no input, so it checks the saved spec. A spec with no
  features passes that check, since it can be saved.
- The exit code is 2 if the catalog, a label table's header or the spec's file can't be read at the start.
  It's 2 as well if the spec's file is catalog.csv, or is a CSV file in labels/ or features/ or a link to a
  file there, since a save would overwrite it.
- The catalog and the label tables' columns are read once, at the start. A preview reads its files anew.
- A preview takes the first rows of the label table. Ids are compared exactly, and a blank one matches
  nothing. Of two values with the same stamp, the one that's later in the file wins.
- Times are compared to the nanosecond. One with no zone fails the preview if it's in a sampled row or
  among a sampled id's values. So does a label time in a leap second. A value in one counts as stamped a
  second later.
- Names are single words. A duration is at most 3700000d, which is longer than all of the years 0 to 9999.
- Every command that runs, typed or piped, is added to joinspec/history in `$XDG_STATE_HOME` or
  ~/.local/state. If that can't be done, the shell warns once and carries on.
