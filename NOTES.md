# Notes

## Open questions
There are none.

## Rules that must always hold
1. My spec never has a feature whose window ends later than the label time minus its delay.
2. Any window that ends after the label time is flagged, whether I typed it, edited it or opened it.
3. A preview never shows me a value that's stamped after its row's label time, by however little.
4. Completion only offers me features whose entity is my spec's key.
5. A spec that I save reads back as the same spec, comments included, and no comment is ever read as a
   command.
6. A refused command, a refused edit or a failed save never costs me work.
7. An empty edit never costs me work.

## Other rules
- The engineer declares each feature's delay, which is at least the catalog's.
- A feature that's flagged as a leak is refused.
- A window gives the newest value that's stamped inside it.
- A feature appears once. Adding it again changes its window, and a file that has it twice is refused.
- A change of key or label table is refused while it would strand a feature. With no features, a table
  that lacks the key's column clears the key.
- An edit or an opened file is accepted or refused whole. Refused text is kept as a draft, and changes
  and saves are refused until `edit` mends it or `discard` gives it up.
- An edit with nothing but blank lines and the editor's notes is refused. The spec and any draft stay as
  they were, and it doesn't become a draft. One with only comments isn't empty, and an empty file opens.
- A line that can't be read is refused as a typo. It's flagged as a leak too if it has a word such as
  `label+2h`, or a negative delay with no `ends` after it.
- Control characters in names and values are printed as U+FFFD. The prompt shows `?` or leaves them out.
- A line whose first word begins with `#` is a comment. In an opened file or an accepted edit, it belongs to
  the first `labels`, `key` or `add` line below it. With no such line, it stays at the end, after any features
  that are added later. A comment that's typed or piped as a command is ignored.
- `show`, `edit` and `save` give comments directly above their line, as they were written and in the same
  order. CRs at a comment's end count as its line end. Blank lines are dropped. `show` replaces control
  characters, even tabs, and the file keeps them.
- Changing a line keeps its comments. Removing a feature or clearing the key removes its comments too. A
  change to comments alone is unsaved work.
- Lines that begin with `#:`, with no indent, are the editor's notes, and are never kept.
- Only LF and CR LF end a line. A comment is refused if it has another line end inside it, such as a lone
  CR or U+2028, since the pipeline might read what follows as a line.
- A save needs a label table and a key. It doesn't overwrite a file that has changed since it was
  read, unless it's `save force`.
- On a terminal with line editing, leaving with unsaved work asks first, and Ctrl-C stops a preview.
- In a pipe or on a dumb terminal, leaving doesn't ask. Whenever the shell ends without a yes, as it also
  does at Ctrl-C or Ctrl-D at the question, a closed terminal or pipe, or SIGTERM, a refused edit goes to a
  private file in the temporary folder. So does an unsaved spec, unless the commands were piped. The shell
  says where, or prints the text if that fails, and its exit code isn't 0.
- There's no autosave.
- Piped commands carry on after one is refused, so a later `save` saves what was accepted.
- Piped input that's only blank lines counts as no input, so it checks the saved spec. A spec with no
  features passes that check, since it can be saved.
- The exit code is 2 if the catalog, the labels folder or the spec's file can't be read at the start.
  It's 2 as well if the spec's file is catalog.csv, or is a CSV file in labels/ or features/ or a link to a
  file there, since a save would overwrite it. That includes a label table that's skipped.
- A label table is skipped if its name isn't one word, or its header can't be read or lacks `label_time` or
  `label`. Each gets one `warning:` line at the start, which doesn't change the exit code. It then counts as
  an unknown table.
- A link that leads out of the data folder, or out of labels/ or features/, is refused, as a file that can't
  be read. A label table that's such a link can't be the spec's file, but what it leads to isn't a data file.
- The catalog and the label tables' columns are read once, at the start. A preview reads its files anew.
- A preview takes the first rows of the label table. Ids are compared exactly, and a blank one matches
  nothing. Of two values with the same stamp, the one that's later in the file wins.
- Times are compared to the nanosecond. One with no zone, or with a digit other than 0 after the ninth of
  its fraction, fails the preview if it's in a sampled row or among a sampled id's values. So does a label
  time in a leap second. A value in one counts as stamped a second later.
- Names are single words. A duration is at most 3700000d, which is longer than all of the years 0 to 9999.
- Every command that runs, typed or piped, is added to joinspec/history in `$XDG_STATE_HOME` or
  ~/.local/state. If that can't be done, the shell warns once and carries on.
