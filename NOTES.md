# Notes

## Rules that must always hold
1. My spec never has a column whose window ends later than the label time minus its delay.
2. Any window that ends after the label time is flagged, whether I typed it, edited it or opened it.
3. A preview never shows me a value that's stamped after its row's label time, by however little, even with `near`.
4. A column's result depends only on the rows of its id that are stamped inside its own window, with `near` or without.
5. I only get a nearest value if I ask for `near`, and it's always one of that row's id, from that column's feature.
6. Completion only offers me features whose entity is my spec's key.
7. No two columns share a name, and adding, changing or removing one never changes another.
8. A spec that I save reads back as the same spec, comments included, and no comment is ever read as a command.
9. Letters that I wrote are never saved as other letters.
10. A refused command, a refused or empty edit, a failed save or a stopped preview never costs me work.

## Other rules
These are the ones that neither SPEC.md nor README.md gives.

### Names and changes
- Names are single words. A duration is at most 3700000d, which is longer than all of the years 0 to 9999.
- Unless a column's name is its feature's own, it can't be the key, `label` or `label_time`. It may be another
  feature's. The spaces that it can't have are Unicode's white space and the zero-width U+200B and U+FEFF, so an
  aggregate of a feature whose name has one needs `as`.
- An `add` is refused if its name is already a column of another feature. So is an edit or a file that has a name twice.
- `remove`, given a feature whose columns all have other names, is refused and lists them.
- A change of key or label table is refused while it would strand a column. With no columns, a table that lacks the
  key's column clears the key.
- A summary such as `3 features` counts columns.

### Refusals and warnings
- A column's refusal gives its name. A line that can't be read has no column yet, so it's refused as a typo. It's
  flagged as a leak too if it has a word such as `label+2h`, or a negative delay with no `ends` between it and the next
  `take`, `as` or the line's end.
- A command that isn't UTF-8 is refused even if it's a comment, and any leak in it is still flagged. At the prompt, that
  goes for all that one Enter submits, even if the bad letter was rubbed out. It isn't added to the history.
- An edit that isn't UTF-8 or has U+FFFD gets a message for each such line, apart from the editor's notes. A command
  may have U+FFFD.
- The names that can get a warning are a column's own feature, then `_count_`, `_sum_`, `_mean_`, `_min_` or `_max_`,
  then a duration. The warning comes once each time the column's `add`, an edit or an opened file is accepted.
- A warning is one line on standard error, and changes neither the result nor the exit code.
- Control characters in names, values and comments are printed as U+FFFD, even tabs, and the file keeps them. The
  prompt shows `?` or leaves them out.

### Previews
- A preview takes the first rows of the label table. Ids are compared exactly, and a blank one matches nothing.
- Of two values with the same stamp, `newest` and `near` give the one that's later in the file. The other kinds use both.
- A number is an optional sign, at least one digit with at most one point, and an optional `e` or `E` with an optional
  sign and one to three digits. Anything else, even a space, fails the preview with its file and line, but only inside
  the window of a `sum`, `mean`, `min` or `max` for a sampled row.
- A mean's halves are rounded away from zero. Results are printed with no exponent, plus sign, needless zeros or `-0`.
  A count of no rows shows `0`, and any other kind shows `-`.
- A nearest value's distance is from its stamp to the window's closer edge. It's printed as it's written, and needn't
  be a number. It may be stamped at the label time, and nothing says that an id has later values.
- A time with no zone, or with a digit other than 0 after the ninth of its fraction, fails the preview if it's in a
  sampled row or among a sampled id's values. So does a label time in a leap second. A value in one counts as stamped a
  second later.
- Against a million values, previewing five rows with ten columns of one feature takes at most twice as long as with
  one, unless values have thousands of digits.
- A long preview takes at most three times as long with one id or a few as with 1,000, for every kind, with or without
  `near`, and in any order of rows.

### Text, edits and saves
- A `newest` column that has its feature's name is written with neither `take` nor `as`, and any other with both.
- A line whose first word begins with `#` is a comment, and is kept as it was written. One with no `labels`, `key` or
  `add` line below it stays at the end, after any columns that are added later. One that's typed or piped as a command
  is ignored. Blank lines are dropped, and a `#:` with an indent is a comment and not a note.
- Clearing the key removes its comments, and `warning: replaced` gives a line without its comments. A change to
  comments alone is unsaved work.
- Only LF and CR LF end a line, and CRs at a comment's end count as its line end. A comment is refused if it has
  another line end inside it, such as a lone CR or U+2028, since the pipeline might read what follows as a line.
- An edit or an opened file is accepted or refused whole. While refused text is kept as a draft, changes and saves are
  refused, until `edit` mends it or `discard` gives it up.
- An edit is empty if it has nothing but blank lines and the editor's notes. It's refused, and neither becomes a draft
  nor replaces one. One with only comments isn't empty, and an empty file opens.
- A save needs a label table and a key. It doesn't overwrite a file that has changed since it was read, unless it's
  `save force`. There's no autosave.

### Leaving
- On a terminal with line editing, leaving with unsaved work asks first, and Ctrl-C stops only a preview, however often
  it's pressed. In a pipe or on a dumb terminal, leaving doesn't ask.
- Work is set aside at every ending without a yes, including Ctrl-C or Ctrl-D at the question and a closed pipe. A spec
  that was built by piped commands isn't, though a refused edit is. The files are private. The shell says where they
  are, or prints the text if it can't write them, and its exit code isn't 0.
- While `preview`, `show`, `features`, `history` or `help` runs, those files already exist, and they're removed if the
  shell carries on. So if it's too busy to notice a signal, or its terminal has stalled, it's killed with its work set
  aside, but doesn't say where. That's 5 s after the signal, or at a second Ctrl-C that's ending the shell.
- No copy is kept during a change, so SIGTERM waits for a terminal that's holding up a change's reply, as it does at
  the prompt.

### Starting, pipes and history
- The catalog and the label tables' columns are read once, at the start. A preview reads its files anew.
- The exit code is 2 if the catalog, the labels folder or the spec's file can't be read at the start. It's 2 as well if
  the spec's file is catalog.csv, or is a CSV file in labels/ or features/ or a link to a file there, since a save would
  overwrite it. That includes a label table that's skipped, but not a file outside the data folder that one links to.
- A label table's header won't do if it can't be read, or lacks `label_time` or `label`. A table that's skipped counts
  as unknown. A link that's refused counts as a file that can't be read.
- Piped commands carry on after one is refused, so a later `save` saves what was accepted.
- Piped input that's only blank lines counts as no input. A spec with no features passes the check, since it can be
  saved.
- Every command that runs, typed or piped, is added to joinspec/history in `$XDG_STATE_HOME` or ~/.local/state. If that
  can't be done, the shell warns once and carries on.
