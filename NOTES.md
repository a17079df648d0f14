# Notes

## Open questions
- SIGTERM should "always" set work aside, but nothing may be left behind while the prompt is up. So if a stalled
  terminal is holding up the prompt itself, or a change's reply, the shell only sets its work aside and ends once the
  terminal moves again or closes. A SIGKILL before then loses it. Should a copy be kept at the prompt too?

## Rules that must always hold
1. My spec never has a column whose window ends later than the label time minus its delay.
2. Any window that ends after the label time is flagged, whether I typed it, edited it or opened it.
3. A preview never shows me a value that's stamped after its row's label time, by however little, even with `near`.
4. Completion only offers me features whose entity is my spec's key.
5. A spec that I save reads back as the same spec, comments included, and no comment is ever read as a
   command.
6. A refused command, a refused edit or a failed save never costs me work.
7. An empty edit never costs me work.
8. A column's result depends only on the rows of its id that are stamped inside its own window.
9. No two columns share a name, and adding, changing or removing one never changes another.
10. A spec that was accepted before columns had names is still accepted, and previews and saves as it did.
11. `near` changes no column's result, and a preview without it gives no nearest value.
12. A nearest value is always one of that row's id, from that column's feature.
13. Stopping a preview never costs me work.
14. Letters that I wrote are never saved as other letters.

## Other rules
- The engineer declares each column's delay, which is at least the catalog's for its feature.
- A column that's flagged as a leak is refused.
- Each `add` line makes one column, and a feature may have many. Its options come in the order `ends`, `take`,
  `as`. A summary such as `3 features` counts columns.
- Without `as`, a `newest` column has its feature's name, and any other is named like `spend_sum_7d`. Unless a
  name is its feature's own, it can't be the key, `label` or `label_time`. It may be another feature's.
- Unless a name is its feature's own, it can't have a space or a line end of any kind: Unicode's white space, such
  as U+00A0 or U+2028, or the zero-width spaces U+200B and U+FEFF. So an aggregate of a feature whose name has one
  needs `as`.
- A name that's its own feature's, then `_count_`, `_sum_`, `_mean_`, `_min_` or `_max_`, then a duration, gets a
  warning if its column has another kind or length. That's once each time its `add`, an edit or an opened file is
  accepted. A warning goes to standard error, and changes neither the result nor the exit code.
- Adding a name again changes that column in place, unless it's a column of another feature, which is refused.
  So is an edit or a file that has a name twice. If an `add` without `as` replaces a column with a different one, a
  warning gives the old line, without its comments.
- `remove` takes a column's name, and completes those. Given a feature whose columns all have other names, it's
  refused, and lists them.
- A column's refusal gives its name. A line that can't be read has no column yet, so its refusal doesn't.
- A `newest` column that has its feature's name is written with neither `take` nor `as`, and any other with both.
- `newest` gives the newest value in the window. The other kinds use each of the id's rows there, even rows with
  the same stamp. `count` counts them all, and `sum`, `mean`, `min` and `max` skip those with an empty value.
- A number is an optional sign, at least one digit with at most one point, and an optional `e` or `E` with an
  optional sign and one to three digits. Anything else, even a space, fails the preview with its file and line,
  but only inside the window of a `sum`, `mean`, `min` or `max` for a sampled row.
- Results are exact, except that a mean is rounded to six places, with halves away from zero. They're printed
  with no exponent, plus sign, needless zeros or `-0`.
- A preview says how many rows a result used, and their newest stamp. With none, it shows `-`, or `0` for a count.
- With `near`, which comes last, a line that says `no value in the window` goes on to give the id's value that's
  nearest to the window, if there is one. Its distance is from its stamp to the closer edge. Of two that are
  equally near it gives the newer, and of two with the same stamp, the one that's later in the file.
- A nearest value is printed as `newest` prints it, and needn't be a number. Empty values are passed over, and so
  are those stamped after the label time. One that's stamped inside the delay, or at the label time, can be given.
  Nothing says that an id has later values.
- Against a million values, previewing five rows with ten columns of one feature takes at most twice as long as
  with one, unless values have thousands of digits.
- A long preview takes at most three times as long with one id or a few as with 1,000, for every kind, with or without
  `near`, and in any order of rows.
- A change of key or label table is refused while it would strand a column. With no columns, a table
  that lacks the key's column clears the key.
- An edit or an opened file is accepted or refused whole. Refused text is kept as a draft, and changes
  and saves are refused until `edit` mends it or `discard` gives it up.
- An edit with nothing but blank lines and the editor's notes is refused. The spec and any draft stay as
  they were, and it doesn't become a draft. One with only comments isn't empty, and an empty file opens.
- A line that can't be read is refused as a typo. It's flagged as a leak too if it has a word such as
  `label+2h`, or a negative delay with no `ends` between it and the next `take`, `as` or the line's end.
- A command that isn't UTF-8 is refused, even a comment, and any leak in it is still flagged. At the prompt, that
  goes for all that one Enter submits, even if the bad letter was rubbed out. It isn't added to the history.
- An edit is refused for each line that isn't UTF-8 or has U+FFFD, apart from the editor's notes. Its draft has U+FFFD
  in those places. A command or an opened file may have U+FFFD.
- Control characters in names and values are printed as U+FFFD. The prompt shows `?` or leaves them out.
- A line whose first word begins with `#` is a comment. In an opened file or an accepted edit, it belongs to
  the first `labels`, `key` or `add` line below it. With no such line, it stays at the end, after any columns
  that are added later. A comment that's typed or piped as a command is ignored.
- `show`, `edit` and `save` give comments directly above their line, as they were written and in the same
  order. CRs at a comment's end count as its line end. Blank lines are dropped. `show` replaces control
  characters, even tabs, and the file keeps them.
- Changing a line keeps its comments. Removing a column or clearing the key removes its comments too. A
  change to comments alone is unsaved work.
- Lines that begin with `#:`, with no indent, are the editor's notes, and are never kept.
- Only LF and CR LF end a line. A comment is refused if it has another line end inside it, such as a lone
  CR or U+2028, since the pipeline might read what follows as a line.
- A save needs a label table and a key. It doesn't overwrite a file that has changed since it was
  read, unless it's `save force`.
- On a terminal with line editing, leaving with unsaved work asks first, and Ctrl-C stops only a preview,
  however often it's pressed.
- In a pipe or on a dumb terminal, leaving doesn't ask. Whenever the shell ends without a yes, as it also
  does at Ctrl-C or Ctrl-D at the question, a closed terminal or pipe, or SIGTERM, a refused edit goes to a
  private file in the temporary folder. So does an unsaved spec, unless the commands were piped. The shell
  says where, or prints the text if that fails, and its exit code isn't 0.
- While `preview`, `show`, `features`, `history` or `help` runs, those files already exist, and they're removed if the
  shell carries on. So if it's too busy to notice a signal, or its terminal has stalled, it's killed with its work
  set aside, but doesn't say where. That's 5 s after the signal, or at a second Ctrl-C that's ending the shell.
- There's no autosave.
- Piped commands carry on after one is refused, so a later `save` saves what was accepted.
- Piped input that's only blank lines counts as no input, so it checks the saved spec. A spec with no
  features passes that check, since it can be saved.
- The exit code is 2 if the catalog, the labels folder or the spec's file can't be read at the start.
  It's 2 as well if the spec's file is catalog.csv, or is a CSV file in labels/ or features/ or a link to a
  file there, since a save would overwrite it. That includes a label table that's skipped.
- A label table is skipped if its name isn't one word, or its header can't be read or lacks `label_time` or
  `label`. Each gets one `warning:` line at the start, which doesn't change the exit code. It then counts as
  an unknown table.
- A link that leads out of the data folder, or out of labels/ or features/, is refused, as a file that can't
  be read. A label table that's such a link can't be the spec's file, but what it leads to isn't a data file.
- The catalog and the label tables' columns are read once, at the start. A preview reads its files anew.
- A preview takes the first rows of the label table. Ids are compared exactly, and a blank one matches
  nothing. Of two values with the same stamp, `newest` gives the one that's later in the file.
- Times are compared to the nanosecond. One with no zone, or with a digit other than 0 after the ninth of
  its fraction, fails the preview if it's in a sampled row or among a sampled id's values. So does a label
  time in a leap second. A value in one counts as stamped a second later.
- Names are single words. A duration is at most 3700000d, which is longer than all of the years 0 to 9999.
- Every command that runs, typed or piped, is added to joinspec/history in `$XDG_STATE_HOME` or
  ~/.local/state. If that can't be done, the shell warns once and carries on.
