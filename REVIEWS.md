# Reviews

## 2027-01-07, at 7931b6c
I found two bugs, and no leak or wrong result in a preview.

### Bugs
**1. A long preview takes minutes when the label table has few ids.** This makes a year of events for three
merchants, with 100,000 labels, 100,000 values and ten sums:

    import os, datetime as D
    n, ids = 100_000, 3
    t = lambda s: (D.datetime(2026, 1, 1) + D.timedelta(seconds=s)).isoformat() + "Z"
    os.makedirs("q/labels"); os.makedirs("q/features")
    open("q/catalog.csv", "w").write("feature,entity,delay\nx,u,1h\n")
    open("q/labels/t.csv", "w").write("u,label_time,label\n" + "".join(f"m{i % ids},{t(i * 313)},0\n" for i in range(n)))
    open("q/features/x.csv", "w").write("id,time,value\n" + "".join(f"m{i % ids},{t(i * 313)},{i % 97}.25\n" for i in range(n)))
    open("q/s.join", "w").write("labels t\nkey u\n" + "".join(f"add x window {w}d delay 1h take sum\n" for w in (1, 3, 7, 14, 30, 60, 90, 120, 180, 365)))

Then run `echo preview 100000 | tmp/main q q/s.join | wc -l`.
- It should take seconds. With `ids = 1000`, files of the same length take 1.6 s. SPEC.md speaks of a few rows,
  but `ROWS` has no limit, and the ticket on `near` shows a user counting empty windows over 2,000 rows.
- It took 152 s. Twice the rows take over three times as long: 1.0 s for `preview 5000`, 3.3 s for 10000 and
  10.6 s for 20000.

**2. An edit that isn't UTF-8 is accepted and saved with its letters replaced, and no warning.** Here the editor
writes Latin-1:

    printf 'labels fraud\nkey user_id\n' > z.join
    cat > ed.sh <<'END'
    printf '# caf\351\nadd user_card_spend window 7d delay 1h as co\373t\n' >> "$1"
    END
    printf 'edit\nsave\n' | VISUAL='sh ed.sh' tmp/main demo z.join

- It should refuse the edit without losing it, or at least warn. README.md and NOTES.md keep comments as they were
  written, and a spec's file with such bytes is refused: `it isn't UTF-8 text`.
- It printed `saved z.join` and exited with 0. The file has U+FFFD in place of the é of `café` and the û of
  `coût`, so the pipeline gets a column that the user didn't name.
- Piped commands do the same. Adding `as co\373t` and then `as co\351t` gives one column, since the second
  replaces the first.

### For the owner to decide
I saw each of these. Most look deliberate, but could hurt a user.
- **Should a saved spec count as saved once its file is gone?** Type `save`, delete the file from elsewhere, and
  type `quit`. The shell doesn't ask, sets nothing aside and exits with 0, though it had the only copy.
- **Should a save after `discard` need `force`?** If one feature has left the catalog, the whole file opens as a
  draft. `discard`, `labels`, `key` and `save` then overwrite it with no columns, and don't ask.
- **Should `add` say when it replaces a column?** `add x window 7d delay 1h take sum`, and then the same with
  `ends label-7d` for the week before, both get the name `x_sum_7d`. Only the unchanged count shows that this
  week's column has gone.
- **Should a piped script that never saves exit with 0?** It does, and its changes are dropped without a word.
- **Should `near` give a value that was corrected to empty?** With `5` and then an empty value at the same stamp,
  `newest` takes the empty one as the correction, but `near` gives `5`.
- **May a column have the name of another of the label table's columns?** Only the key, `label` and `label_time`
  are refused, so `as amount` is accepted beside a label table that has `amount`.
- **Which one column is the limit for ten measured against?** On a million values, ten columns of mixed kinds take
  about as long as one `sum`. They took 2.3 to 2.5 times as long as one `newest` with values of 77 digits
  (0.4 s against 0.16 s), and about twice as long with floats.
- **Should an edit that's cut off be left with the other unsaved work?** If the terminal closes while the editor is
  open, what was written there is in `tmp-*-draft.join`, and not in the files that README.md names.

### What I tried
- 1,500 random data folders against a separate model, with 126,000 cells of all six kinds, with and without
  `near`. They had ties, nanoseconds around each edge, zones, exponents, quoted and blank ids, BOMs and CR LF. All
  agreed.
- Odd times and numbers, control characters, repeated headers and rows, files cut short, and unclosed quotes.
- Specs with a BOM, CRs or odd spaces, reached through a link, or changed during the session, and the program
  piped into itself.
- On a terminal: completion, pastes, typing ahead, Ctrl-C in the editor, SIGTERM, and closing the terminal.
- A million values, a number of a million digits, 100,000 features, and a spec of 50,000 columns. Each took under
  a second.

## 2027-01-07, at c27bdb8
A second review, of what the first left out. I found one more bug, and no leak or wrong result. The code hasn't
changed, so the two bugs above are still open.

### Bug
**3. Pressing Ctrl-C twice at a busy preview ends the shell, and the unsaved spec is lost.** This makes five million
values of one id, in no order:

    import os, datetime as D
    n = 5_000_000
    t = lambda s: (D.datetime(2026, 1, 1) + D.timedelta(seconds=s)).isoformat() + "Z"
    os.makedirs("q/labels"); os.makedirs("q/features")
    open("q/catalog.csv", "w").write("feature,entity,delay\nx,u,1h\n")
    open("q/labels/t.csv", "w").write(f"u,label_time,label\nm,{t(30_000_000)},0\n")
    open("q/features/x.csv", "w").write("id,time,value\n" + "".join(f"m,{t(i * i * 7919 % 31_000_003)},1\n" for i in range(n)))
    open("q/s.join", "w").write("labels t\nkey u\n")

On a terminal, run `tmp/main q q/s.join`, and type `add x window 3d delay 1h as mine` and `preview near`. The preview
takes 3 s. Press Ctrl-C after 2 s, and since nothing happens, again 0.4 s later.
- The prompt should come back, or at least the spec should be set aside. NOTES.md says that Ctrl-C stops a preview,
  and that whenever the shell ends without a yes, an unsaved spec goes to a file in the temporary folder.
- The shell died of SIGINT, with no question, no message and no `joinspec-spec-*.join`. It did so in all five tries
  where the first press came between 1.5 and 2.5 s. One press alone works, but took 1.5 s. With a million values it
  died in one try of four.
- It needs neither `near` nor large files if the terminal is behind, as on a stalled SSH link. I ran `preview 2000`
  on 2,000 labels, stopped reading the terminal, and pressed Ctrl-C twice, 0.5 s apart. That lost the spec in three
  tries of three. So did a terminal that took 2 kB a second, though not one that took 10 kB.
- SIGTERM and a closed terminal can lose it too, and NOTES.md names both. With `n = 20_000_000` the preview takes
  13 s, and either of them at 7 s left no file. Nor did SIGTERM while the terminal was stalled.

### For the owner to decide
I saw each of these, and none breaks a written rule.
- **Should a default name follow its column in the editor?** `edit` shows `window 7d … take sum as x_sum_7d`. Change
  `7d` to `30d`, and a 30-day sum is accepted as `x_sum_7d`, with no warning.
- **Should checking a saved spec have its own flag?** It depends on empty input. In `… | while read f; do joinspec
  data $f; done`, the first run reads the other names as commands, so a second spec that leaks is never opened. With
  only a comment as input, a spec that doesn't exist gives exit code 0.
- **Should the check pass a spec whose feature has no file?** It does, and so does `save`.
- **Should a paste stop at a refused line?** Paste a good `add`, one that leaks, `save` and `quit`. The leak is
  flagged, but the spec is saved without that column and the exit code is 0. Piped commands give 1 after a refusal.
- **Should `save` look at the catalog again?** If a feature's delay is raised from 1h to 6h during a session,
  `delay 1h` is still accepted, previewed and saved. The next start refuses that file.
- **Should the shell say when an edit changed nothing?** An editor that returns at once, as `code` does without
  `--wait`, looks like an accepted edit. What's saved there later goes to a `tmp-*-draft.join` that nothing reads.
- **Should Ctrl-\ set work aside?** During a preview it ends the shell, and the unsaved spec is lost.

### What I tried
Apart from the above, these all behaved, or were refused with a reason.
- Ctrl-C once, twice and held down, SIGTERM and a closed terminal, while a preview read, sorted and printed. Also
  closing the terminal at the question, on a dumb terminal, and with both a draft and an unsaved spec.
- In tmux: a long `LEAK:` message at 80 columns, Ctrl-Z at the prompt and in vim, pasted commands, and completing
  or searching for names with capitals, accents, CJK, `$`, `^` or `!`.
- CSV files in Latin-1, or with CR line ends, stray quotes, NULs, blank lines, ragged rows or unnamed columns. A pipe
  and a folder among the label tables.
- Saving to a missing folder, a dangling link, a hard link, /dev/null, and long or non-UTF-8 names. Eight sessions
  saving one file at once, five times: exactly one saved each time, and the file was that one's.
- Editors that are missing, delete the file or read the piped commands, odd values of `TMPDIR` and `XDG_STATE_HOME`,
  and a full or closed standard output.
- 4,000 piped `add` lines (1.2 s), and a history of a million lines (0.4 s to start). If the history's last line is
  cut short, the next command is joined to it, which spoils only that entry.
