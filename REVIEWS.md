# Reviews

## 2027-01-07, at 7931b6c
I found two bugs, and no leak or wrong result in a preview.

### Bugs
**1. A long preview takes minutes when the label table has few ids.** This makes a year of events for three
merchants, with 100,000 labels, 100,000 values and ten sums:

    import os, datetime as D
    n, ids = 100_000, 3
    t = lambda s: (D.datetime(2026, 1, 1) + D.timedelta(seconds=s)).isoformat() + "Z"
    os.makedirs("q/labels"); os.makedirs("q/features")
    open("q/catalog.csv", "w").write("feature,entity,delay\nx,u,1h\n")
    open("q/labels/t.csv", "w").write("u,label_time,label\n" + "".join(f"m{i % ids},{t(i * 313)},0\n" for i in range(n)))
    open("q/features/x.csv", "w").write("id,time,value\n" + "".join(f"m{i % ids},{t(i * 313)},{i % 97}.25\n" for i in range(n)))
    open("q/s.join", "w").write("labels t\nkey u\n" + "".join(f"add x window {w}d delay 1h take sum\n" for w in (1, 3, 7, 14, 30, 60, 90, 120, 180, 365)))

Then run `echo preview 100000 | tmp/main q q/s.join | wc -l`.
- It should take seconds. With `ids = 1000`, files of the same length take 1.6 s. SPEC.md speaks of a few rows,
  but `ROWS` has no limit, and the ticket on `near` shows a user counting empty windows over 2,000 rows.
- It took 152 s. Twice the rows take over three times as long: 1.0 s for `preview 5000`, 3.3 s for 10000 and
  10.6 s for 20000.

**2. An edit that isn't UTF-8 is accepted and saved with its letters replaced, and no warning.** Here the editor
writes Latin-1:

    printf 'labels fraud\nkey user_id\n' > z.join
    cat > ed.sh <<'END'
    printf '# caf\351\nadd user_card_spend window 7d delay 1h as co\373t\n' >> "$1"
    END
    printf 'edit\nsave\n' | VISUAL='sh ed.sh' tmp/main demo z.join

- It should refuse the edit without losing it, or at least warn. README.md and NOTES.md keep comments as they were
  written, and a spec's file with such bytes is refused: `it isn't UTF-8 text`.
- It printed `saved z.join` and exited with 0. The file has U+FFFD in place of the é of `café` and the û of
  `coût`, so the pipeline gets a column that the user didn't name.
- Piped commands do the same. Adding `as co\373t` and then `as co\351t` gives one column, since the second
  replaces the first.

### For the owner to decide
I saw each of these. Most look deliberate, but could hurt a user.
- **Should a saved spec count as saved once its file is gone?** Type `save`, delete the file from elsewhere, and
  type `quit`. The shell doesn't ask, sets nothing aside and exits with 0, though it had the only copy.
- **Should a save after `discard` need `force`?** If one feature has left the catalog, the whole file opens as a
  draft. `discard`, `labels`, `key` and `save` then overwrite it with no columns, and don't ask.
- **Should `add` say when it replaces a column?** `add x window 7d delay 1h take sum`, and then the same with
  `ends label-7d` for the week before, both get the name `x_sum_7d`. Only the unchanged count shows that this
  week's column has gone.
- **Should a piped script that never saves exit with 0?** It does, and its changes are dropped without a word.
- **Should `near` give a value that was corrected to empty?** With `5` and then an empty value at the same stamp,
  `newest` takes the empty one as the correction, but `near` gives `5`.
- **May a column have the name of another of the label table's columns?** Only the key, `label` and `label_time`
  are refused, so `as amount` is accepted beside a label table that has `amount`.
- **Which one column is the limit for ten measured against?** On a million values, ten columns of mixed kinds take
  about as long as one `sum`. They took 2.3 to 2.5 times as long as one `newest` with values of 77 digits
  (0.4 s against 0.16 s), and about twice as long with floats.
- **Should an edit that's cut off be left with the other unsaved work?** If the terminal closes while the editor is
  open, what was written there is in `tmp-*-draft.join`, and not in the files that README.md names.

### What I tried
- 1,500 random data folders against a separate model, with 126,000 cells of all six kinds, with and without
  `near`. They had ties, nanoseconds around each edge, zones, exponents, quoted and blank ids, BOMs and CR LF. All
  agreed.
- Odd times and numbers, control characters, repeated headers and rows, files cut short, and unclosed quotes.
- Specs with a BOM, CRs or odd spaces, reached through a link, or changed during the session, and the program
  piped into itself.
- On a terminal: completion, pastes, typing ahead, Ctrl-C in the editor, SIGTERM, and closing the terminal.
- A million values, a number of a million digits, 100,000 features, and a spec of 50,000 columns. Each took under
  a second.
