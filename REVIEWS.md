# Reviews

## 2027-01-07, at 76fdd00
One small bug, in the folder that to-csv writes to. No value was lost or changed in a round trip,
and there was no panic and no wrong comparison.

### Bug
**1. An empty folder that's given to to-csv loses its group, and so who may read it changes.**

    $ mkdir -m 2770 shared; chgrp staff shared    # staff isn't my own main group
    $ grantsheets to-csv sample/grants.json shared

- Right answer: the sheets are in my folder, which is still `drwxrws--- staff`, or else the run is
  refused. README.md offers an empty folder as the output, and doesn't say that it's replaced.
- What it did: it exited with 0 and no message. The folder is a new one, `drwxr-x---`, in my main
  group, with files of `rw-r--r--`. So staff are locked out, and my main group, which had no access,
  can read the grants. A folder with mode 750 loses its group too.
- Likewise, `mkdir e; cd e; grantsheets to-csv ../grants.json ../e` exits with 0, but leaves the
  shell in a deleted folder. `ls` shows nothing, and `to-json .` says `no such file or folder`.

### For the owner to decide
Each of these was seen. They follow README.md and NOTES.md, or those don't say, but could hurt.

1. **Should a sheet that's cut short be refused?** A grants.csv with the headings
   `id,title,amountAwarded,currency` that stops at `G1,Roof,125`, in the middle of 12500, gives an
   award of 125 with no currency, and exit 0. NOTES.md allows short rows. A sheet that's missing,
   such as fundingOrganization.csv, isn't noticed either. Only `compare` would show these.
2. **Should a formula after a semicolon be guarded?** The title `Roof;=1+1;` is written with no mark
   or quotes. A reader that splits at `;`, as spreadsheets do in many countries, gets the cell
   `=1+1`. That was seen with Python's reader, as no spreadsheet was at hand. Nor is there a mark if
   a space or a line feed comes before the `=`. The ticket asks for neither.
3. **Should a row with a `#` but a blank `id` be reported, if that `#` is in use?** Two grants that
   share the id G1 get the `#`s 1 and 2. A further row of grants.csv with just the `#` 2 and an
   amount becomes a third grant, with no id, and exit 0. It's so for inner lists too. The opposite
   slip, an `id` with no `#`, is reported.
4. **Should a heading such as `budget/2026` be questioned?** With `id,budget/2025,budget/2026`, the
   rows `G1,,20` and `G2,10,` give `"budget": ["20"]` and `"budget": ["10"]`. The years are gone,
   with exit 0. README.md says to quote such names, but nothing warns someone who forgets.
5. **Should a list with no home be mentioned?** After recipientOrganization.csv is renamed to
   recipients.csv, a row for `GB-CHC-00777`, meant for `GB-CHC-000777`, adds a second recipient with
   exit 0. README.md names this gap.
6. **Should more rows that aren't grants be caught?** A row of totals with `Total` in its `id` cell
   becomes a grant. So does a repeated row of headings, if all the columns are text.
7. **Should sheets that change during a run stop it?** When a folder of 60,000 grants was swapped
   for a newer one in to-json's first 20 ms, the JSON had the old titles and the new recipients,
   with exit 0.
8. **Should `compare` escape the codes that a terminal may act on?** It prints U+009B, U+009D and
   U+202E in a value as they are, even to a terminal, so an applicant's text might hide or disguise
   a line. The report of problems escapes such codes.
9. **Should long numbers that are rounded be marked?** `"1234567890123456789"` to
   `"1234567890123450000"`, and `"+441530000000"` to `"4.4153E+11"`, are listed as changed, but
   without `[digits lost]`.
10. **Is the memory for blank cells acceptable?** 30,000 grants that each have two payments keyed by
   date, over ten years, are 2 MB of JSON. They make 110 MB of sheets, which take 4 GB to read back.
   A sheet with one grant and a million blank rows of 41 columns takes 2.2 GB.

### What else was tried
- 20,000 drawn packages, with clashing and very long names, odd ids, apostrophes and risky
  characters. Each went through the round trip, had its cells checked for formulas, and was compared
  with its sheets after their rows and columns were shuffled, and again after they were damaged.
- The sample cut at every byte, and 6,000 damaged copies of it against Python's JSON parser.
- Links, pipes into itself, one folder inside another, a sheet twice, names that aren't UTF-8, kills
  while writing, two runs at once and a limit on file size.
- 300 MB of JSON, 200,000 columns, 5,000 sheets and 500,000 problems. No run took over 5 s.

### What's called proved
Four slips were planted together in a scratch copy, and `stet prove` still passed: any two numbers
count as equal, a JSON side is replaced by an empty object, a change shows the old value as the new,
and `compare`'s exit code is dropped. The tests weren't run on that copy. README.md called more of
`compare` proved than that allows, so the next commit corrects it.

## 2027-01-07, a second look, at 2cc108b
This looked mainly at sheets that people make by hand, at disk errors and at the largest inputs. It
found one small bug. The bug and the questions above are still open.

### Bug
**1. A sheet with its list's exact name isn't the list's home if that name has a hyphen, a space or
an accent. So a mistyped id silently adds an item.** Run `to-json` on these three sheets:

    grants.csv        id
                      G1
    site-visits.csv   id,site-visits/0/id,site-visits/0/cost
                      G1,V-01,100
    changes.csv       id,site-visits/0/id,site-visits/0/cost
                      G1,V-1,150

- Right answer: exit 1, with `changes.csv, row 2, column B: this row has no parent`. README.md says
  that you can add sheets, and that "the sheet named after the list" is its home. Rule 7 in NOTES.md
  says that another sheet never adds an item to such a list.
- What it did: it exited with 0 and no message. G1 has two visits, `V-1` at 150 and `V-01` at 100. A
  blank id in changes.csv adds a visit too. It's the same for `site visits` and `bénéficiaires`.
- Good sheets can be refused as well. With just grants.csv, and a site-visits.csv that has
  `id,site-visits/0/id,site-visits/0/tags/0` and `G1,V-01,roof`, it says that the row has no parent,
  as `there is no grants[id "G1"]/site-visits[id "V-01"]`. That's the visit which the row adds.
- The slip is caught if the file is called site_visits.csv, as to-csv would call it. NOTES.md gives
  that spelling for the names of new sheets, but nothing says that a user's own sheet needs it. No
  name of only ASCII letters, digits and `_` is affected.

### For the owner to decide
Each of these was seen, and all but the last exit with 0 and no message. They follow README.md and
NOTES.md, or those don't say, but could hurt.

1. **Should a row with more cells than headings be reported, even if the extra ones are blank?**
   Under `id,title,amountAwarded,currency,awardDate,note`, the row `G1,Roof,12,500,GBP,2026-03-01,`
   has `12,500` typed without quotes. It gives an award of 12, in the currency `"500"`, with the
   date `"GBP"`. The slip is only caught if the row's last cell is filled.
2. **Should a user's own `#` column turn the checks off?** People often number rows under that
   heading. In a grants.csv with `#,id,amountAwarded`, the rows `1,G1,500`, `2,G1,5000` and
   `Total,,5500` become three grants, worth 11,000. Without that column, the conflict and the row of
   totals are both reported.
3. **Should a leftover copy of a sheet be mentioned?** If a private description is cleared in
   grants.csv, and an older `grants (1).csv` is still in the folder, the description is in the JSON.
4. **Should rows for one grant repeat, or disagree about, an item with no id?** Say that grants.csv
   has a row for each of G1's two recipients, and both have the same `plannedDates/0/startDate`. G1
   then gets those planned dates twice. If two rows give different dates, both are kept, with no
   conflict. NOTES.md has this rule, but README.md doesn't warn of it.
5. **Should an id of only spaces or control characters count as blank?** A row of totals whose `id`
   cell holds one space becomes a grant. So does a Ctrl-Z, or a run of zero bytes, after the last
   line of grants.csv.
6. **Should a package.csv that's saved with semicolons be refused?** `title;license` over
   `Our grants;CC-BY` gives the one field `"title;license"`, so the JSON has no title or licence.
7. **Should README.md qualify "Sorting makes no difference"?** A hand-made themes.csv with
   `id,themes/0` has a row for each word. Once it's sorted, `compare` with its earlier JSON says
   `changed ["youth","music"] to ["music","youth"]`. Order does count in such a list, but README.md
   also says that sorting never shows as a difference. to-csv never writes such a sheet.

### What else was tried
- 30,000 drawn folders of hand-made sheets, with lists in lists, `:json` items, `#` and mixed types.
  The 12,802 that were refused had as many problems once their rows were shuffled, and each version
  in a conflict was in the cell that was named. The rest went to JSON, to sheets and back unchanged,
  and `compare`'s verdicts matched a check in Python. Sorting showed as a difference only in folders
  with a list of something other than objects, as in question 7. Nothing panicked.
- 795 runs of the three commands, with one file call made to fail in each. The output was always
  whole or absent, and never absent after a run that said it had worked. In nine, the exit code was
  3 though the whole output was there.
- Closed and full standard output, `..` after a link, 250-byte names, several umasks, a limit of 32
  open files, odd names for sheets, and a pipe or a folder with a sheet's name.
- A million grants took 8 s to sheets, 19 s back and 21 s to compare, in up to 8.4 GB. 2.2 GB of
  JSON, with one sheet as large, took 7 to 11 s each way. One grant with 100,000 items, lists nested
  97 deep, 20,000 sheets and 10,000 clashing sheet names each took under 7 s.

What README.md calls proved wasn't checked again.
