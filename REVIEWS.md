# Reviews

## 2027-01-07, of cdb2ade

I found no wrong verdict, wrong figure or panic. I found one bug, which is slowness in large groups.

### What I tried
- 6,000 generated files of up to 12 pools and 12 companies, with keys, circles, faults and awkward
  names, against a separate exact solver. The verdicts, tables, CSV rows, exit codes and rules that
  mark up a markup all agreed, and `--csv` put the rest of the report on standard error.
- About 70 odd files: number formats, invisible characters, line endings, encodings and broken rules.
- group.rules and keys.rules cut at every byte, a file given twice, a link, a pipe, the export fed
  back in, and standard streams that were closed or full.
- Large groups: blended keys, step-down charges, 2,000 cost centres, a ring of 50,000 and a hub.

### Bug 1: a large group that blends keys takes minutes
Input: 60 pools and 1,000 companies, in a file of 111 KB. Each pool charges all the other pools and
the companies by a blend of three keys, whose weights are the size of real ones, such as 8019003.47.

    awk -v P=60 -v C=1000 'BEGIN { for (i = 1; i <= P + C; i++) {
      print (i <= P ? "pool" : "company") " A" i
      print "key turnover: A" i " " (i * i * 7919003 % 899999963 + 100000) "." (i * 37 % 90 + 10)
      print "key assets: A" i " " (i * i * 5915587 % 899999963 + 100000)
      print "key headcount: A" i " " (i * i * 37 % 1999 + 5) "." i % 10
      if (i <= P) {
        print "rule t" i ": 40% of A" i " by turnover plus 5%"
        print "rule a" i ": 30% of A" i " by assets plus 5%"
        print "rule h" i ": 30% of A" i " by headcount plus 5%"
    } } }' > blend.rules
    tmp/main --csv blend.rules > shares.csv

Right answer: the same rows, in seconds. On the same machine, a textbook exact solver (one thread,
with GMP) wrote the same bytes in the times below. It also solved with markups, and reduced every
share. README.md recommends blending keys, and says that 100 pools that all charge each other and 100
companies take about 10 seconds, with no word that blending can make that minutes.

What the program did: it gave the right rows, after printing nothing for this long.

| Pools (P) | Companies (C) | recharge | The other solver |
|-|-|-|-|
| 60 | 300 | 91 s | 9 s |
| 100 | 100 | 209 s | 41 s |
| 60 | 1,000 | 282 s | 19 s |

On similar files, the report took as long as `--csv`. With just one key, 100 pools and 100 companies
took 27 s, so this machine may be slower than README.md's. The ticket's size, 8 pools and 40
companies, took 0.2 s with three keys.

### For the owner to decide
These aren't bugs, and all but the last are in NOTES.md. Each could hurt a user, and each exits with 0.

1. **Equal shares are exported unequally, with no message.** Three thirds are 33.34, 33.33 and 33.33,
   where the ticket's words give 33.33 each. The total is then 100.00, but among equals it's always
   the company declared first that pays more (open question 1). About one generated cost in six had a
   figure moved.
2. **Names that look alike are different companies.** A key with both encodings of `Zürich` and one
   other company, each of weight 1, charges Zürich two thirds. `UK` and `"UK "` get a row each too.
   Both have to be declared, but then nothing warns of a double charge.
3. **A name can be a spreadsheet formula.** `company =1+1` is exported as `IT,=1+1,100.00` (open
   question 2).
4. **Two slips can change who pays.** If a company is named `200`, then `key k: UK 1,200 5` gives it
   83.33%. If `Shop` and `"Shop # 2"` both exist, then `to Shop # 2 plus 5%` charges Shop, with no markup.
5. **Warnings can be lost.** If standard error is full or closed, `--csv` still writes its rows.
6. **A file that's cut short can pass.** If its last line, `key k: UK 60, FR 22.5`, is cut after
   `FR 2`, then FR gets 3.23% in place of 27.27%. The only sign is that the file has no last line break.

## 2027-01-07, a second review, of a25ff5c

The code is the same as above, so bug 1 and the owner's six points are still open. I found no wrong
verdict, wrong figure or panic. I found one more bug, which is slowness on a different kind of file.

### What I tried
- 5,000 generated files of up to 30 pools, with their lines shuffled, against a separate model of the
  whole text of `--splits` and the report. It all agreed: the split tables, the "markups add" line,
  which error each cost is blamed on, and the wording, rules and order of errors and warnings. A
  runaway circle's "at least N%" was never too high.
- About 45 odd files: Persian, Hebrew, Hindi and Japanese names, curly quotes, other countries' ways
  of writing numbers, misspelt keys, merge conflicts, and a circle that only just settles.
- 22 odd command lines and file names, slow non-blocking pipes on each standard stream, and output
  that hits a file size limit part way.
- Large files: tiers of pools, cost centres that charge back, random sparse circles, 300 keys on one
  pool, 50,000 rules on one pool, 100,000 names on a line, 100,000 mistakes and a 100,000-digit share.
  Besides bug 2, two were slow: 500 pools that each charge three others at random (88 s), and 2,000
  cost centres that each charge back by a key of their own (98 s and 1.4 GB). I don't count those,
  since I didn't show that they could be quicker, and README.md warns of large circles.

### Bug 2: a group in tiers takes minutes, though the same lines in reverse take under a second
Input: 8 service pools charge 8 divisions by headcount. Each division charges its 8 departments, and
each department its 8 cost centres. Each cost centre charges 1% back to each service pool, and the
rest to one of 40 companies. That's 592 pools in 156 KB, written from the top down, with no markups
and no blended keys.

    awk -v F=8 -v S=8 'BEGIN {
      for (c = 0; c < 40; c++) print "company C" c
      for (s = 1; s <= S; s++) print "pool S" s "\nrule s" s ": 100% of S" s " by k0"
      for (i = 1; i <= F + F*F + F*F*F; i++) {
        print "pool P" i "\nkey k" int((i - 1) / F) ": P" i " " (i * i * 37 % 199 + 5)
        if (i <= F + F*F) { print "rule p" i ": 100% of P" i " by k" i; continue }
        print "rule p" i ": " 100 - S "% of P" i " to C" i % 40
        for (s = 1; s <= S; s++) print "rule p" i "-" s ": 1% of P" i " to S" s
    } }' > tiers.rules
    tmp/main --csv tiers.rules > shares.csv             # about 2 minutes
    tac tiers.rules | tmp/main --csv - > reversed.csv   # 0.4 s, and the same rows once sorted

Right answer: the same rows, in a second or two. The program itself finds them that quickly when the
lines are reversed, and README.md says that lines may come in any order. A plain exact solver in
Python, which wasn't told of the tiers, wrote the same bytes in 3 s. Nothing in README.md's Size
section would tell a user that this group is slow, when a larger one like it isn't.

What the program did: it gave the right rows, after printing nothing for this long. Up to three runs
shared the machine's four cores.

| Pools under each (F) | Service pools (S) | Pools in all | recharge | The Python solver |
|-|-|-|-|-|
| 7 | 8 | 407 | 38 s | 2 s |
| 8 | 8 | 592 | 116 s, and 136 s on a second run | 3 s |
| 10 | 10 | 1,120 | no rows when I stopped it at 560 s | 9 s |
| 8 | 7 | 591 | 0.8 s | 4 s |
| 10 | 8 | 1,118 | 2.6 s | 8 s |

For the 592 pools, the report took as long as `--csv`. With one 92% mistyped as 91%, it took 80 s to
report the leak. Reversing the lines is no cure for a user, since it reverses the report too.

### For the owner to decide
These follow from the notes, so they aren't bugs. Each changes who pays, and exits with 0 and no warning.

7. **A slip in a key's name drops that line's members.** After `key headcount: UK 60, FR 30`, the line
   `key Headcount: DE 10` starts a second key, and a key may go unused. So a rule by headcount charges
   UK 66.67 and FR 33.33, and DE has no row, where 60.00, 30.00 and 10.00 were meant. A misspelt pool
   or company is caught. Should a key that no rule uses get a warning?
8. **A point between thousands is read as a decimal point.** `key k: UK 1.200, FR 800`, as it's written
   in much of Europe, charges UK 0.15 where 60.00 was meant. `1,200`, `1'200` and `1 200` are refused.
   The program can't tell this from a real 1.2, but `--splits` does show the weight as it was read.
