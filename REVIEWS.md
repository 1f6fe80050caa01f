# Reviews

## 2027-01-07, of cdb2ade

I found no wrong verdict, wrong figure or panic. I found one bug, which is slowness in large groups.

### What I tried
- 6,000 generated files of up to 12 pools and 12 companies, with keys, circles, faults and awkward
  names, against a separate exact solver. The verdicts, tables, CSV rows, exit codes and rules that
  mark up a markup all agreed, and `--csv` put the rest of the report on standard error.
- About 70 odd files: number formats, invisible characters, line endings, encodings and broken rules.
- group.rules and keys.rules cut at every byte, a file given twice, a link, a pipe, the export fed
  back in, and standard streams that were closed or full.
- Large groups: blended keys, step-down charges, 2,000 cost centres, a ring of 50,000 and a hub.

### Bug 1: a large group that blends keys takes minutes
Input: 60 pools and 1,000 companies, in a file of 111 KB. Each pool charges all the other pools and
the companies by a blend of three keys, whose weights are the size of real ones, such as 8019003.47.

    awk -v P=60 -v C=1000 'BEGIN { for (i = 1; i <= P + C; i++) {
      print (i <= P ? "pool" : "company") " A" i
      print "key turnover: A" i " " (i * i * 7919003 % 899999963 + 100000) "." (i * 37 % 90 + 10)
      print "key assets: A" i " " (i * i * 5915587 % 899999963 + 100000)
      print "key headcount: A" i " " (i * i * 37 % 1999 + 5) "." i % 10
      if (i <= P) {
        print "rule t" i ": 40% of A" i " by turnover plus 5%"
        print "rule a" i ": 30% of A" i " by assets plus 5%"
        print "rule h" i ": 30% of A" i " by headcount plus 5%"
    } } }' > blend.rules
    tmp/main --csv blend.rules > shares.csv

Right answer: the same rows, in seconds. On the same machine, a textbook exact solver (one thread,
with GMP) wrote the same bytes in the times below. It also solved with markups, and reduced every
share. README.md recommends blending keys, and says that 100 pools that all charge each other and 100
companies take about 10 seconds, with no word that blending can make that minutes.

What the program did: it gave the right rows, after printing nothing for this long.

| Pools (P) | Companies (C) | recharge | The other solver |
|-|-|-|-|
| 60 | 300 | 91 s | 9 s |
| 100 | 100 | 209 s | 41 s |
| 60 | 1,000 | 282 s | 19 s |

On similar files, the report took as long as `--csv`. With just one key, 100 pools and 100 companies
took 27 s, so this machine may be slower than README.md's. The ticket's size, 8 pools and 40
companies, took 0.2 s with three keys.

### For the owner to decide
These aren't bugs, and all but the last are in NOTES.md. Each could hurt a user, and each exits with 0.

1. **Equal shares are exported unequally, with no message.** Three thirds are 33.34, 33.33 and 33.33,
   where the ticket's words give 33.33 each. The total is then 100.00, but among equals it's always
   the company declared first that pays more (open question 1). About one generated cost in six had a
   figure moved.
2. **Names that look alike are different companies.** A key with both encodings of `Zürich` and one
   other company, each of weight 1, charges Zürich two thirds. `UK` and `"UK "` get a row each too.
   Both have to be declared, but then nothing warns of a double charge.
3. **A name can be a spreadsheet formula.** `company =1+1` is exported as `IT,=1+1,100.00` (open
   question 2).
4. **Two slips can change who pays.** If a company is named `200`, then `key k: UK 1,200 5` gives it
   83.33%. If `Shop` and `"Shop # 2"` both exist, then `to Shop # 2 plus 5%` charges Shop, with no markup.
5. **Warnings can be lost.** If standard error is full or closed, `--csv` still writes its rows.
6. **A file that's cut short can pass.** If its last line, `key k: UK 60, FR 22.5`, is cut after
   `FR 2`, then FR gets 3.23% in place of 27.27%. The only sign is that the file has no last line break.
