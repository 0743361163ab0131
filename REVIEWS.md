# Reviews

## 2027-01-07, of 4c722cb
A second look, mostly at how an application's pace meets the server's. One bug, a hang that loses renders. I saw no wrong text or panic. The code hasn't changed since the review below, so its bug is still open.

### Bug: an application that answers each ask as it comes can hang, and lose its whole batch
**Input.** Send 100 batch renders of this, each with the numbers 0 to 29 as `ids` in `records`:

    {{for id in ids}}{{page(id)}}
    {{end}}

Then run the plainest loop, in one thread on a blocking socket: read a line, and if it's an ask, send its answer, a text of 20,000 bytes. So the application reads between any two answers, and holds none back.

**Right answer.** All 100 are done in about a second. README.md says to answer asks as they come, and allows 32 MiB "before you read anything", where this sends 20 KB between reads. The 60 MB of answers are well within the connection's memory. Batches does say "Keep reading while you send", but nothing says that reading between sends isn't enough, and it also happens without `batch`.

**What it did.** After about 37 MB of answers the application's send blocked, and neither side moved. Five minutes later the connection was reset, with no `error`. The application had seen none of the 100 end. With a second thread to send the same answers, all are done in 0.3 s.

| With that loop | All answers | Result |
|-|-|-|
| 100 renders of 15 such pages | 30 MB | done in 0.2 s |
| 100 renders of 30 | 60 MB | **hangs** |
| One render of 3,000, without `batch` | 60 MB | **hangs** |
| 100 statements of 500 rows, each a 1 KB record of which 60 characters are printed | 54 MB | **hangs** (0.9 s with two threads) |
| 1,000 renders of one 500 KB page | 500 MB | done in 6 s |

I waited for the reset only in the second row, and gave up on the other hangs after 5 to 10 seconds.

### For the owner to decide
README.md or NOTES.md allows each of these, but it could hurt a user. I saw each one.
1. **A cancel or an urgent render can wait for a whole batch that needs no answers.** I sent 20,000 batch letters of 1 KB with their `records`, then a cancel of the last and a render without `batch`, and read a letter every 10 ms. The canceled letter was sent in full and done, and the urgent render came after it, 203 s later. The sockets held only about 400 letters. With 50 rows in each letter, both took effect after 67 s. If each letter asks for a record, both are immediate. NOTES.md puts a batch render that can start before any later request, but README.md says "at once" of both.
2. **A batch can overload itself with small answers.** Of 300 batch statements that each ask for 1,000 records of 491 bytes, 24 failed as `overloaded`. With 2,000 records each, 189 did, and with 600, none. So did 117 of 500 letters that include one 65 KB fragment of 1,500 tags. Each is a small part of the connection's memory. README.md warns only of "large answers".
3. **One flawed reply loses every render on the connection, running or waiting.** It only takes a `NaN` in a value, as Python writes by default, a byte that isn't UTF-8, an answer over 4 MiB, or a `refuse` whose `reason` is missing or null. The `error` doesn't say which ask it was. A record that's too deep fails only its own render.
4. **A comment that lacks a brace silently swallows text, up to the end of the next tag.** `{{# a } Dear {{name}}, hi` is done with `, hi`. And a comment can't hold a tag: `{{# {{old}} }}x` prints ` }}x`.

### What else I tried
All on the built server.
- **Layout and tests:** 20,000 random documents built from a known answer, with comments, tags alone on a line or across lines, CRLF, and nested tests of numbers and texts. Half were fragments, and they went over eight connections in writes as small as a byte. Every text, and every failure's line and fragment, was right.
- **Requests:** fields in another order, unknown, repeated or deep ones, flawed records that are never used, and names that begin with a keyword.
- **Memory:** under `STET_MEMORY` of 768 MiB and 1 GiB, six of the heaviest 4 MiB lines on empty and full connections. Each was done or `overloaded`, and the peak was 536 MiB. 200,000 renders on one connection, with cancels and refusals, stayed at 4 MiB.
- **Pace:** 100,000 batch renders to a slow reader after a close, lines just under and over 32 KiB, six minutes in which every write ended inside a line, and 20,000 asks beside 100 long sums (10 s, against 0.4 s alone).
- **A restart** after SIGKILL with an ask open. The old answer is refused on a new connection.

## 2027-01-07, of 519a647
One bug, which is about time. I saw no wrong text, lost data or panic.

### Bug: a long document with a loop in a loop falls to one or two asks per round trip
**Input.** One render on a new connection, with the numbers 0 to 9,999 as `ids` in `records`:

    {{for id in ids}}{{for sku in order(id).lines}}{{product(sku).name}}
    {{end}}{{end}}

Answer `order` k with `{"lines":[10k, 10k+1, 10k+2]}`, and each `product` with a short `name`. Answer every ask 10 ms after it arrives, in the order asked, with any number under way at once, as an application with a database would. No answer is held back for another.

**Right answer.** It's done in a second or two. SPEC.md says that the server keeps rendering other parts while it waits, and there are always thousands of products whose keys it knows. The text is 207 KB, far from the limits on steps and memory. README.md lets work ahead stop at 8,192 pieces, but that limit doesn't call for this: the last three rows below have as many asks, under the same limit.

**What it did.** It was done after three and a half minutes. 24,140 of its 40,000 asks came while at most one other was open.

| With answers after 10 ms | Asks | Time |
|-|-|-|
| 2,000 orders | 8,000 | 0.2 s |
| 3,000 orders | 12,000 | 19 s |
| 10,000 orders | 40,000 | **210 s** |
| The same orders as five renders, one after another | 40,000 | 0.6 s |
| `{{sum(sum(product(s).price for s in order(id).lines) for id in ids)}}` | 40,000 | 1.5 s |
| One plain loop over 40,000 products | 40,000 | 0.5 s |

It depends on the order of the answers. When all open asks are answered together, the 10,000 orders take 20,480 round trips in the order asked, 13,739 shuffled, and 64 in reverse.

A branch in a loop does it too. With answers after 2 ms, `{{for id in ids}}{{if order(id).open}}Order {{id}}: {{customer(order(id).buyer).name}}` and a line break and `{{end}}{{end}}` takes 0.2 s for 3,000 open orders with different buyers, and 15 s for 10,000.

### For the owner to decide
Each of these is as README.md or NOTES.md says, but could hurt a user. I saw each one.
1. **Amounts that are sent as texts add up as numbers, but are tested as texts.** `{{if "9.00" > "10.00"}}`, `{{if "0.00"}}` and `{{if "0.00" != 0}}` all pass, without warning. So an invoice could demand a balance of "0.00". The example sends a price as a text, and only NOTES.md says how texts compare.
2. **A narrow column prints a smaller amount.** `right(money(12345.6, 2, ",", "."), 6)` is `12,345`, and the render is done. The ticket asks for the cut. Should an amount fail instead?
3. **A misspelled field in a test is silently false.** `sum(l.n for l in o.ls if l.taxbale)` is 0.
4. **Closing the sending side can lose a whole batch that needs no answers.** I sent 150 batch renders that each print a word and then take about a second over a sum, and one of plain text, and closed. The first 100 shared their turns, so none had more to send within ten seconds, and all 151 failed as `abandoned`. One alone is done.
5. **One document's answers fill the connection at about 28 MB of JSON.** A plain loop over 70,000 records, each of 20 short fields and 460 bytes, slowed to one or two asks at a time after about 32,000, and failed as `overloaded` after 60,000. README.md's invoice of 100,000 records only holds for much smaller ones.
6. **An ask does have a time limit if the connection is otherwise quiet.** After 5 minutes the connection closes, and its renders are lost. Limits says so, but Closing says that a render has no time limit while the sending side is open.

### What else I tried
All on the built server.
- **Amounts and columns:** 20,000 random expressions with `money` and `right` matched Python's fractions. Also the edges of exponents, places, widths and the 100 characters.
- **Order:** a document of 12,000 orders with branches, includes, columns and nested sums, answered in reverse and at random, with and without a refusal. Also the limit on steps with early and late answers, during which another render took at most 4 ms.
- **Odd text:** NUL, a byte order mark, CRLF, half surrogates, stray braces, tags in data, keys that differ only in spelling, and fragments that include each other.
- **The largest:** a line of just 4 MiB, 700,000 tags, 200,000 branches, 280,000 fields, values 100 to 2 million deep, expressions 96,000 deep that are refused midway, batches past both limits, and 32 MB sent before reading.
- **Callers:** an answer from another connection, repeated and late answers, a name used again after a cancel, a bad line among good ones, HTTP, 1,500 quick closes, busy and silent connections for over 5 minutes, and SIGTERM with asks open.
