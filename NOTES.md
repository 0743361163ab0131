# Notes

## Open questions
There are none.

## Rules that always hold
1. **Order.** My document reads the same whatever order I answer the asks in, and if it fails, it fails at the same place for the same reason. Its text reaches me in reading order, once, as soon as every hole before it is filled.
2. **Endings.** Every render ends exactly once, as done or failed, whether it started or not, and is never called done with text missing.
3. **Asks.** I'm never asked for data that only a branch that isn't taken, a sum's skipped item or an unused name would need, and never asked twice for the same thing in one render.
4. **Waiting.** A slow answer holds up only the text that depends on it, and the rest of the document carries on. Neither a slow answer nor a slow expression holds up my other renders.
5. **Includes.** A fragment that includes itself, directly or through others, fails that render alone, and I'm told the loop.
6. **Privacy.** One render's data never appears in another's text.
7. **Batches.** Batch renders start in the order sent, each as soon as it can. Waiting changes only when one starts, and never its text, what it may ask for or where it fails.
8. **Amounts.** Amounts are exact, and a total counts each of its amounts once. Nothing is rounded unless I ask, and then by at most half of the last place. No amount is ever printed with some of it cut off.
9. **Columns.** Every column that's printed is exactly as wide as I asked, and no character is split.
10. **Room.** Text that has been sent takes up none of my connection's room.
11. **Steps.** A document that's within the limit on steps never stops working ahead because of that limit. One that fails before the limit is within it, even if what follows its failure would pass it.
12. **Pace.** Reading slowly never hangs my connection, or keeps a cancel waiting for a batch.

Rules 1 and 4 give way to the limits in README.md: a render that's canceled, left unanswered, abandoned or out of memory stops wherever it has got to, and work ahead of a hole is bounded.

## Other rules that a user would notice

### Requests and asks
- A line that isn't a request, even an empty one, closes the connection. So does an answer to an ask that was never made, or a render whose name is in use. A request's unknown fields are ignored.
- A line may have a carriage return before its line feed, and that counts toward a waiting render's size.
- Asks are numbered from 1 for the whole connection. A second answer or refusal for an ask is ignored, and so is one for a render that has ended.
- Keys are told apart by spelling, so `7`, `7.0` and `"7"` are three asks. A key that's worked out is spelled as it would print, so `p(6.0 + 1)` asks for `7.0`.
- A render that's going to fail may ask for things after the failure, until it knows of that failure.
- A record that's too deep, repeats a field or has too long a number fails the render as `bad_answer`, where it's first used.
- Half a surrogate pair in a JSON text is read as U+FFFD.

### Turns and closing
- A batch render that can start does so before any later request is acted on, and before other renders work ahead into the room. After that, the batch and the other renders have every second turn while both have work, but the batch has none while its own lines, or cancels, are still coming in.
- Once the sending side is closed, a render fails as `unanswered` as soon as it can do no more without an answer, even while others are busy. Until then it may still send asks, which count as messages.
- On SIGTERM, renders get about three seconds to finish, and a batch goes on starting in that time. Then their connection is closed, with an `error` if it was waiting and with a reset if it was busy.

### Syntax
- A template or a fragment is parsed whole, so a syntax error fails it even in a branch that isn't taken, and none of its own text is sent.
- The words `true false null not and or if else for in with include end` can't name a variable or a record.
- A quoted text in a tag has no escapes, and ends at the next quote.
- A `-` directly before a number is part of its spelling, and parentheses change nothing, so `(-1e2)` prints `-1e2` and `-(1e2)` prints `-100`.
- A test can't be an operand, and no field can follow a function or a closing parenthesis that isn't a key's. Both are `syntax` errors.
- A test that's nested over 256 deep is a `syntax` error, and the parentheses that its first operand begins with count too.

### Blocks and tests
- A fragment that includes itself fails as soon as the second include is reached, even if the data would end the recursion. One in a branch that isn't taken is never reached, and does no harm.
- A loop over anything but a list fails the render, even null, so a misspelled field can't give an invoice with no lines.
- Numbers compare by exact value, and so do texts that count as numbers. Other texts compare by code point. Comparing by value fails the render if an exponent has over 15 digits. Other values of different kinds are unequal. Ordering anything else fails the render, and so does `==` on two lists or two objects.
- Comparisons, `not`, `and` and `or` take no steps of their own, and a sum doesn't count toward the limit on nesting.

### Amounts and columns
- A text counts as a number by its spelling alone, however long it is and whatever made it. So `money(0, 2, ",", ".")` doesn't pass a test, `money(1234, 0, ".", ",")` counts as 1.234, and `left(left("12 High Street", 2), 1)` fails because it would cut the amount 12.
- An operand of the wrong type or size is its operation's failure, so `null + b` waits for `b`, and fails as `refused` if that is. An operation checks its arguments from left to right, then for a zero divisor, and then its result's size. So a column's `x` has to be printable even if the width is 0.
- A minus sign and a decimal point count toward a number's 100 characters. A number that's spelled with more in a tag is a `syntax` error, even as an operand, but in a text only its size when written out counts. For `money`, it's the rounded number that has to fit, and not the text.
- `places` and `width` go by value, so `2.0` and `"2"` are whole. One that's too long to be an operand, such as `1e200`, fails as `limit`.
