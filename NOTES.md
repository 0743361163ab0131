# Notes

## Open questions
- Should a batch that passes the limits on waiting renders (100,000, or 128 MiB) be made to wait, rather than have the rest fail as `overloaded`? They fail, as README.md says, since a cancel behind them mustn't wait. That goes for short letters that need no answers too.

## Rules that always hold
1. My document reads the same whatever order I answer the callbacks in. If it fails, it fails at the same place, for the same reason.
2. Text reaches me in reading order, once, as soon as every hole before it is filled.
3. I'm never asked for data that only a branch that isn't taken, a sum's skipped item or an unused name would need, and never asked twice for the same thing in one render.
4. A slow answer holds up only the text that depends on it. The rest of the document, and my other renders, carry on.
5. A fragment that includes itself, directly or through others, fails that render alone, and I'm told the loop.
6. One render's data never appears in another's text.
7. Every render ends exactly once, as done or failed, whether it started or not, and is never called done with text missing.
8. Waiting in a batch changes only when a render starts, never its text, what it may ask for or where it fails.
9. A batch render is never left waiting when it could start, and none starts before an earlier one that's still waiting.
10. Text that has been sent takes up none of my connection's room.
11. Amounts are exact. Nothing is rounded unless I ask, and then by at most half of the last place.
12. A total counts each of its amounts once.
13. No expression holds up my other renders, however long it takes.
14. Every column that's printed is exactly as wide as I asked, and no character is split.
15. A document that's within the limit on steps never stops working ahead because of that limit.
16. No amount is ever printed with some of it cut off.
17. Reading slowly never hangs my connection, or keeps a cancel waiting for a batch.

Rules 1 and 4 give way to the limits in README.md: a render that's canceled, left unanswered, abandoned or out of memory stops wherever it has got to, and work ahead of a hole is bounded.

## Other rules that a user would notice
- A fragment that includes itself fails as soon as the second include is reached, even if the data would end the recursion. One in a branch that isn't taken is never reached, and does no harm.
- A batch render that can start does so before any later request is acted on, and before other renders work ahead into the room.
- A batch and the other renders have every second turn while both have work. The batch has none while its own lines, or cancels, are still coming in.
- A waiting render's line counts as it was sent, up to its line feed, so a carriage return before that counts too.
- Once the sending side is closed, a render fails as `unanswered` as soon as it can do no more without an answer, even while others are busy. Until then it may still send asks, which count as messages.
- An ask has no time limit of its own. An application that can't answer one refuses it, or cancels the render.
- A repeated answer, or one for a render that has ended, is ignored. Asks are numbered from 1 for the whole connection.
- A line that isn't a request, an answer to an ask that was never made, or a render whose name is in use closes the connection. A request's unknown fields are ignored.
- A template or a fragment is parsed whole, so a syntax error fails it even in a branch that isn't taken, and none of its own text is sent.
- A record that's too deep, repeats a field or has too long a number fails the render as `bad_answer`, where it's first used.
- A document that fails before the limit on steps is within that limit, even if what follows its failure would pass it.
- A render that's going to fail may ask for things after the failure, until it knows of that failure.
- Keys are told apart by spelling, so `7`, `7.0` and `"7"` are three asks. A key that's worked out is spelled as it would print, so `p(6.0 + 1)` asks for `7.0`.
- A text counts as a number by its spelling alone, however long it is and whatever made it. So `money(0, 2, ",", ".")` doesn't pass a test, and `money(1234, 0, ".", ",")` counts as 1.234.
- Numbers compare by exact value, and so do texts that count as numbers. Other texts compare by code point. Comparing by value fails the render if an exponent has over 15 digits. Other values of different kinds are unequal. Ordering anything else fails the render, and so does `==` on two lists or two objects.
- A loop over anything but a list fails the render, even null, so a misspelled field can't give an invoice with no lines.
- An operand of the wrong type or size is its operation's failure, so `null + b` waits for `b`, and fails as `refused` if that is. An operation checks its arguments from left to right, then for a zero divisor, and then its result's size.
- A minus sign and a decimal point count toward the 100 characters. For `money`, it's the rounded number that has to fit, and not the text.
- `places` and `width` go by value, so `2.0` and `"2"` are whole. One that's too long to be an operand, such as `1e200`, fails as `limit`.
- A text that's cut to something spelled as a number is an amount from then on, so `left(left("12 High Street", 2), 1)` fails. A column's `x` has to be printable even if the width is 0.
- A `-` directly before a number is part of its spelling, and parentheses change nothing, so `(-1e2)` prints `-1e2` and `-(1e2)` prints `-100`.
- A test can't be an operand, and no field can follow a function or a closing parenthesis that isn't a key's. Both are `syntax` errors.
- A number that's spelled with over 100 characters in a tag is a `syntax` error, even as an operand. In a text it's only its size when written out that counts.
- Comparisons, `not`, `and` and `or` take no steps of their own, and a sum doesn't count toward the limit on nesting.
- A test that's nested over 256 deep is a `syntax` error, and the parentheses that its first operand begins with count too.
- Half a surrogate pair in a JSON text is read as U+FFFD.
- A quoted text in a tag has no escapes, and ends at the next quote.
- The words `true false null not and or if else for in with include end` can't name a variable or a record.
- On SIGTERM, renders get about three seconds to finish, and a batch goes on starting in that time. Then their connection is closed, with an `error` if it was waiting and with a reset if it was busy.
