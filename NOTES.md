# Notes

## Rules that must always hold
1. Every screen fits on my phone, and every screen from an accepted menu file can be sent in the encoding that it names.
2. No character that I see and no menu choice is cut in two, and paging leaves out no entry of a list and no word of a text.
3. A digit does what my last screen said it would, even if the menus have been reloaded since.
4. I'm never charged twice for one purchase, whatever is repeated, resumed or restarted.
5. Nothing is bought unless I confirmed it, at the price that I saw.
6. If I redial soon, without a dial string, I can carry on where I was, and a session that I left silent takes no more keys.
7. Every page of a text has something to read.
8. A gift goes only to the number, and at the price, on the screen where I pressed Send, and I pay once.
9. What I type as a number never acts as a menu choice, except 0 for Back.
10. My gifts in any 24 hours never cost more than the limit, whatever is repeated, resumed or restarted.
11. A dial string opens the screen that I'd have reached by pressing its keys one at a time from the main menu, as far as they were followed.
12. From that screen my call goes on like any other, with its keys, Back, timeouts and resuming.
13. While the daemon runs, my helper's answer isn't lost. I'm never told "not charged" if I may have been.
14. No line passes for a choice.
15. I resume from the page that I last saw, and miss nothing.

## Other rules
- A screen's limit is 160 bytes: 182 characters of the GSM alphabet, or 80 once it has any other character, as every Amharic screen does.
- A session or a purchase that was saved with a character above U+FFFF still shows it, in a `ucs2` screen where it takes two places.
- A page numbers up to eight entries from 1. 9 is More, and 0 is Back or Main menu.
- A pressed key that the screen doesn't offer shows the same place again, unless the screen asks for a number.
- A text breaks between words. A word longer than a page breaks between the characters that a person sees.
- Ethiopic punctuation ends a word, unless it's one character with a digit from 0 to 9 on each side, as in 12፡30. Any of ” ’ » › ) ] directly after it stay with it, and the word ends after them.
- Two word separators (፡፡) are a full stop, like ።: one character, which ends its word and is never split. It's shown as typed, and takes two of a screen's places. A longer run is paired from the left.
- White space where a page breaks is dropped, however long it is, and within a page it stays as written. No-break, wide and zero-width spaces count as white space, but don't end a word. They're kept at a text's two ends if there's room, where plain spaces and newlines are always dropped.
- Where a reload means that a customer can't both keep their place and miss nothing, the list or text starts again.
- A customer's place in a list or a text is the page that they were last shown, and only reloads since then count. That goes for resuming, and for a key that the page doesn't offer. A list's page is found again by its first entry, but one who has just opened a list, or had it start again, stays at its start.
- More, Back and resuming keep the customer's place in a reloaded list if the entries before that place, or those after it, are as they were. Otherwise the list starts again, so that paging skips no entry that it had throughout. One that was added behind them is reached by Back.
- Back from an item leads to the page that has that item, by the same rule. Only reloads since the item's own screen was shown count.
- A text that a reload has edited starts again from its first page, at the reader's next key or when they resume, unless it's been put back by then. So does one whose page breaks an upgrade may have moved, and a list or a text that they were told was gone.
- A menu file is refused if a title or a label passes for a choice, as "2. Voice" does, or a line of a text passes for 9 or 0. A text never breaks where that would leave such a line, and is refused if a page has nowhere else to break.
- A text may number its own lines from 1 to 8, though those keys only show the page again.
- A menu file is refused if a choice can't fit on a page by itself. So is one in which a gift's Buy, number or Send screens can't fit. A receipt leaves out a bundle's name that doesn't fit, but never a gift's number.
- A phone has one session, and a new call ends the one before. A repeated dial is recognized by its call id, whatever its keys, among the session's last 16 calls. An older one counts as a new call.
- A phone's choice of language is kept for good.
- Resuming shows the current menu and prices. If a reload has removed the customer's page, its list starts again, and if the list or the bundle is gone, they're told so.
- A Buy or Send screen sells at the price that it shows, whatever was reloaded. The helper is told that price, and may decline.
- A purchase ends the call. If it takes over 3 seconds, the customer is told that it's in progress.
- A redial offers no menu while a purchase is in progress, however long that takes. The time to resume then counts from the purchase's end, and a redial within it shows how the purchase went. Choosing the same bundle again from the menu is a new purchase.
- Up to 64 helpers run at once. A purchase that can't start within a minute fails without a charge.
- An interrupted helper is never run again. The customer is told to check their balance, and the purchase is listed for the operator.
- After a crash, an interrupted purchase shows as in progress until 15 seconds past its helper's timeout.
- Old sessions get forgotten, and overdue purchases get ended, however many there are.
- A purchase's outcome is final, except that a helper which reports late settles an unconfirmed one.
- A purchase is kept for a day after it ends, or 30 days if it's unconfirmed.
- At a number screen, 0 and the caller's own number lead to the Buy screen, and anything else that isn't a number asks again with an example. Back from the Send screen asks for the number afresh.
- Resuming at either number screen shows the first. Resuming at the Send screen keeps the recipient.
- Once a reload removes a bundle or its gift helper, a step that would show one of its number or Send screens says that it's no longer offered. That screen takes no number.
- Send is a purchase, under all the rules for one. Its receipt and "Your last purchase" name the recipient, whose own session isn't touched.
- A gift counts toward its payer's daily limit from its Send until 24 hours later, that moment included. One that's in progress or unconfirmed counts.
- A Send that would leave those gifts above the limit buys nothing, and a redial from there gets the main menu. Reaching the limit exactly is allowed. If the limit is lowered, earlier gifts count toward the new one, and a phone that's already above it can't send even a free gift.
- A dial string is at most 160 bytes, with * between its keys. They're followed from the main menu, through the current menu in the caller's language, and only the last screen is sent.
- A dial string stops, with no message, at Buy, at Send, or at a key that its screen doesn't offer. It stops at Send even where that would be over the gift limit. A number screen takes any key, even an empty one, so the string goes on after an answer that's no number.
- A language that a dial string chooses is kept, even if the string stops later.
- A dial string takes the place of "Continue where you left off?", and the earlier place is forgotten, even if no key could be followed. A dial that would tell of a purchase still does, and none of its keys are followed.
