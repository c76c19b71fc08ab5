# Notes

## Rules that must always hold
1. Every screen fits on my phone, and every screen from an accepted menu file can be sent in the encoding that it names.
2. No character that I see and no menu choice is cut in two. Paging leaves out no entry of a list and no word of a text, and every page of a text has something to read.
3. A digit does what my last screen said it would, even if the menus have been reloaded since, and no line passes for a choice.
4. What I type as a number never acts as a menu choice, except 0 for Back.
5. I'm never charged twice for one purchase or gift, whatever is repeated, resumed or restarted.
6. Nothing is bought unless I confirmed it, at the price that I saw. A gift goes only to the number on the screen where I pressed Send.
7. My gifts in any 24 hours never cost more than the limit, whatever is repeated, resumed or restarted.
8. While the daemon runs, my helper's answer isn't lost. I'm never told "not charged" if I may have been.
9. If I redial soon, without a dial string, I can carry on from the page that I last saw, and miss nothing. A session that I left silent takes no more keys.
10. A dial string opens the screen that I'd have reached by pressing its keys one at a time from the main menu, as far as they were followed. From there my call goes on like any other, with its keys, Back, timeouts and resuming.

## Other rules
These are the ones that neither SPEC.md nor README.md gives.

### Pages
- A page numbers up to eight entries from 1. 9 is More, and 0 is Back or Main menu. A pressed key that the screen doesn't offer shows the same place again, unless the screen asks for a number.
- A text breaks between words, and never where that would leave a line that passes for 9 or 0. Ethiopic punctuation ends a word, unless it's one character with a digit from 0 to 9 on each side, as in 12፡30. Any of ” ’ » › ) ] directly after it stay with it, and the word ends after them.
- A character is one that a person sees. Two word separators (፡፡) are one character, a full stop like ።, which is shown as typed and takes two of a screen's places. A longer run is paired from the left. A saved character above U+FFFF also takes two places, in a `ucs2` screen.
- White space where a page breaks is dropped, however long it is, and within a page it stays as written. No-break, wide and zero-width spaces count as white space, but don't end a word. They're kept at a text's two ends if there's room, where plain spaces and newlines are always dropped.
- A menu file is refused if a choice can't fit on a page by itself, if a gift's Buy, number or Send screen can't fit, or if a page of a text has nowhere that it may break.

### Reloads
- A customer's place is the page that they were last shown, and only reloads since then count. More, Back, resuming and a key that the page doesn't offer all keep that place, unless the customer could then miss something. In that case the list or the text starts again, as it does if it comes back after they were told that it was gone.
  - A list's page is found by an entry, which has to be still there, with the entries before it or those after it as they were. More and Back go by the entry next to the page, Back from an item goes by that item, and showing a page again goes by its first entry. Someone who has just opened a list, or had it start again, stays at its start. An entry that was added behind a customer is reached by Back.
  - A text's page is found only if the text is as it was, even if it was edited and put back meanwhile.
- Resuming shows the current menu and prices. If the list, the text or the bundle is gone, the customer is told so. The same goes for a number or Send screen whose bundle has lost its gift helper, and the screen that says so takes no number.
- A Buy or Send screen that's already showing sells at its own price, whatever was reloaded, unless the helper declines.

### Calls
- A phone has one session, and a new call ends the one before. A repeated dial is recognized by its call id, whatever its keys, among the session's last 16 calls. An older one counts as a new call.
- A phone's choice of language is kept for good, even if a dial string chose it and then stopped.
- A dial string stops with no message, and stops at Send even where that would be over the gift limit. A number screen takes any of its keys, even an empty one, so it goes on after an answer that's no number. The earlier place to resume at is forgotten, even if no key could be followed.

### Purchases and gifts
- Choosing the same bundle again from the menu is a new purchase.
- A receipt leaves out a bundle's name that doesn't fit, but never a gift's number.
- Up to 64 helpers run at once. A purchase that can't start within a minute fails without a charge.
- The customer of an unconfirmed purchase is told to check their balance. After a crash, an interrupted purchase first shows as in progress, until 15 seconds past its helper's timeout. A helper that reports late settles an unconfirmed purchase.
- An answer that's no number is asked for again with an example. Back from a number screen leads to the Buy screen, and Back from the Send screen asks for the number afresh. Resuming at the Send screen keeps the recipient.
- A gift doesn't touch its recipient's own session.
- A gift counts toward the limit until 24 hours after its Send, that moment included. If the limit is lowered, earlier gifts count toward the new one, and a phone that's already above it can't send even a free gift.
