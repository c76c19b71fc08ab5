# Notes

## Open questions for the owner
- **What is a screen's limit?** SPEC.md gives no number. This takes USSD's 160 bytes: 182 characters of the GSM alphabet, or 80 once a screen has any other character, as every Amharic one does. If your network carries less, lower `max_bytes` in src/screen.stet.
- **A reload reprices or withdraws a bundle while a customer is looking at its "1 Buy" screen. What does 1 do?** It buys at the price on the screen, since a digit means what the screen said. The helper is told that price, and may decline.
- **A helper is cut off, so nobody knows whether it charged. Should it run again?** It doesn't. The customer is told to check their balance, and the purchase is listed for the operator.
- **Is the built-in Amharic right?** No native speaker has read src/words.stet or the sample menu.

## Rules that must always hold
1. Every screen fits on my phone.
2. No character or menu choice is cut in two, and paging leaves nothing out.
3. A digit does what my last screen said it would, even if the menus have been reloaded since.
4. I'm never charged twice for one purchase, whatever is repeated, resumed or restarted.
5. Nothing is bought unless I confirmed it, at the price that I saw.
6. If I redial soon I can carry on where I was, and a session that I left silent takes no more keys.
