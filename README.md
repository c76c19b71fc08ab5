# menud

A Linux daemon that holds keypad menu (USSD) sessions for a mobile carrier, in Amharic and English. It follows a menu file, pages long lists and texts, runs a helper command for each purchase or gift, expires silent sessions, and lets a customer who redials resume. Sessions outlast reloads and restarts.

## Try it

    stet build
    tmp/main serve --socket tmp/menud.sock --data tmp/data \
      --menu sample/menu.json --helpers sample/helpers &

Once it prints `ready`, play the gateway:

    $ tmp/main dial --socket tmp/menud.sock --phone 251911000001 --call a
    continue 1 ucs2
    እንኳን ደህና መጡ
    1. ኢንተርኔት
    2. ድምፅ
    3. እገዛ
    4. Language
    $ tmp/main press --socket tmp/menud.sock --phone 251911000001 --screen 1 --key=1
    continue 2 ucs2
    ኢንተርኔት
    1. ዕለታዊ 100MB 5 ብር
    2. ዕለታዊ 500MB 17.50 ብር
    9. ቀጣይ
    0. ተመለስ

`serve --help` lists the timeouts. By default a screen waits a minute for a key, and can be resumed for five, counted from the end of its purchase if it made one. SIGTERM stops the daemon once its running helpers have finished.

## The gateway
Run `dial` with a new `--call` id for each call. Then run `press` for each key, with the number of the screen that the customer is answering. The first line of output is `continue NUMBER ENCODING` or `end - ENCODING`, and the rest is the screen, to be sent in that encoding (`gsm7` or `ucs2`) without its final newline.

| Exit code | Meaning |
|-|-|
| 0 | Show the screen. |
| 1 | There was no answer. Send the same request again, which is always safe. |
| 2 | The request is malformed. |
| 3 | The session has moved past this request. Show nothing. |

A gateway can also use the socket directly, with a line of JSON each way (src/protocol.stet), such as `{"type":"press","phone":"251911000001","screen":1,"key":"1"}`. Whoever can write to the socket can act for any phone, so set the daemon's umask, or the socket's folder, to admit only the gateway.

## Dial strings
A customer who dials `*999*1*9*9*3#` skips the screens that they know. The gateway passes what's between `*999*` and `#` as `--keys`, or as `"keys"` in a dial on the socket. More than 160 bytes is malformed.

    $ tmp/main dial --socket tmp/menud.sock --phone 251911000001 --call b --keys '1*9*9*3'
    continue 3 ucs2
    ወርሃዊ 50GB
    ዋጋ 1200 ብር
    1. ግዛ
    0. ተመለስ

The keys are followed from the main menu, and can page, go back, choose a language and give a gift's number. The string stops at the first key that its screen doesn't offer. **It also stops at Buy or Send,** so that the customer sees the price and confirms it themselves.

**The same string can lead elsewhere in the other language, or after a reload,** since it follows the current menu's pages, and an Amharic page holds less. In English, this one stops at the second page of data bundles.

A dial with keys isn't offered "Continue where you left off?". But one that would tell of a purchase still does, and its keys are dropped. Restart the daemon on this release before the gateway passes keys, since an earlier one refuses them as malformed.

## The menu file
See sample/menu.json. An item's `type` is `menu`, `bundle`, `text` or `language`. Its `id` is unique in the file and is how a session finds it after a reload, so never reuse an id for something else. `tmp/main check --menu sample/menu.json` prints every screen, or the file's mistake.

No title, label or text may have a character above U+FFFF, since UCS-2 lacks them. That rules out most emoji, such as 🔥, but not ★. **Run the new program's `check` on your menu before upgrading,** since earlier releases accepted them, and the daemon won't start on a file that it refuses. Sessions and purchases that were saved with one work as before.

The daemon reloads the file when it changes, or at SIGHUP. A bad file is logged, and the old menu stays in use.

## Gifts
A bundle that has a `gift_helper`, named like its `helper`, can be bought for another number. In the sample, after `4` and `2` for English, the keys `1`, `5`, `2` and `0911000002` lead through these screens:

    Monthly 2GB      Monthly 2GB                      Monthly 2GB
    Price 130 Br     Enter the recipient's number.    For 0911000002
    1. Buy           0. Back                          Price 130 Br
    2. Gift                                           1. Send
    0. Back                                           0. Back

The gateway passes the whole number as one `--key`. It's nine digits beginning with 9 or 7, alone or after 0, 251 or +251. These screens leave less room for a label: 44 characters at most in Amharic. `check` prints them after the bundle's Buy screen, with 0900000000 as the recipient.

`serve --gift-limit BIRR` caps what one phone gives in any 24 hours, and is 1000 by default. A gift counts from its Send, across restarts, unless it's known not to have been charged. Purchases for oneself neither count nor are limited.

Earlier menu files, helpers and data folders work as they did. But once this release has saved a purchase or a gift's screen, going back to an earlier one takes a backup of the data folder.

## Helpers
A bundle's `helper` names a program in the `--helpers` folder, which is run as `HELPER REFERENCE PHONE BUNDLE_ID PRICE`. It exits with 0 if it made the sale, 200 if the balance is too low, or 201 if it declined without charging. A helper that certainly couldn't be started has charged nobody. Any other ending, including a timeout or a crash of the daemon, leaves the purchase *unconfirmed*, and it isn't run again. `tmp/main unconfirmed --socket tmp/menud.sock` lists those, to look up in the billing system.

A `gift_helper` is run as `HELPER REFERENCE PHONE BUNDLE_ID PRICE RECIPIENT`, where PHONE pays and RECIPIENT is written as 251911000002. It has the same exit codes, and also 202 if that number can't receive the bundle and nobody was charged. `unconfirmed` gives a gift's recipient as a fifth word.

Allow the daemon at least 1,024 open files. With too few, a burst of purchases leaves none for its helpers, and those purchases fail without a charge.

## Limits
- If a reload moves an entry between its list being shown and its being opened, Back follows it. The entries that it passed are reached by going Back again.
- A reload that gives an old id to something else isn't refused, so a digit that named the old item opens the new one. Nothing is bought without its own Buy or Send screen.
- The machine's date is trusted, so that timeouts carry across restarts. Setting it back lengthens sessions and the time to resume, and delays the ending of overdue purchases. Setting it forward expires sessions early, and can fail a queued purchase without a charge or make a running one unconfirmed. Setting it forward by 30 days erases the list of unconfirmed purchases. The gift limit's 24 hours go by the same date, so setting it forward frees the limit early.
- Invisible characters other than white space, such as soft hyphens, count as something to read. So a page of a text that has only those looks blank.
- No native speaker has read the built-in Amharic (src/words.stet) or the sample menu.

## What's proved, and what's only tested
The proofs take it that the store, the listener and the starting of programs work as documented, and they cover the calls that return. The rules about saved data (`State.rules` in src/sessions.stet) are proved for every change, and are also checked as each is saved. src/meaning.stet says what a menu file's pages should be. That a request reaches these rules with its own phone, keys and time is only tested.

| Rule in NOTES.md | Proved | Only tested |
|-|-|-|
| 1. Screens fit | Every screen in a reply fits in the encoding that the reply names: 182 units of the GSM alphabet, or 80 of UCS-2, where a character above U+FFFF counts as two. No text that would fit is turned down. | That no screen from an accepted menu file has a character above U+FFFF. That the alphabet has the standard's code points, which is tried for every character. That `dial` and `press` print the reply as it came. That the daemon's own messages fit, and that a Send screen fits with its recipient, is checked on every call. |
| 2. Nothing is cut | A page shows the whole line of each of its choices. A list's entries are divided among pages with none lost, repeated or reordered. More and Back name the next and the previous page. | That a text's pages hold all of its words, and break no character, including ፡፡. That long words load as quickly as short ones. That every item of the file can be reached, and that Back from an item returns to its page. That paging across a reload or an upgrade skips nothing, which relies on 64-bit hashes not colliding. |
| 3. A digit means what was shown | No two choices on a page have the same digit, and the digit on a choice's line is the key that's taken for it. An entry's label and action are the same item's. A key does what the session's saved page says, whatever the menu is now, and the reply is the current menu's page for the place that it named. If the menu has a page for a place in a list, it has that entry, and a bundle's page is its own Buy screen, with Gift just if it has a gift helper. | Reading the menu file, refusing an id that's used twice, and using the latest reload. That no title, label or line of a text passes for one of its page's choices. That a text's page has that text's words. The daemon's own words. |
| 4. Nobody pays twice | A key for any screen but the phone's latest changes nothing. A purchase uses up its screen, whose number is never used again. A helper starts once at most for each launch, and only after the saved change that took its purchase from queued to launched. A purchase never goes back, and its outcome is final unless it's unconfirmed. It's kept until a day after it ends, or 30 days if it's unconfirmed. A sweep never marks a launched purchase as not charged. | That a saved change survives kills, power cuts and disk faults. That a queued purchase does get run, that overdue ones get ended however many there are, what each exit code or failed start means, and which receipt it gives. |
| 5. Only what was confirmed | Each purchase is an offer from that phone's latest page, and keeps its bundle and price. Only a Buy or Send screen has an offer, and its words are that bundle's name and exact price. The helper's arguments are the purchase's reference, phone, bundle and price, and a gift's recipient. | That the program which is started is the bundle's helper, or its gift helper for a gift. |
| 6. Resuming and expiry | A new call that comes in time, with no dial string, is offered the place that was reached, even after other redials. For either number screen that's the first, and after a Send that was over the limit it gets the main menu. After a purchase, it's shown that purchase's page instead. While the purchase is in progress, no call gets a menu, however late it comes. A sweep forgets no session that has been active since the time it's given, or whose purchase is in progress. A key after the idle timeout changes nothing. | Resuming after a restart or a reload. That the timeouts are the ones on the command line, and that old sessions do get forgotten, however many there are. |
| 7. No page is blank | Nothing. | That every page of a text has something other than white space. |
| 8. A gift is what was shown | A Send screen's words are its offer's name, recipient and exact price, and 1 is the key for that offer. A Buy screen's offer has no recipient. Rules 4 and 5 hold for gifts, and a purchase's recipient never changes. | That a bundle with a gift helper has all three of a gift's screens. That a receipt and "Your last purchase" name the recipient, and that `unconfirmed` does. |
| 9. A number is no choice | Just the spellings under Gifts are read as a number, and each as its last nine digits. Only a bundle's two number screens ask for one. There, 0 is Back, and any other answer buys nothing: another phone's number leads to that bundle's Send screen for that number, the caller's own to its Buy screen, and the rest to the second number screen. If the menu no longer has that screen, the customer is told so. | That the gateway's answer arrives whole. |
| 10. The gift limit | No key takes a phone's saved gifts of the last 24 hours above the limit, or further above it, leaving out only those that ended without a charge. A Send is refused just if it would leave them above it, and a purchase for oneself never is. A gift's time is that of its Send, and never changes. By rule 4, it's kept until at least a day after it ends, and one that ended without a charge stays so. | That these add up to the rule for any 24 hours, across sweeps and restarts. That the limit is the one on the command line. |
| 11. A dial string leads where its keys do | A new call's keys are followed from the main menu, through the current menu in the caller's language, until one would buy or isn't offered. The reply is the page that they reach, and the last language that they chose is kept. No dial buys anything, whatever its keys. A repeated dial, or one that tells of a purchase, follows none. | That pressing the same keys one at a time shows the same screen. The two have separate claims, and are compared on generated menus and keys. The limit of 160 bytes. |
| 12. The call goes on | The session is saved at the place and page that were sent, timed from the dial, so rules 3 to 6 cover its next key or redial. | That it then goes on just as one reached by pressing does, through keys, Back, timeouts, redials and reloads. |
