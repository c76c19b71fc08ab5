# menud

A Linux daemon that holds keypad menu (USSD) sessions for a mobile carrier, in Amharic and English. It follows a menu file, pages long lists and texts, runs a helper command for each purchase or gift, expires silent sessions, and lets a customer who redials resume. Sessions outlast reloads and restarts.

## Try it

    stet build
    tmp/main serve --socket tmp/menud.sock --data tmp/data \
      --menu sample/menu.json --helpers sample/helpers &

Once it prints `ready`, play the gateway:

    $ tmp/main dial --socket tmp/menud.sock --phone 251911000001 --call a
    continue 1 ucs2
    እንኳን ደህና መጡ
    1. ኢንተርኔት
    2. ድምፅ
    3. እገዛ
    4. Language
    $ tmp/main press --socket tmp/menud.sock --phone 251911000001 --screen 1 --key=1
    continue 2 ucs2
    ኢንተርኔት
    1. ዕለታዊ 100MB 5 ብር
    2. ዕለታዊ 500MB 17.50 ብር
    9. ቀጣይ
    0. ተመለስ

`serve --help` lists the timeouts. By default a screen waits a minute for a key, and can be resumed for five, counted from the end of its purchase if it made one. SIGTERM stops the daemon once its running helpers have finished.

## The gateway
Run `dial` with a new `--call` id for each call. Then run `press` for each key, with the number of the screen that the customer is answering. The first line of output is `continue NUMBER ENCODING` or `end - ENCODING`, and the rest is the screen, to be sent in that encoding (`gsm7` or `ucs2`) without its final newline.

| Exit code | Meaning |
|-|-|
| 0 | Show the screen. |
| 1 | There was no answer. Send the same request again, which is always safe. |
| 2 | The request is malformed. |
| 3 | The session has moved past this request. Show nothing. |

A gateway can also use the socket directly, with a line of JSON each way (src/protocol.stet), such as `{"type":"press","phone":"251911000001","screen":1,"key":"1"}`. Whoever can write to the socket can act for any phone, so set the daemon's umask, or the socket's folder, to admit only the gateway.

## Dial strings
A customer who dials `*999*1*9*9*3#` skips the screens that they know. The gateway passes what's between `*999*` and `#` as `--keys`, or as `"keys"` in a dial on the socket. More than 160 bytes is malformed.

    $ tmp/main dial --socket tmp/menud.sock --phone 251911000001 --call b --keys '1*9*9*3'
    continue 3 ucs2
    ወርሃዊ 50GB
    ዋጋ 1200 ብር
    1. ግዛ
    0. ተመለስ

The keys are followed from the main menu, and can page, go back, choose a language and give a gift's number. The string stops at the first key that its screen doesn't offer. **It also stops at Buy or Send,** so that the customer sees the price and confirms it themselves.

**The same string can lead elsewhere in the other language, or after a reload,** since it follows the current menu's pages, and an Amharic page holds less. In English, this one stops at the second page of data bundles.

A dial with keys isn't offered "Continue where you left off?". But one that would tell of a purchase still does, and its keys are dropped. Restart the daemon on this release before the gateway passes keys, since an earlier one refuses them as malformed.

## The menu file
See sample/menu.json. An item's `type` is `menu`, `bundle`, `text` or `language`. Its `id` is unique in the file and is how a session finds it after a reload, so never reuse an id for something else. `tmp/main check --menu sample/menu.json` prints every screen, or the file's mistake.

No title, label or text may have a character above U+FFFF, since UCS-2 lacks them. That rules out most emoji, such as 🔥, but not ★.

No title or label may pass for a choice, and no line of a text may pass for 9 or 0. A line does if, after any white space, it has one digit, a full stop, and then white space or the line's end. No-break, wide and zero-width spaces all count.

**Run the new program's `check` on your menu before upgrading,** since earlier releases accepted some of what these two rules refuse, and the daemon won't start on a file that it refuses. Sessions and purchases that were saved with such wording work as before.

The daemon reloads the file when it changes, or at SIGHUP. A bad file is logged, and the old menu stays in use.

## Gifts
A bundle that has a `gift_helper`, named like its `helper`, can be bought for another number. In the sample, after `4` and `2` for English, the keys `1`, `5`, `2` and `0911000002` lead through these screens:

    Monthly 2GB      Monthly 2GB                      Monthly 2GB
    Price 130 Br     Enter the recipient's number.    For 0911000002
    1. Buy           0. Back                          Price 130 Br
    2. Gift                                           1. Send
    0. Back                                           0. Back

The gateway passes the whole number as one `--key`. It's nine digits beginning with 9 or 7, alone or after 0, 251 or +251. These screens leave less room for a label: 44 characters at most in Amharic. `check` prints them after the bundle's Buy screen, with 0900000000 as the recipient.

`serve --gift-limit BIRR` caps what one phone gives in any 24 hours, and is 1000 by default. A gift counts from its Send, across restarts, unless it's known not to have been charged. Purchases for oneself neither count nor are limited.

Earlier menu files, helpers and data folders work as they did. But once this release has saved a purchase or a gift's screen, going back to an earlier one takes a backup of the data folder.

## Helpers
A bundle's `helper` names a program in the `--helpers` folder, which is run as `HELPER REFERENCE PHONE BUNDLE_ID PRICE`. It exits with 0 if it made the sale, 200 if the balance is too low, or 201 if it declined without charging. A helper that certainly couldn't be started, as when its file is open for writing, has charged nobody. Any other ending, including a timeout or a crash of the daemon, leaves the purchase *unconfirmed*, and it isn't run again. `tmp/main unconfirmed --socket tmp/menud.sock` lists those, to look up in the billing system.

A `gift_helper` is run as `HELPER REFERENCE PHONE BUNDLE_ID PRICE RECIPIENT`, where PHONE pays and RECIPIENT is written as 251911000002. It has the same exit codes, and also 202 if that number can't receive the bundle and nobody was charged. `unconfirmed` gives a gift's recipient as a fifth word.

To replace a helper, write the new one under another name in that folder, and `mv` it over the old. Copying over it fails the purchases that start meanwhile, and can change a script while it runs.

If the disk fails, the daemon holds a helper's answer for however long that lasts, and saves it within ten seconds of the disk working again. After SIGTERM it tries until about 3 seconds after its last helper has ended. A purchase whose answer is still unsaved is then unconfirmed.

Allow the daemon at least 1,024 open files. With too few, a burst of purchases leaves none for its helpers, and those purchases fail without a charge.

## Restoring a backup
**After restoring the data folder, keep the daemon stopped for the idle timeout, and for a minute at least.** Otherwise a Buy or Send screen in the backup can take its key again, or a purchase that was waiting can be run again, and charge twice. Purchases since the backup may be forgotten or misreported, so look them up in the billing system.

## Limits
- If a reload moves an entry between its list being shown and its being opened, Back follows it. The entries that it passed are reached by going Back again.
- A reload that gives an old id to something else isn't refused, so a digit that named the old item opens the new one. Nothing is bought without its own Buy or Send screen.
- The machine's date is trusted, so that timeouts carry across restarts. Setting it back lengthens sessions and the time to resume, and delays the ending of overdue purchases. Setting it forward expires sessions early, and can fail a queued purchase without a charge or make a running one unconfirmed. Setting it forward by 30 days erases the list of unconfirmed purchases. The gift limit's 24 hours go by the same date, so setting it forward frees the limit early.
- Invisible characters other than white space, such as soft hyphens, count as something to read. So a page of a text that has only those looks blank.
- "0.50 Br", "2.5GB", "0.Agent" and "0) Agent" don't count as choices and are accepted, though a customer might take the last two for one.
- A straight quote after Ethiopic punctuation could be an opening one, so a page may begin with the `"` of `።"`. Write ” or » to keep it with its word. A word that's longer than a page may break between any two characters, even in a time or before a closing quote.
- No native speaker has read the built-in Amharic (src/words.stet) or the sample menu.

## What's proved, and what's only tested
The rules are numbered as in NOTES.md. These gaps apply to all of them:
- The proofs trust Stet's store, its sockets and its starting of programs. They assume that the data folder keeps what was saved, so restoring a backup or cutting a file short can let a recent purchase run again.
- They say that an answer is right, but not that one always comes.
- It's only tested that a request reaches the rules with its own phone, keys and time, that the timeouts and the gift limit are those on the command line, and that `dial` and `press` print the reply as it came.
- It's only tested that saved changes survive kills, power cuts and disk faults.

The rules about saved data (`State.rules` in src/sessions.stet) are proved for every change, and are also checked as each is saved. src/meaning.stet says what a menu file's pages should be.

1. **Screens fit.**
   - Proved: every screen fits in the encoding that its reply names. That's 182 units of the GSM alphabet, or 80 of UCS-2, where a character above U+FFFF counts as two. The size check is exact, so it wastes no room.
   - Checked on every call: the daemon's own messages fit, and so does a Send screen with its recipient.
   - Only tested: a menu file whose screens can fit is accepted, and none of its screens has a character above U+FFFF. The GSM alphabet is the standard's, which is tried for every character.
2. **Nothing is cut.**
   - Proved: a page shows the whole line of each choice. When a list is divided into pages, no entry is lost, repeated or reordered, and each More and Back is aimed at the next or the previous page.
   - Only tested: pressing More or Back arrives at that page, every item can be reached, and Back from an item returns to its page. A text's pages hold all of its words and break no character, including ፡፡. A time such as 12፡30 is one word, and a closing quote stays with its punctuation. Long words load as quickly as short ones. Paging across a reload or an upgrade skips nothing, as long as two 64-bit hashes don't collide.
3. **A digit means what was shown.**
   - Proved: no two choices on a page have the same digit, and the digit on a choice's line is its key. An entry opens the item that it names. A key does what the customer's last page said, even after a reload, and the next page comes from the current menu. A bundle's page is its own Buy screen, with Gift just if it has a gift helper.
   - Only tested: the menu file is read correctly, an id that's used twice is refused, and the latest reload is used. A text's pages, and the daemon's own messages, have the right words.
4. **Nobody pays twice.**
   - Proved: only a phone's latest screen takes a key. A purchase uses up its screen, whose number is never used again. A purchase's helper starts once at most, and only after its start has been saved. An outcome is final unless it's unconfirmed, and is kept for a day, or 30 days if it's unconfirmed. A purchase that's overdue after its helper started is never marked as not charged.
   - Only tested: a waiting purchase does get run, and overdue ones get ended however many there are. Each exit code or failed start gives the right outcome. A receipt and "Your last purchase" tell that outcome.
5. **Only what was confirmed is bought.**
   - Proved: each purchase was offered on that phone's latest page, and keeps its bundle and price. Only a Buy or Send screen offers one, and it shows that bundle's name and exact price. The helper is told the purchase's reference, phone, bundle and price, and a gift's recipient.
   - Only tested: the program that's started is the bundle's helper, or its gift helper for a gift.
6. **Resuming and expiry.**
   - Proved: a redial that comes in time, with no dial string, is offered the place that was reached, even after other redials. From either number screen that's the first one, and after a Send that was over the limit it gets the main menu. After a purchase, it's told of that purchase instead. While one is in progress, no call gets a menu, however late it comes, and the session isn't forgotten. Nor is a recently active one. A key after the idle timeout changes nothing.
   - Only tested: resuming works after a restart or a reload, and old sessions do get forgotten, however many there are.
7. **No page is blank.**
   - Only tested: every page of a text has something other than white space.
8. **A gift is what was shown.**
   - Proved: a Send screen shows the bundle, recipient and exact price that 1 sends, and that recipient never changes. A Buy screen buys only for the caller. Rules 4 and 5 cover gifts too.
   - Only tested: a bundle with a gift helper has all three of a gift's screens. A receipt, "Your last purchase" and `unconfirmed` name the recipient.
9. **A number is no choice.**
   - Proved: just the spellings under Gifts are read as a number, and only at a bundle's two number screens. There, 0 is Back, and no answer buys anything. Another phone's number leads to the Send screen for that bundle and number, the caller's own to the Buy screen, and anything else asks again. If the menu no longer has that screen, the customer is told so.
10. **The gift limit.**
    - Proved: no key takes a phone's gifts of the last 24 hours above the limit, or further above it. Each gift counts from its Send, unless it ended without a charge, and by rule 4 it's kept for long enough. A Send is refused just if it would leave them above the limit, and a purchase for oneself never is.
    - Only tested: these add up to the rule for any 24 hours, across restarts and as old purchases are forgotten.
11. **A dial string leads where its keys do.**
    - Proved: a new call's keys are followed from the main menu, through the current menu in the caller's language, until one would buy or isn't offered. The reply is the page that they reach, and the last language that they chose is kept. No dial buys anything. A dial follows no keys if it tells of a purchase, or if the session remembers its call id.
    - Only tested: call ids do get remembered, so that a repeated dial is known and gets the same screen. Pressing the same keys one at a time shows the same screen, which is compared on generated menus and keys. More than 160 bytes is refused.
12. **The call goes on after a dial string.**
    - Proved: the session is saved at the page that was sent, and is timed from the dial. So rules 3 to 6 cover its next key or redial.
    - Only tested: it then goes on just as if the keys had been pressed, through Back, timeouts, redials and reloads.
13. **A helper's answer isn't lost.**
    - Proved: when a helper ends, the only outcome that's saved from it is its own, for the purchase that it was started for.
    - Only tested: it does get saved after a disk fault, and SIGTERM stops a daemon whose disk stays broken. "You were not charged" is only said where that's certain.
14. **No line passes for a choice.**
    - Only tested: a title, a label or a line of a text is refused just if it would, and no page break leaves such a line.
15. **Resuming starts from the last page.**
    - Proved: the place that's saved with a screen of the menu leads to that same page, and names it by the menu that it was shown from. Rules 3 and 6 then cover a redial, and a key that the page doesn't offer.
    - Checked on every call: the entry that a list's page is saved by does lead to that page.
    - Only tested: that entry is the page's first, and after more reloads the right page is found from it. That nothing is missed is under rule 2.
