# menud

Customers of an Ethiopian mobile carrier buy data and voice bundles on basic phones, by dialing a code such as `*999#` and answering numbered text menus (USSD). menud is the Linux daemon that holds those calls. It follows a menu file, and divides long lists and texts into pages that fit a phone's screen, in Amharic or English. It ends a call that has gone silent, and lets a customer who was cut off redial and carry on, even after the menu has been reloaded or the daemon restarted.

The carrier connects it to two kinds of program of its own:
- The **gateway** stands between the phone network and the daemon. It passes each new call and each keypress to the daemon over a Unix socket, and sends the screen that comes back to the customer's phone.
- A **helper** is a command that makes one sale in the carrier's billing system. The daemon runs it when a customer confirms a purchase, and its exit code says how the sale went.

## Make a purchase
Build the program, and start the daemon on the sample menu. The sample's helpers charge nobody.

    stet build
    tmp/main serve --socket tmp/menud.sock --data tmp/data \
      --menu sample/menu.json --helpers sample/helpers &

It prints `ready` once it's taking calls. A first start also prints three notices, none of which is a problem here:
- `app: WARNING: the data folder has no store` says that there are no saved sessions or purchases yet. In real use, set `DATA_THERE=1` in the daemon's environment after its first start. It then refuses to start if its data is missing, as it would be with a mistyped `--data`.
- `backup: the server doesn't know of any backup` is a reminder to back up the data folder, and comes at every start. Set `BACKUP_SENT` to the folder where your backups leave their receipts, or to `none` if the data needs no backup.
- `journal: state wasn't in tmp/data` says that the daemon has made a new, empty store there.

Now play the gateway. `dial` begins a call, and the sample answers in Amharic:

    $ tmp/main dial --socket tmp/menud.sock --phone 251911000001 --call a
    continue 1 ucs2
    እንኳን ደህና መጡ
    1. ኢንተርኔት
    2. ድምፅ
    3. እገዛ
    4. Language

The first line is for the gateway, and says that the call continues at screen 1. `press` answers a screen by that number, and has to come within a minute of it. Choose English:

    $ tmp/main press --socket tmp/menud.sock --phone 251911000001 --screen 1 --key=4
    continue 2 ucs2
    Language
    1. አማርኛ
    2. English
    0. ተመለስ
    $ tmp/main press --socket tmp/menud.sock --phone 251911000001 --screen 2 --key=2
    continue 3 gsm7
    Welcome
    1. Internet
    2. Voice
    3. Help
    4. Language

Then open the voice bundles, choose one, and buy it:

    $ tmp/main press --socket tmp/menud.sock --phone 251911000001 --screen 3 --key=2
    continue 4 gsm7
    Voice
    1. Daily 20 min 5 Br
    2. Weekly 100 min 25 Br
    0. Back
    $ tmp/main press --socket tmp/menud.sock --phone 251911000001 --screen 4 --key=2
    continue 5 gsm7
    Weekly 100 min
    Price 25 Br
    1. Buy
    0. Back
    $ tmp/main press --socket tmp/menud.sock --phone 251911000001 --screen 5 --key=1
    end - gsm7
    Weekly 100 min
    Purchase complete.

The daemon ran sample/helpers/buy-bundle, which you can see in its log. If you repeat the last command, you get the same receipt and nothing more is bought. A purchase ends the call. If its helper takes over 3 seconds, the customer is told that it's in progress, and to dial again for the result.

To stop the daemon, send it SIGTERM, as `kill %1` does. It first lets its running helpers finish. To run this example again with the same screen numbers, remove tmp/data.

By default a screen waits a minute for a key. A call can be resumed for five minutes, counted from the end of its purchase if it made one. `tmp/main serve --help` lists the options that change those times.

## The gateway
Run `dial` with a new `--call` id for each call. Then run `press` for each key, with the number of the screen that the customer is answering. The first line of output is `continue NUMBER ENCODING` or `end - ENCODING`, and the rest is the screen, to be sent in that encoding (`gsm7` or `ucs2`) without its final newline. A screen is at most 160 bytes on the network. That's 182 characters of the GSM alphabet, or 80 once it has any other character, as every Amharic screen does.

| Exit code | Meaning |
|-|-|
| 0 | Show the screen. |
| 1 | There was no answer. Send the same request again, which is always safe. |
| 2 | The request is malformed. |
| 3 | The session has moved past this request. Show nothing. |

A gateway can also use the socket directly, with a line of JSON each way (src/protocol.stet), such as `{"type":"press","phone":"251911000001","screen":1,"key":"1"}`. Whoever can write to the socket can act for any phone, so set the daemon's umask, or the socket's folder, to admit only the gateway.

## Dial strings
A customer who dials `*999*1*9*9*3#` skips the screens that they know. The gateway passes what's between `*999*` and `#` as `--keys`, or as `"keys"` in a dial on the socket. More than 160 bytes is malformed. Here a second customer dials that string, after the purchase above:

    $ tmp/main dial --socket tmp/menud.sock --phone 251911000003 --call b --keys '1*9*9*3'
    continue 7 ucs2
    ወርሃዊ 50GB
    ዋጋ 1200 ብር
    1. ግዛ
    0. ተመለስ

The keys are followed from the main menu, and can page, go back, choose a language and give a gift's number. The string stops at the first key that its screen doesn't offer. **It also stops at Buy or Send,** so that the customer sees the price and confirms it themselves.

**The same string can lead elsewhere in the other language, or after a reload,** since it follows the current menu's pages, and an Amharic page holds less. In English, this one stops at the second page of data bundles.

A dial with keys isn't offered "Continue where you left off?". But one that would tell of a purchase still does, and its keys are dropped.

## The menu file
See sample/menu.json. An item's `type` is `menu`, `bundle`, `text` or `language`. Its `id` is unique in the file and is how a session finds it after a reload, so never reuse an id for something else. `tmp/main check --menu sample/menu.json` prints every screen, or the file's mistake.

No title, label or text may have a character above U+FFFF, since UCS-2 lacks them. That rules out most emoji, such as 🔥, but not ★.

No title or label may pass for a choice, and no line of a text may pass for 9 or 0. A line does if, after any white space, it has one digit, a full stop, and then white space or the line's end. No-break, wide and zero-width spaces all count. A text may number its own lines from 1 to 8, though those keys only show its page again.

The daemon reloads the file when it changes, or at SIGHUP. A bad file is logged, and the old menu stays in use. The daemon won't start on a bad file.

## Gifts
A bundle that has a `gift_helper`, named like its `helper`, can be bought for another number. In the sample, after `4` and `2` for English, the keys `1`, `5`, `2` and `0911000002` lead through these screens:

    Monthly 2GB      Monthly 2GB                      Monthly 2GB
    Price 130 Br     Enter the recipient's number.    For 0911000002
    1. Buy           0. Back                          Price 130 Br
    2. Gift                                           1. Send
    0. Back                                           0. Back

The gateway passes the whole number as one `--key`. It's nine digits beginning with 9 or 7, alone or after 0, 251 or +251. These screens leave less room for a label: 44 characters at most in Amharic. `check` prints them after the bundle's Buy screen, with 0900000000 as the recipient.

`serve --gift-limit BIRR` caps what one phone gives in any 24 hours, and is 1000 by default. A gift counts from its Send, across restarts, unless it's known not to have been charged. Purchases for oneself neither count nor are limited.

## Helpers
A bundle's `helper` names a program in the `--helpers` folder, which is run as `HELPER REFERENCE PHONE BUNDLE_ID PRICE`. It exits with 0 if it made the sale, 200 if the balance is too low, or 201 if it declined without charging. A helper that certainly couldn't be started, as when its file is open for writing, has charged nobody. Any other ending, including a timeout or a crash of the daemon, leaves the purchase *unconfirmed*, and it isn't run again. `tmp/main unconfirmed --socket tmp/menud.sock` lists those, to look up in the billing system.

A `gift_helper` is run as `HELPER REFERENCE PHONE BUNDLE_ID PRICE RECIPIENT`, where PHONE pays and RECIPIENT is written as 251911000002. It has the same exit codes, and also 202 if that number can't receive the bundle and nobody was charged. `unconfirmed` gives a gift's recipient as a fifth word.

To replace a helper, write the new one under another name in that folder, and `mv` it over the old. Copying over it fails the purchases that start meanwhile, and can change a script while it runs.

If the disk fails, the daemon holds a helper's answer for however long that lasts, and saves it within ten seconds of the disk working again. After SIGTERM it tries until about 3 seconds after its last helper has ended. A purchase whose answer is still unsaved is then unconfirmed.

Allow the daemon at least 1,024 open files. With too few, a burst of purchases leaves none for its helpers, and those purchases fail without a charge.

## Upgrading
To upgrade, stop the daemon and start the new program on the same data folder. It opens a folder that any earlier version saved, and sessions carry on. **First run the new program's `check` on your menu,** since it may refuse a file that the old one accepted.

The program has no version numbers, so each change that matters to an upgrade is named here by its commit, oldest first. `git merge-base --is-ancestor COMMIT HEAD` succeeds if a checkout has that change.

| Commit | What changed | What to know if you upgrade past it |
|-|-|-|
| 5f742f5 | A menu is refused if a line passes for a choice. | Reword any line that `check` names. |
| 7374f50 | A menu is refused if it has a character above U+FFFF. | Remove those from the menu. Sessions and purchases that were saved with one work as before, and still show it. |
| 11d6fc2 | Pages keep the full stop ፡፡ whole, and drop any white space where they break. | A customer who is partway through a text whose page breaks may have moved starts it again. |
| 10fb278 | Gifts were added. | Older menu files and helpers need no change. Back up the data folder first, since once a purchase or a gift's screen has been saved, only that backup lets you go back. |
| a19473d | Dial strings were added. | Restart the daemon before the gateway begins to pass keys. An older daemon refuses them as malformed, even if they're empty. |
| 221eda7 | A line passes for a choice with any kind of white space. | `check` may name more lines. Readers start a text again if its page breaks may have moved. |
| 5d9af91 | Pages keep a time of day and a closing quote whole. | Readers start a text again if its page breaks may have moved. |

No later change moves a page break or needs anything done.

## Restoring a backup
**After restoring the data folder, keep the daemon stopped for the idle timeout, and for a minute at least.** Otherwise a Buy or Send screen in the backup can take its key again, or a purchase that was waiting can be run again, and charge twice. Purchases since the backup may be forgotten or misreported, so look them up in the billing system.

## Limits
- Helpers run with Linux's `NoNewPrivs` flag, so they can't gain rights. A helper can't use `sudo` or a set-user-ID program to reach the billing system.
- An edit that keeps the menu file's size and modification time isn't noticed. Send the daemon SIGHUP after one.
- If the daemon's socket is removed, the daemon keeps running, and no call reaches it until it's restarted.
- If a reload moves an entry between its list being shown and its being opened, Back follows it. The entries that it passed are reached by going Back again.
- A reload that gives an old id to something else isn't refused, so a digit that named the old item opens the new one. Nothing is bought without its own Buy or Send screen.
- The machine's date is trusted, so that timeouts carry across restarts. Setting it back lengthens sessions and the time to resume, and delays the ending of overdue purchases. Setting it forward expires sessions early, and can fail a queued purchase without a charge or make a running one unconfirmed. Setting it forward by 30 days erases the list of unconfirmed purchases. The gift limit's 24 hours go by the same date, so setting it forward frees the limit early.
- Invisible characters other than white space, such as soft hyphens, count as something to read. So a page of a text that has only those looks blank.
- "0.50 Br", "2.5GB", "0.Agent" and "0) Agent" don't count as choices and are accepted, though a customer might take the last two for one.
- A straight quote after Ethiopic punctuation could be an opening one, so a page may begin with the `"` of `።"`. Write ” or » to keep it with its word. A word that's longer than a page may break between any two characters, even in a time or before a closing quote.
- No native speaker has read the built-in Amharic (src/words.stet) or the sample menu.

## What's proved, and what's only tested
What's proved here has been checked by `stet prove` for every possible input. What's only tested has been tried on examples and generated inputs, by `stet test --scripts`.

The proofs trust Stet's store, its sockets and its starting of programs. They assume that the data folder keeps what was saved, so restoring a backup or cutting a file short can let a recent purchase run again. They say that an answer is right, but not that one always comes.

The code around the proved rules is only tested. That includes that a request reaches them with its own phone, keys and time, that the timeouts and the gift limit are those on the command line, and that `dial` and `press` print the reply as it came. It's also only tested that saved changes survive kills, power cuts and disk faults.

### Screens and pages
**It's proved** that every screen fits in the encoding that its reply names, and that the check of its size is exact, so it wastes no room. A page shows the whole line of each of its choices. When a list is divided into pages, no entry is lost, repeated or reordered, and each More and Back is aimed at the next or the previous page.

**It's checked on every call** that the daemon's own messages fit, and that a Send screen fits with its recipient.

**It's only tested** that pressing More or Back arrives at that page, that every item can be reached, and that Back from an item returns to its page. How a text is divided is only tested too. Its pages hold all of its words and split no character, a time or a closing quote stays with its word, no page is blank, and no break leaves a line that passes for a choice. Tests also compare the GSM alphabet with the standard's for every character, and check that long words load as quickly as short ones.

### What a key does
**It's proved** that no two choices on a page have the same digit, and that the digit on a choice's line is its key. A key does what the customer's last page said, even after a reload, and the next page comes from the current menu. An entry opens the item that it names. A bundle's page is its own Buy screen, which offers Gift just if the bundle has a gift helper.

**It's only tested** that the menu file is read correctly, and that the latest reload is the one in use. The same goes for which files are accepted. A file is refused if it uses an id twice, has a character above U+FFFF or has a line that passes for a choice, and a valid one whose screens can fit is accepted. The words of a text's pages and of the daemon's own messages are only tested too.

### Purchases
**It's proved** that only a phone's latest screen takes a key, and that each purchase was offered on that screen. Only a Buy or Send screen offers one, and it shows the bundle's name and exact price. A purchase keeps that bundle and price, and uses up its screen, whose number is never used again.

Its helper is proved to start once at most, and only after its start has been saved. The helper is told the purchase's reference, phone, bundle and price, and a gift's recipient. When it ends, the only outcome that's saved from it is its own, for that purchase. An outcome is final unless it's unconfirmed, and is kept for a day, or for 30 days if it's unconfirmed. A purchase that's overdue after its helper started is never marked as not charged. The rules on what may be saved (`State.rules` in src/sessions.stet) are proved for every change, and are also checked as each change is saved.

**It's only tested** that a waiting purchase does get run, by the bundle's helper or gift helper, and that overdue ones get ended however many there are. Which outcome each exit code or failed start gives is only tested, and so is the rule that "You were not charged" is only said where that's certain. Tests also check that a receipt and "Your last purchase" tell the outcome, that it does get saved after a disk fault, and that SIGTERM stops a daemon whose disk stays broken.

### Resuming and expiry
**It's proved** that a redial which comes in time, with no dial string, is offered the place that the customer had reached, even after other redials. That place leads to the page that they were last shown, and names it by the menu that it was shown from. Someone who was being asked for a gift's number is offered the first screen that asks for it, and someone whose Send was over the limit gets the main menu. After a purchase, the redial is told of that purchase instead.

It's also proved that while a purchase is in progress, no call from that phone gets a menu, however late it comes, and its session isn't forgotten. Nor is a session that was recently active. A key that comes after the idle timeout changes nothing.

**It's checked on every call** that the entry by which a list's page is saved does lead to that page.

**It's only tested** that this entry is the page's first, and that resuming finds the right page after a restart or after more reloads. The same goes for the rule that paging across a reload or an upgrade skips nothing, which also needs two 64-bit hashes not to collide. That old sessions do get forgotten, however many there are, is only tested too.

### Gifts and their limit
A gift is a purchase, so all that's proved of purchases covers it. **It's also proved** that a Send screen shows the bundle, recipient and exact price that 1 sends, and that this recipient never changes. A Buy screen buys only for the caller.

It's proved that just the spellings under Gifts are read as a number, and only at the two screens that ask for one. There, 0 is Back, and no answer buys anything. Another phone's number leads to the Send screen for that bundle and number, the caller's own leads to the Buy screen, and anything else asks again. If the menu no longer has that screen, the customer is told so.

It's proved that no key takes a phone's gifts of the last 24 hours above the limit, or further above it. Each gift counts from its Send, unless it ended without a charge, and is kept for long enough to be counted. A Send is refused just if it would leave those gifts above the limit, and a purchase for oneself never is.

**It's only tested** that those steps add up to the limit holding for any 24 hours, across restarts and as old purchases are forgotten. Tests also check that a bundle with a gift helper has all three of a gift's screens, and that a receipt, "Your last purchase" and `unconfirmed` name the recipient.

### Calls that begin with a dial string
**It's proved** that a new call's keys are followed from the main menu, through the current menu in the caller's language, until one would buy or isn't offered. The reply is the page that they reach, and the last language that they chose is kept. The session is saved at that page and timed from the dial, so what's proved above covers its next key or redial. No dial buys anything. A dial follows no keys if it tells of a purchase, or if the session remembers its call id.

**It's only tested** that call ids do get remembered, so that a repeated dial gets the same screen, and that more than 160 bytes is refused. Tests on generated menus also check that pressing the same keys one at a time shows the same screen, and that the two calls then go on alike through Back, timeouts, redials and reloads.

### Where to find them
Each claim is written in the function or type that it's about, and src/meaning.stet says what a menu file's pages should be. A module's tests are beside it, except that src/session_tests/ has those of calls and src/daemon_tests/ has those of the whole daemon on a simulated machine, each with a file for each subject. The scripts in test/ run the built program. NOTES.md has the rules that must always hold, and the finer ones that this page leaves out.
