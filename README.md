# menud

A Linux daemon that holds keypad menu (USSD) sessions for a mobile carrier, in Amharic and English. It follows a menu file, pages long lists and texts, runs a helper command for each purchase, expires silent sessions, and lets a customer who redials resume. Sessions outlast reloads and restarts.

## Try it

    stet build
    tmp/main serve --socket tmp/menud.sock --data tmp/data \
      --menu sample/menu.json --helpers sample/helpers &

Once it prints `ready`, play the gateway:

    $ tmp/main dial --socket tmp/menud.sock --phone 251911000001 --call a
    continue 1 ucs2
    እንኳን ደህና መጡ
    1. ኢንተርኔት
    2. ድምፅ
    3. እገዛ
    4. Language
    $ tmp/main press --socket tmp/menud.sock --phone 251911000001 --screen 1 --key=1
    continue 2 ucs2
    ኢንተርኔት
    1. ዕለታዊ 100MB 5 ብር
    2. ዕለታዊ 500MB 17.50 ብር
    9. ቀጣይ
    0. ተመለስ

`serve --help` lists the timeouts. By default a screen waits a minute for a key, and can be resumed for five. SIGTERM stops the daemon once its running helpers have finished.

## The gateway
Run `dial` with a new `--call` id for each call. Then run `press` for each key, with the number of the screen that the customer is answering. The first line of output is `continue NUMBER ENCODING` or `end - ENCODING`, and the rest is the screen, to be sent in that encoding (`gsm7` or `ucs2`) without its final newline.

| Exit code | Meaning |
|-|-|
| 0 | Show the screen. |
| 1 | There was no answer. Send the same request again, which is always safe. |
| 2 | The request is malformed. |
| 3 | The session has moved past this request. Show nothing. |

A gateway can also use the socket directly, with a line of JSON each way (src/protocol.stet), such as `{"type":"press","phone":"251911000001","screen":1,"key":"1"}`. Whoever can write to the socket can act for any phone, so set the daemon's umask, or the socket's folder, to admit only the gateway.

## The menu file
See sample/menu.json. An item's `type` is `menu`, `bundle`, `text` or `language`. Its `id` is unique in the file and is how a session finds it after a reload, so never reuse an id for something else. `tmp/main check --menu sample/menu.json` prints every screen, or the file's mistake.

The daemon reloads the file when it changes, or at SIGHUP. A bad file is logged, and the old menu stays in use.

## Helpers
A bundle's `helper` names a program in the `--helpers` folder, which is run as `HELPER REFERENCE PHONE BUNDLE_ID PRICE`. It exits with 0 if it made the sale, 200 if the balance is too low, or 201 if it declined without charging. Any other ending, including a timeout or a crash of the daemon, leaves the purchase *unconfirmed*, and it isn't run again. `tmp/main unconfirmed --socket tmp/menud.sock` lists those, to look up in the billing system.

## What's proved, and what's only tested
The proofs take it that the store and the listener work as documented.

| Rule in NOTES.md | Proved | Only tested |
|-|-|-|
| 1. Screens fit | Every screen in a reply is at most 160 bytes. So it has at most 182 characters, or 80 if one is an Amharic letter. | The table of the GSM alphabet. That the daemon's own messages fit is checked on every call. |
| 2. Nothing is cut | A page shows the whole line of each of its choices. A list's entries, or a text's words, are divided among pages with none lost, repeated or reordered. | Finding a text's words and characters, putting the pages together, and where More and Back lead. |
| 3. A digit means what was shown | No digit has two meanings on a page. A key does what the session's saved page says, whatever the menu is now. | That the gateway prints that page, and that the next page is the chosen item's. |
| 4. Nobody pays twice | A key for any screen but the phone's latest changes nothing. A purchase uses up its screen, whose number is never used again. Only a queued purchase can be launched, and none is queued again. A helper starts once at most for each launch, and after a change has been saved. | That the saved change is that launch, and that it survives kills, power cuts and disk faults. |
| 5. Only what was confirmed | Each purchase is an offer from that phone's latest page, and keeps its bundle and price. | That the page's words state that offer, and that the helper is given it. |
| 6. Resuming and expiry | A new call that comes in time is offered the place in the menu that was reached. A key after the idle timeout changes nothing. | Redialing twice or after a purchase, and forgetting old sessions. |
