# Reviews

## 2027-01-07, at 3992964
Two small bugs. Neither charges anyone wrongly.

### Bugs
**1. A line passes for a choice if its space is a no-break one, or a zero-width space comes first.** Pasted text often has these.
- Input: a text whose English is `"Your bundle renews each day at midnight until your balance is 0.\u00a0Top up to go on."`.
- Right answer: no page begins with "0. ", as happens with a plain space there. NOTES.md says that no line may pass for one of its screen's choices, that a text never breaks just before "0. ", and that no-break and zero-width spaces are white space.
- What it did: `check` accepts it, and its second page is "0. Top up to go on. / 0. Back".
- Also accepted, where the plain spelling is refused: the text `"Need help?\n0.\u00a0Call an agent"`, and a submenu labeled `"2.\u00a0Voice"` or `"\u200b2. Voice"`. That submenu shows "2. Voice / 1. Daily 5 Br / 2. Weekly 25 Br / 0. Back", with two lines for 2.

**2. Resuming loses the place in a list because of a reload from before that page was shown.**
- Input: with the sample menu, dial with `1`. Add a bundle at the end of the data list, and reload. Press 9, which shows the page that begins "ሳምንታዊ 1GB". Add a bundle at the start of that list, and reload. Redial, and press 1 to continue.
- Right answer: the page with "ሳምንታዊ 1GB". NOTES.md says that resuming keeps the place if the entries after it are as they were, and they haven't changed since the customer saw that page. It's what the program shows if the first reload comes before the dial.
- What it did: it showed the list's first page. No entry is skipped.

### For the owner to decide
Each of these was tried. Only the first is news to README.md and NOTES.md.
- **A data folder that goes back in time can charge twice.** After a gift, I restored a backup from just before its Send, and repeated that key within the idle timeout. The helper ran again under a new reference, so 1200 Br was given under a limit of 1000. After a purchase and a `kill -9`, I cut the last 250 bytes of records off `state.1`. On restarting at once, the helper ran again under the same reference, with no request and no warning. A file that's cut after a clean stop is refused. Should operators be told to wait out the timeouts after a restore?
- **A wrong date loses the unconfirmed list.** Ten seconds of a date 31 days ahead erased it for good, and freed the gift limit. With the date set back an hour, a Buy screen still bought after 30 minutes. Both were on the simulated machine.
- **A reused id changes what a digit means.** "1. x" named a submenu, and after a reload 1 opened the Buy screen of a 900 Br bundle. A customer who presses 1 again from habit buys it. The spec says that a digit always means what the screen said.
- **A Buy screen sells a bundle that a reload has withdrawn,** unless the helper declines.
- **Too few open files fail purchases.** With a limit of 256, 316 of 500 simultaneous purchases failed without a charge. With 1,024, none of 1,500 did.
- **A dial string is dropped at every redial after a purchase,** until the customer presses 0 or stays away for five minutes. The ticket asks for that.
- **The previous release's daemon refuses even `--keys ''`,** so a gateway that always passes the option fails every dial until the daemon is restarted.
- Back from an entry that a reload moved passes over the entries between, and a page of soft hyphens looks blank.

### Tried, and found right
- 3,000 random dial strings against the same keys pressed one at a time, each followed by Back and a redial. Empty, long, dashed and non-UTF-8 keys, and malformed JSON.
- 1,185 random accepted texts in both scripts, for lost characters and blank pages. Odd prices, menus 60 deep, 80,000 bundles (1.2 s) and texts of 400,000 words (0.4 s).
- A menu replaced in place, by a rename, by a swapped link and with its folder. A second daemon on the same socket or data.
- Helpers that are missing, linked, not runnable or leave children, and folders with odd names. SIGTERM during a helper of 100 s.
- Three callers racing one phone to its gift limit, and 50,000 unconfirmed purchases across a kill.

## 2027-01-07, at 2f43265
This one looked where the review above didn't. Four small bugs, and none charges anyone twice. The code is unchanged since that review, so its two are still open.

### Bugs
**1. A disk fault of a second or two loses a helper's answer for good.**
- Input: the sample menu, and a gift helper that runs `sleep 1; exit 200`. Dial `4*2*1*7*2*0911000002`, and press 1 to send 750 Br. From 0.9 s to 2.4 s later, make the daemon's writes fail (I lowered its file size limit with `prlimit`, and put it back). Redial until there's a result, and then send a gift of 480 Br.
- Right answer: "Your balance is too low." once the disk works again, and the second gift goes to its helper. README.md says that 200 means that, and that a gift doesn't count if it's known not to have been charged. The helper ended in time, the daemon never stopped, and its log gives the outcome as `no_balance`.
- What it did: it said "In progress" for 45 s, with no menu, though those redials were being saved. It then said "Not confirmed. Check your balance.", listed the gift as unconfirmed, and refused the second gift as over the limit. With `exit 0`, a sale that was made is "Not confirmed" too. A fault of 0.2 s did no harm.

**2. A helper that's being copied into place makes purchases unconfirmed, though it never ran.**
- Input: hold `gift-bundle` open for writing, as `cp` or `scp` does during an update, and send that gift of 750 Br. Close the file, and send one of 480 Br.
- Right answer: "Purchase failed. You were not charged.", and the second gift is sent. Linux refuses to start a file that's open for writing, and README.md says that a helper which certainly couldn't be started has charged nobody.
- What it did: it logged "it's busy", said "Not confirmed. Check your balance.", and refused the second gift as over the limit.

**3. A page can break inside a time of day that's written with ፡.**
- Input: a text whose Amharic is `ውድ የሌሊት ጥቅል ከቀሪ ሂሳብዎ ላይ ይቀነሳል። ጥቅሉ የሚያገለግለው ከምሽቱ 5፡30 እስከ ንጋቱ 12፡30 ድረስ ብቻ ነው።`
- Right answer: "12፡30" is on one page. NOTES.md says that a text breaks between words, and here ፡ is a colon between digits, in a text that has spaces.
- What it did: the first page ends "እስከ ንጋቱ 12፡", which reads as "until 12", and the second begins "30 ድረስ". A closing quote is cut off in the same way: `።”` can leave a page that begins with "”".

**4. A text that's edited and then put back resumes pages ahead of the reader's last screen.**
- Input: the sample with English as its default, and "w0 w1 … w199" as its help. Dial `3*9*9`. Add a word at the start of the text, reload, and press 9, which rightly shows the first page. Put the old text back, and reload. Redial, and press 1 to continue.
- Right answer: the first page. That's where the reader was, and NOTES.md says that an edited text starts again when they resume.
- What it did: it showed the fourth page, which begins "w121". No word is skipped. It's much like the earlier review's second bug.

### For the owner to decide
- **Helpers can't gain rights.** They run with `NoNewPrivs: 1`, though the daemon was started without it, and README.md doesn't say so. That stops `sudo` and set-id programs, so a helper that reaches billing that way would leave its purchases unconfirmed. I saw the flag, but didn't try `sudo`.
- **An edit in place that keeps the menu's size and modification time isn't reloaded.** After a price went from 25 to 35 that way, new callers were still offered 25 until a SIGHUP. README.md says that the file is reloaded when it changes.
- **Other spellings of a choice are accepted in a text,** such as the lines "0.Agent" and "0) Agent" above "0. Back". A page can also begin with a line that's just "0.".
- **A daemon whose socket is removed keeps running,** with nothing in its log, and no call reaches it until it's restarted.

### Tried, and found right
- 600,000 unconfirmed purchases from 100 connections, through several rewrites of the log. Listing them took 0.9 s, a restart took 2 s, and none was lost. The slowest dial took 2.9 s.
- Filling a memory limit of 48 MB with 180,000 purchases. Requests got `try_again`, no purchase failed, and it recovered by itself.
- Every character from U+0021 to U+FFFF in one text. Each that's accepted arrives in order, and `press` prints just what the socket sent.
- A menu with a byte order mark, a repeated or misspelled field, half a surrogate pair, or 20,000 levels.
- Half-closed, pipelined and CRLF requests, a gateway that hangs up just after Buy, and `--key` values that look like options. A frozen daemon, and a log that nobody reads.
- Helpers that stop themselves, read their input, or catch the timeout's signal and exit with 0 or 201. A helper and its detached child both die with a killed daemon. SIGINT, SIGHUP and SIGTERM sent to the daemon's whole group spare a running helper.
- Links to the socket, the data and the helpers, and a helpers link that's swapped while in use. `--helpers .`, a folder name that isn't UTF-8, and `--socket` naming the menu file. A data folder that's removed or replaced while in use sells nothing more.
