# Reviews

## 2027-01-07, at 3992964
Two small bugs. Neither charges anyone wrongly.

### Bugs
**1. A line passes for a choice if its space is a no-break one, or a zero-width space comes first.** Pasted text often has these.
- Input: a text whose English is `"Your bundle renews each day at midnight until your balance is 0.\u00a0Top up to go on."`.
- Right answer: no page begins with "0. ", as happens with a plain space there. NOTES.md says that no line may pass for one of its screen's choices, that a text never breaks just before "0. ", and that no-break and zero-width spaces are white space.
- What it did: `check` accepts it, and its second page is "0. Top up to go on. / 0. Back".
- Also accepted, where the plain spelling is refused: the text `"Need help?\n0.\u00a0Call an agent"`, and a submenu labeled `"2.\u00a0Voice"` or `"\u200b2. Voice"`. That submenu shows "2. Voice / 1. Daily 5 Br / 2. Weekly 25 Br / 0. Back", with two lines for 2.

**2. Resuming loses the place in a list because of a reload from before that page was shown.**
- Input: with the sample menu, dial with `1`. Add a bundle at the end of the data list, and reload. Press 9, which shows the page that begins "ሳምንታዊ 1GB". Add a bundle at the start of that list, and reload. Redial, and press 1 to continue.
- Right answer: the page with "ሳምንታዊ 1GB". NOTES.md says that resuming keeps the place if the entries after it are as they were, and they haven't changed since the customer saw that page. It's what the program shows if the first reload comes before the dial.
- What it did: it showed the list's first page. No entry is skipped.

### For the owner to decide
Each of these was tried. Only the first is news to README.md and NOTES.md.
- **A data folder that goes back in time can charge twice.** After a gift, I restored a backup from just before its Send, and repeated that key within the idle timeout. The helper ran again under a new reference, so 1200 Br was given under a limit of 1000. After a purchase and a `kill -9`, I cut the last 250 bytes of records off `state.1`. On restarting at once, the helper ran again under the same reference, with no request and no warning. A file that's cut after a clean stop is refused. Should operators be told to wait out the timeouts after a restore?
- **A wrong date loses the unconfirmed list.** Ten seconds of a date 31 days ahead erased it for good, and freed the gift limit. With the date set back an hour, a Buy screen still bought after 30 minutes. Both were on the simulated machine.
- **A reused id changes what a digit means.** "1. x" named a submenu, and after a reload 1 opened the Buy screen of a 900 Br bundle. A customer who presses 1 again from habit buys it. The spec says that a digit always means what the screen said.
- **A Buy screen sells a bundle that a reload has withdrawn,** unless the helper declines.
- **Too few open files fail purchases.** With a limit of 256, 316 of 500 simultaneous purchases failed without a charge. With 1,024, none of 1,500 did.
- **A dial string is dropped at every redial after a purchase,** until the customer presses 0 or stays away for five minutes. The ticket asks for that.
- **The previous release's daemon refuses even `--keys ''`,** so a gateway that always passes the option fails every dial until the daemon is restarted.
- Back from an entry that a reload moved passes over the entries between, and a page of soft hyphens looks blank.

### Tried, and found right
- 3,000 random dial strings against the same keys pressed one at a time, each followed by Back and a redial. Empty, long, dashed and non-UTF-8 keys, and malformed JSON.
- 1,185 random accepted texts in both scripts, for lost characters and blank pages. Odd prices, menus 60 deep, 80,000 bundles (1.2 s) and texts of 400,000 words (0.4 s).
- A menu replaced in place, by a rename, by a swapped link and with its folder. A second daemon on the same socket or data.
- Helpers that are missing, linked, not runnable or leave children, and folders with odd names. SIGTERM during a helper of 100 s.
- Three callers racing one phone to its gift limit, and 50,000 unconfirmed purchases across a kill.
