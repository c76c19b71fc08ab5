// The daemon on data folders that earlier versions of it saved.
import server/scenarios
import ../test_menus { english_sample, gift_menu }
import ./gateway { abebe, dial, list_unconfirmed, press }
import ./machine { SavedData, helper_runs, with_daemon }

with scenarios

// This was saved when a menu could still have emoji and blank pages.
const files_with_emoji = embed "data_with_emoji/"

const data_with_emoji = SavedData {
  files: files_with_emoji,
  saved_at: Moment.from_seconds(1_799_251_916),
}

test "a Buy screen that was saved with an emoji still buys, and just once" {
  with_daemon(english_sample.replace("Daily 100MB", "Hot"), data: data_with_emoji, () => {
    expect press(2, "1").stdout == "continue 3 ucs2\nHot 🔥\nPrice 5 Br\n1. Buy\n0. Back\n"
    for _ in 0..2 {
      expect press(3, "1").stdout == "end - ucs2\nHot 🔥\nPurchase complete.\n"
    }

    expect Exec.calls.size == 1 and Exec.calls[0][2..] == [abebe, "day-100mb", "5.00"]
  })
}

test "a purchase that was saved with an emoji is still told to its customer" {
  with_daemon(english_sample, data: data_with_emoji, () => {
    expect dial("b", phone: "251911000002").stdout
      == "continue 15 ucs2\nYour last purchase:\nHot 🔥\nPurchase complete.\n0. Main menu\n"
  })
}

test "a reader whose text now has other pages starts it again, and so skips nothing" {
  gap = `\n`.repeat(400)
  with_daemon(english_sample.replace("To buy", "a{gap}b{gap}To buy"), data: data_with_emoji, () => {
    // They were on the blank page after "a". The page with the next number now comes after "b".
    expect press(10, "9", phone: "251911000003").stdout == "continue 15 gsm7\na\n9. More\n0. Back\n"
  })
}

test "a reader of any other text keeps the place that an earlier release saved" {
  with_daemon(english_sample, data: data_with_emoji, () => {
    expect press(14, "9", phone: "251911000004").stdout.starts_with("continue 15 ucs2\nካቆሙበት")
  })
}

// This was saved just before gifts were added.
const files_before_gifts = embed "data_before_gifts/"

const data_before_gifts = SavedData {
  files: files_before_gifts,
  saved_at: Moment.from_seconds(1_799_307_662),
}

test "a purchase and a Buy screen that were saved before there were gifts work as they did" {
  with_daemon(gift_menu(), data: data_before_gifts, () => {
    expect list_unconfirmed() == "1799307661121-2 251911000001 day 5.00\n"

    expect press(5, "2", "251911000003").stdout
      == "continue 6 gsm7\nDaily\nPrice 5 Br\n1. Buy\n2. Gift\n0. Back\n"
    expect press(6, "1", "251911000003").stdout == "end - gsm7\nDaily\nPurchase complete.\n"
    expect helper_runs() == ["/helpers/buy-bundle 251911000003 day 5.00"]
  })
}
