// Gifts, from the number screen to the helper.
import tasks
import server/scenarios
import ../test_menus { gift_menu }
import ./gateway { abebe, dial, from_main_menu, gift_receipt, mother, number_of, press }
import ./machine { cut_power_and_restart, helper_runs, with_daemon }

with scenarios

test "a gift is sent once, by the gift helper, and leaves its recipient's session alone" {
  with_daemon(gift_menu(), () => {
    expect from_main_menu("1").stdout
      == "continue 2 gsm7\nDaily\nPrice 5 Br\n1. Buy\n2. Gift\n0. Back\n"
    expect press(2, "2").stdout
      == "continue 3 gsm7\nDaily\nEnter the recipient's number.\n0. Back\n"
    expect press(3, each("0911000002", "+251911000002")).stdout
      == "continue 4 gsm7\nDaily\nFor 0911000002\nPrice 5 Br\n1. Send\n0. Back\n"
    for _ in 0..2 { expect press(4, "1").stdout == gift_receipt }
    cut_power_and_restart()
    expect press(4, "1").stdout == gift_receipt
    expect helper_runs() == ["/helpers/gift-bundle 251911000001 day 5.00 251911000002"]
    expect dial("a", mother).stdout == "continue 6 gsm7\nWelcome\n1. Daily 5 Br\n"
  })
}

test "the gateway can pass an empty answer, or one with a space, as a key" {
  with_daemon(gift_menu(), () => {
    expect press(number_of(from_main_menu("1 2")), each("''", "'0911 000002'")).stdout
      == "continue 4 gsm7\nDaily\nEnter a number like 09xxxxxxxx.\n0. Back\n"
  })
}

test "a gift's last screen leaves out a long label, and keeps the number" {
  with_daemon(gift_menu(amharic_letters: 44), () => {
    label = "ሀ".repeat(44)
    expect from_main_menu("1 2 0911000002").stdout
      == "continue 4 ucs2\n{label}\nለ 0911000002\nዋጋ 5 ብር\n1. ላክ\n0. ተመለስ\n"
    expect press(4, "1").stdout == "end - ucs2\n{label}\nለ 0911000002\nግዢው ተሳክቷል።\n"
    expect dial("b").stdout == "continue 6 ucs2\nየመጨረሻ ግዢዎ፦\nለ 0911000002\nግዢው ተሳክቷል።\n0. ዋና ማውጫ\n"
  })
}

test "two numbers that race for one screen leave a Send screen for just the one that's shown" {
  with_daemon(gift_menu(), () => {
    _ = from_main_menu("1 2")
    replies = simulate(only: [], () => tasks.map_index(2, i => press(3, "091100000{i + 2}")))
    expect replies.map(reply => reply.exit_code).sorted() == [0, 3]
    last_digit = if replies[0].exit_code == 0 { 2 } else { 3 }
    expect replies[last_digit - 2].stdout.contains("For 091100000{last_digit}\n")
    _ = press(4, "1")
    expect helper_runs() == ["/helpers/gift-bundle {abebe} day 5.00 25191100000{last_digit}"]
  })
}
