// Changes to the menu file while the daemon runs.
import server/scenarios { checkpoint }
import ../test_menus { sample }
import ./gateway { dial, dial_keys, follow, press }
import ./machine { edit_menu, with_daemon }

with scenarios

test "a bad menu file leaves the old menu in use until it's mended" {
  with_daemon(() => {
    since = checkpoint()
    edit_menu("Voice", "x".repeat(200))
    expect since.was_logged("the en wording of voice doesn't fit on a screen")
    expect dial("a").stdout.contains("2. Voice")
    edit_menu("x".repeat(200), "Calls")
    expect dial("b").stdout.contains("2. Calls")
  })
}

test "a reload with an emoji is refused, and one with a star is sent as UCS-2" {
  with_daemon(() => {
    since = checkpoint()
    edit_menu("Daily 100MB", "Hot 🔥")
    expect follow(dial("a"), "1").stdout.starts_with("continue 2 gsm7\nInternet\n1. Daily 100MB")
    expect since.was_logged("items[0].items[0].label.en") and since.was_logged("above U+FFFF")
    edit_menu("🔥", "★")
    expect press(2, "1").stdout == "continue 3 ucs2\nHot ★\nPrice 5 Br\n1. Buy\n0. Back\n"
  })
}

test "a dial string follows the menu that was last reloaded" {
  with_daemon(sample, () => {
    expect dial_keys("a", "1*2").stdout.contains("ዋጋ 17.50 ብር")
    edit_menu("17.50", "19")
    expect dial_keys("b", "1*2").stdout.contains("ዋጋ 19 ብር")
  })
}
