// Calls that begin with keys, as in *999*1*9*9*3#.
import tasks
import server/scenarios { CommandResult, wait }
import ../test_menus { sample }
import ./gateway { abebe, dial_keys, number_of, press }
import ./machine { cut_power_and_restart, helper_runs, with_daemon }

with scenarios

const amharic_main_menu = "እንኳን ደህና መጡ\n1. ኢንተርኔት\n2. ድምፅ\n3. እገዛ\n4. Language\n"
const amharic_voice = "ድምፅ\n1. ዕለታዊ 20 ደቂቃ 5 ብር\n2. ሳምንታዊ 100 ደቂቃ 25 ብር\n0. ተመለስ\n"

test "a dial string opens one screen, and Back leads to the page that has its bundle" {
  with_daemon(sample, () => {
    expect dial_keys("a", "1*9*9*3").stdout
      == "continue 1 ucs2\nወርሃዊ 50GB\nዋጋ 1200 ብር\n1. ግዛ\n0. ተመለስ\n"
    expect press(1, "0").stdout.lines() == [
      "continue 2 ucs2",
      "ኢንተርኔት",
      "1. ወርሃዊ 10GB 480 ብር",
      "2. ወርሃዊ 20GB 750 ብር",
      "3. ወርሃዊ 50GB 1200 ብር",
      "0. ተመለስ",
    ]
  })
}

test "a dial string chooses a language, and a later one gives way to the purchase that was made" {
  with_daemon(sample, () => {
    expect dial_keys("a", each("4*2*2*2", "4*2*2*2*1")).stdout
      == "continue 1 gsm7\nWeekly 100 min\nPrice 25 Br\n1. Buy\n0. Back\n"
    wait(10s)
    expect Exec.calls.is_empty()
    expect press(1, "1").stdout == "end - gsm7\nWeekly 100 min\nPurchase complete.\n"
    expect dial_keys("b", "2").stdout
      == "continue 3 gsm7\nYour last purchase:\nWeekly 100 min\nPurchase complete.\n0. Main menu\n"
    expect press(3, "0").stdout
      == "continue 4 gsm7\nWelcome\n1. Internet\n2. Voice\n3. Help\n4. Language\n"
    expect helper_runs() == ["/helpers/buy-bundle {abebe} week-100min 25.00"]
  })
}

test "a dial string gives a gift's number, or is asked for it again" {
  with_daemon(sample, () => {
    expect dial_keys("a", "4*2*1*5*2*0911000002").stdout
      == "continue 1 gsm7\nMonthly 2GB\nFor 0911000002\nPrice 130 Br\n1. Send\n0. Back\n"
    expect dial_keys("b", "1*5*2*0811").stdout
      == "continue 2 gsm7\nMonthly 2GB\nEnter a number like 09xxxxxxxx.\n0. Back\n"
  })
}

test "a dial string shows the screen where it stopped, with no message" {
  with_daemon(sample, () => {
    expect dial_keys("a", each("2*7*1", "2**1", "2*0*2")).stdout
      == "continue 1 ucs2\n{amharic_voice}"
    expect dial_keys("b", each("8*2", "--help", "-1")).stdout
      == "continue 2 ucs2\n{amharic_main_menu}"
  })
}

test "a dial string replaces the place to resume at, and empty keys resume there after a restart" {
  with_daemon(sample, () => {
    second_page = "ካቆሙበት መቀጠል ይችላሉ። ለአንድ ግዢ ሁለት ጊዜ አይከፍሉም።\n0. ተመለስ\n"
    _ = dial_keys("a", "2")
    expect dial_keys("b", "3*9").stdout == "continue 2 ucs2\n{second_page}"
    cut_power_and_restart()
    expect dial_keys("c", "").stdout == "continue 3 ucs2\nካቆሙበት መቀጠል ይፈልጋሉ?\n1. ቀጥል\n0. ዋና ማውጫ\n"
    expect press(3, "1").stdout == "continue 4 ucs2\n{second_page}"
  })
}

test "a repeated dial is known by its call id, whatever its keys" {
  with_daemon(sample, () => {
    for keys in ["2", "3"] {
      expect dial_keys("a", keys).stdout == "continue 1 ucs2\n{amharic_voice}"
    }

    expect press(1, "1").stdout == "continue 2 ucs2\nዕለታዊ 20 ደቂቃ\nዋጋ 5 ብር\n1. ግዛ\n0. ተመለስ\n"
    expect dial_keys("a", "2").exit_code == 3
  })
}

test "a dial string of more than 160 bytes is malformed, and leaves the session alone" {
  with_daemon(sample, () => {
    longest = "2*0*".repeat(40)
    expect dial_keys("a", longest).stdout == "continue 1 ucs2\n{amharic_main_menu}"
    expect dial_keys("b", each("{longest}2", "፩".repeat(54))) == CommandResult {
      exit_code: 2,
      stderr: "menud: --keys must be at most 160 bytes (see --help)\n",
    }

    expect press(1, "2").stdout == "continue 2 ucs2\n{amharic_voice}"
  })
}

test "two dial strings that race leave just the later one's screen taking keys" {
  with_daemon(() => {
    shown = simulate(only: [], () => tasks.map_index(2, i => dial_keys("call-{i}", "2*{i + 1}*1")))
    expect shown[0].stdout.contains("Price 5 Br") and shown[1].stdout.contains("Price 25 Br")
    expect press(1, "1").exit_code == 3 and Exec.calls.is_empty()
    _ = press(2, "1")
    sold = if number_of(shown[0]) == 2 { "day-20min 5.00" } else { "week-100min 25.00" }
    expect helper_runs() == ["/helpers/buy-bundle {abebe} {sold}"]
  })
}

test "a Buy that races a dial string for the same bundle is charged once" {
  with_daemon(() => {
    _ = dial_keys("a", "1*1")
    (bought, dialed) =
      simulate(only: [], () => tasks.all(() => press(1, "1"), () => dial_keys("b", "1*1*1")))
    expect dialed.stdout.contains("1. Buy") == (bought.exit_code == 3)
    _ = press(2, "1")
    wait(10s)
    expect Exec.calls.size == 1
  })
}

test "whatever fails, a repeated dial string shows one screen, and its language is kept" {
  with_daemon(sample, flags: "--idle-timeout 1h", () => {
    simulate(() => { _ = dial_keys("a", "4*2*2*2*1") })
    expect dial_keys("a", "4*2*2*2*1").stdout
      == "continue 1 gsm7\nWeekly 100 min\nPrice 25 Br\n1. Buy\n0. Back\n"
    cut_power_and_restart()
    expect press(1, "0").stdout.starts_with("continue 2 gsm7\nVoice\n") and Exec.calls.is_empty()
  })
}
