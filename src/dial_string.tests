import ./test_menus { load, sample }

fn destination(keys: Str, language: Language = :am) -> Destination {
  follow(keys, "251911000001", language, load(sample))
}

fn spot_for(keys: Str) -> Spot { destination(keys).spot }

test spot_for {
  "1*9*9*3"              => :inside("month-50gb", 0)
  "1*9*0*2"              => :inside("day-500mb", 0)
  "4*2*1*5*2*0911000002" => :send_gift("month-2gb", "251911000002")
}

test "a string stops at a key that its screen doesn't offer" {
  expect spot_for(each("2*7*1", "2**1", "2*", "2*11", "2* 1", "2*1#", "2*፩")) == :inside("voice", 0)
  expect spot_for(each("8*2", "*2", "0*2", "*", "22")) == :top
}

test "a string stops at Buy or Send, and drops the keys after it" {
  rest = each("1", "1*1", "1*0", "1*2")
  expect spot_for("4*2*1*5*{rest}") == :inside("month-2gb", 0)
  expect spot_for("4*2*1*5*2*0911000002*{rest}") == :send_gift("month-2gb", "251911000002")
}

test "a number screen takes any key, and only 0 is a choice there" {
  gift = "4*2*1*5*2"
  wrong = each("0811", "1", "2", "")
  expect spot_for("{gift}*{wrong}") == :ask_again("month-2gb")
  expect spot_for("{gift}*{wrong}*+251711000002") == :send_gift("month-2gb", "251711000002")
  expect spot_for("{gift}*{each("0", "0911000001", "0911000001*1")}") == :inside("month-2gb", 0)
}

test "keys are read in the caller's language, until the string chooses another" {
  expect destination("1*9*1", :am) == Destination { spot: :inside("week-1gb", 0) }
  expect destination("1*9*1", :en) == Destination { spot: :inside("month-50gb", 0) }
  expect destination("4*2*1*9*1", :am)
    == Destination { spot: :inside("month-50gb", 0), chosen: :en }
  expect destination("4*2*4*1*8*4*2", :en) == Destination { spot: :top, chosen: :am }
}
