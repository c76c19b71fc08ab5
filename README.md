# menud

A daemon that holds keypad menu (USSD) sessions for a mobile carrier, in Amharic and English.
