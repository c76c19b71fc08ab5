{
  "default_language": "am",
  "title": {"am": "እንኳን ደህና መጡ", "en": "Welcome"},
  "items": [
    {"type": "menu", "id": "data", "label": {"am": "ኢንተርኔት", "en": "Internet"}, "items": [
      {"type": "bundle", "id": "day-100mb", "label": {"am": "ዕለታዊ 100MB", "en": "Daily 100MB"}, "price": 5, "helper": "buy-bundle"},
      {"type": "bundle", "id": "day-500mb", "label": {"am": "ዕለታዊ 500MB", "en": "Daily 500MB"}, "price": 17.50, "helper": "buy-bundle"},
      {"type": "bundle", "id": "week-1gb", "label": {"am": "ሳምንታዊ 1GB", "en": "Weekly 1GB"}, "price": 60, "helper": "buy-bundle"},
      {"type": "bundle", "id": "week-3gb", "label": {"am": "ሳምንታዊ 3GB", "en": "Weekly 3GB"}, "price": 150, "helper": "buy-bundle"},
      {"type": "bundle", "id": "month-2gb", "label": {"am": "ወርሃዊ 2GB", "en": "Monthly 2GB"}, "price": 130, "helper": "buy-bundle", "gift_helper": "gift-bundle"},
      {"type": "bundle", "id": "month-10gb", "label": {"am": "ወርሃዊ 10GB", "en": "Monthly 10GB"}, "price": 480, "helper": "buy-bundle", "gift_helper": "gift-bundle"},
      {"type": "bundle", "id": "month-20gb", "label": {"am": "ወርሃዊ 20GB", "en": "Monthly 20GB"}, "price": 750, "helper": "buy-bundle", "gift_helper": "gift-bundle"},
      {"type": "bundle", "id": "month-50gb", "label": {"am": "ወርሃዊ 50GB", "en": "Monthly 50GB"}, "price": 1200, "helper": "buy-bundle"}
    ]},
    {"type": "menu", "id": "voice", "label": {"am": "ድምፅ", "en": "Voice"}, "items": [
      {"type": "bundle", "id": "day-20min", "label": {"am": "ዕለታዊ 20 ደቂቃ", "en": "Daily 20 min"}, "price": 5, "helper": "buy-bundle"},
      {"type": "bundle", "id": "week-100min", "label": {"am": "ሳምንታዊ 100 ደቂቃ", "en": "Weekly 100 min"}, "price": 25, "helper": "buy-bundle"}
    ]},
    {"type": "text", "id": "help", "label": {"am": "እገዛ", "en": "Help"}, "text": {
      "am": "ጥቅል ለመግዛት ቁጥሩን ይምረጡ። ዋጋው ከቀሪ ሂሳብዎ ላይ ይቀነሳል። መስመሩ ከተቋረጠ እንደገና ደውለው ካቆሙበት መቀጠል ይችላሉ። ለአንድ ግዢ ሁለት ጊዜ አይከፍሉም።",
      "en": "To buy a bundle, choose its number and then confirm. The price is taken from your balance. If you are cut off, dial again soon and you can continue where you left off. You never pay twice for one purchase."
    }},
    {"type": "menu", "id": "language", "label": {"am": "Language", "en": "Language"}, "items": [
      {"type": "language", "id": "amharic", "label": {"am": "አማርኛ", "en": "አማርኛ"}, "language": "am"},
      {"type": "language", "id": "english", "label": {"am": "English", "en": "English"}, "language": "en"}
    ]}
  ]
}
