expect Word.read("Öl ж!").characters == ['Ö', 'l', ' ', 'ж', '!']
expect Word.read("éééééééééééé") succeeds
expect Word.read("abcdefghijklm") fails Refusal.too_long
expect Word.read("a虹b") fails Refusal.no_mold('虹')
