#ηψΙΝςΣHω©CΜ•SZ¶½Κ³·U~°β#›“²^βάτ'tg