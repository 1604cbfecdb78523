{
  "mm_per_meter": 4,
  "least_height": 15,
  "line_gap": 220,
  "rates": {
    "coats": 2,
    "square_meters_per_liter": 10,
    "tin_ml": 250,
    "tin_price": 38.00,
    "setup_minutes": 45,
    "minutes_per_letter": 4,
    "minutes_per_square_meter": 40,
    "price_per_hour": 35.00
  },
  "alphabet": {
    "gap": 120,
    "pairs": {
      "AV": -70, "VA": -70, "AW": -40, "WA": -40, "AY": -80, "YA": -80, "AT": -50, "TA": -50,
      "LT": -60, "LV": -50, "LY": -70, "FA": -20, "PA": -20, "LA": 70, "AA": 60, "TT": 70,
      "AC": 50, "AG": 50, "AO": 50, "OA": 50, "DA": 50, "KO": 40, "TO": 60, "OT": 60, "OO": 90,
      "HI": 160, "IN": 160, "NI": 160, "IL": 160, "MI": 160, "IM": 160, "11": 160
    },
    "letters": {
      " ": { "width": 220, "ink": 0 },
      "A": { "width": 760, "ink": 40 },
      "B": { "width": 640, "ink": 60 },
      "C": { "width": 680, "ink": 42 },
      "D": { "width": 680, "ink": 52 },
      "E": { "width": 560, "ink": 56 },
      "F": { "width": 540, "ink": 45 },
      "G": { "width": 720, "ink": 48 },
      "H": { "width": 660, "ink": 52 },
      "I": { "width": 170, "ink": 100 },
      "J": { "width": 480, "ink": 42 },
      "K": { "width": 660, "ink": 48 },
      "L": { "width": 530, "ink": 40 },
      "M": { "width": 840, "ink": 58 },
      "N": { "width": 660, "ink": 58 },
      "O": { "width": 740, "ink": 48 },
      "P": { "width": 610, "ink": 50 },
      "Q": { "width": 740, "drop": 120, "ink": 46 },
      "R": { "width": 650, "ink": 55 },
      "S": { "width": 620, "ink": 52 },
      "T": { "width": 640, "ink": 38 },
      "U": { "width": 660, "ink": 48 },
      "V": { "width": 720, "ink": 40 },
      "W": { "width": 1040, "ink": 46 },
      "X": { "width": 700, "ink": 44 },
      "Y": { "width": 700, "ink": 33 },
      "Z": { "width": 620, "ink": 48 },
      "Ɛ": { "width": 600, "ink": 50 },
      "Ɔ": { "width": 680, "ink": 42 },
      "Ŋ": { "width": 660, "drop": 200, "ink": 46 },
      "Ɖ": { "width": 760, "ink": 50 },
      "Ƒ": { "width": 660, "drop": 200, "ink": 36 },
      "Ɣ": { "width": 720, "drop": 200, "ink": 40 },
      "Ʋ": { "width": 680, "ink": 48 },
      "Ã": { "width": 760, "rise": 260, "ink": 35 },
      "Ẽ": { "width": 560, "rise": 260, "ink": 48 },
      "É": { "width": 560, "rise": 260, "ink": 46 },
      "Ĩ": { "width": 380, "rise": 260, "ink": 42 },
      "Õ": { "width": 740, "rise": 260, "ink": 42 },
      "Ũ": { "width": 660, "rise": 260, "ink": 42 },
      "Ɛ̃": { "width": 600, "rise": 260, "ink": 44 },
      "Ɔ̃": { "width": 680, "rise": 260, "ink": 38 },
      "0": { "width": 590, "ink": 55 },
      "1": { "width": 340, "ink": 52 },
      "2": { "width": 570, "ink": 52 },
      "3": { "width": 570, "ink": 50 },
      "4": { "width": 630, "ink": 46 },
      "5": { "width": 570, "ink": 54 },
      "6": { "width": 580, "ink": 58 },
      "7": { "width": 550, "ink": 38 },
      "8": { "width": 590, "ink": 62 },
      "9": { "width": 580, "ink": 58 },
      ".": { "width": 170, "ink": 17 },
      ",": { "width": 180, "drop": 160, "ink": 20 },
      ":": { "width": 170, "ink": 34 },
      ";": { "width": 180, "drop": 160, "ink": 34 },
      "'": { "width": 160, "ink": 32 },
      "’": { "width": 180, "ink": 30 },
      "\"": { "width": 400, "ink": 26 },
      "!": { "width": 170, "ink": 82 },
      "?": { "width": 540, "ink": 36 },
      "-": { "width": 340, "ink": 16 },
      "–": { "width": 520, "ink": 16 },
      "+": { "width": 540, "ink": 26 },
      "/": { "width": 380, "ink": 36 },
      "(": { "width": 260, "drop": 120, "ink": 52 },
      ")": { "width": 260, "drop": 120, "ink": 52 },
      "&": { "width": 740, "ink": 50 },
      "@": { "width": 940, "drop": 120, "ink": 44 },
      "%": { "width": 860, "ink": 38 },
      "#": { "width": 660, "ink": 50 },
      "*": { "width": 420, "ink": 22 },
      "₵": { "width": 680, "drop": 120, "ink": 46 }
    }
  }
}
