{
  "languages": {
    "de": {
      "separators": {"decimal": ["point", "comma"], "grouping": ["apostrophe", "space"]},
      "units": {
        "CHF": {"before": ["CHF", "Fr."], "after": ["CHF", "Fr.", "Franken", "Schweizer Franken"]},
        "EUR": {"before": ["EUR", "€"], "after": ["EUR", "€", "Euro"]},
        "%": {"after": ["%", "Prozent"]},
        "‰": {"after": ["‰", "Promille"]}
      },
      "durations": {
        "minute": ["Minute", "Minuten"],
        "hour": ["Stunde", "Stunden"],
        "day": ["Tag", "Tage", "Tagen", "Tages", "Kalendertage", "Kalendertagen", "tägige", "tägigen"],
        "working_day": ["Arbeitstag", "Arbeitstage", "Arbeitstagen"],
        "week": ["Woche", "Wochen"],
        "month": ["Monat", "Monate", "Monaten", "Monats", "monatige", "monatigen"],
        "year": ["Jahr", "Jahre", "Jahren", "Jahres"]
      },
      "scales": {"hundert": 100, "tausend": 1000, "Mio.": 1000000, "Mio": 1000000, "Million": 1000000, "Millionen": 1000000, "Mrd.": 1000000000, "Milliarde": 1000000000, "Milliarden": 1000000000},
      "fillers": ["in", "volle", "vollen", "weitere", "weiteren", "aufeinanderfolgende", "aufeinanderfolgenden"],
      "joiners": ["bis", "und", "oder"]
    },
    "fr": {
      "separators": {"decimal": ["point", "comma"], "grouping": ["apostrophe", "space"]},
      "units": {
        "CHF": {"before": ["CHF", "fr."], "after": ["CHF", "fr.", "franc", "francs", "francs suisses"]},
        "EUR": {"before": ["EUR", "€"], "after": ["EUR", "€", "euro", "euros"]},
        "%": {"after": ["%", "pour cent"]},
        "‰": {"after": ["‰", "pour mille"]}
      },
      "durations": {
        "minute": ["minute", "minutes"],
        "hour": ["heure", "heures"],
        "day": ["jour", "jours"],
        "working_day": ["jour ouvrable", "jours ouvrables", "jour ouvré", "jours ouvrés"],
        "week": ["semaine", "semaines"],
        "month": ["mois"],
        "year": ["an", "ans", "année", "années"]
      },
      "scales": {"cent": 100, "cents": 100, "mille": 1000, "mio": 1000000, "million": 1000000, "millions": 1000000, "milliard": 1000000000, "milliards": 1000000000},
      "fillers": ["en", "de", "d'", "premiers", "derniers"],
      "joiners": ["à", "et", "ou"]
    },
    "it": {
      "separators": {"decimal": ["point", "comma"], "grouping": ["apostrophe", "space"]},
      "units": {
        "CHF": {"before": ["CHF", "fr."], "after": ["CHF", "fr.", "franco", "franchi", "franchi svizzeri"]},
        "EUR": {"before": ["EUR", "€"], "after": ["EUR", "€", "euro"]},
        "%": {"after": ["%", "per cento"]},
        "‰": {"after": ["‰", "per mille"]}
      },
      "durations": {
        "minute": ["minuto", "minuti"],
        "hour": ["ora", "ore"],
        "day": ["giorno", "giorni"],
        "working_day": ["giorno lavorativo", "giorni lavorativi"],
        "week": ["settimana", "settimane"],
        "month": ["mese", "mesi"],
        "year": ["anno", "anni"]
      },
      "scales": {"cento": 100, "mille": 1000, "mila": 1000, "mio.": 1000000, "milione": 1000000, "milioni": 1000000, "miliardo": 1000000000, "miliardi": 1000000000},
      "fillers": ["in", "di"],
      "joiners": ["a", "e", "o"]
    },
    "rm": {
      "separators": {"decimal": ["point", "comma"], "grouping": ["apostrophe", "space"]},
      "units": {
        "CHF": {"before": ["CHF", "fr."], "after": ["CHF", "fr.", "franc", "francs", "francs svizzers"]},
        "EUR": {"before": ["EUR", "€"], "after": ["EUR", "€", "euro", "euros"]},
        "%": {"after": ["%", "pertschient"]},
        "‰": {"after": ["‰", "promil"]}
      },
      "durations": {
        "minute": ["minuta", "minutas"],
        "hour": ["ura", "uras"],
        "day": ["di", "dis"],
        "working_day": ["di da lavur", "dis da lavur"],
        "week": ["emna", "emnas"],
        "month": ["mais"],
        "year": ["onn", "onns"]
      },
      "scales": {"tschient": 100, "milli": 1000, "milliun": 1000000, "milliuns": 1000000, "milliarda": 1000000000, "milliardas": 1000000000},
      "fillers": ["en", "da"],
      "joiners": ["fin", "e", "ed", "u"]
    }
  }
}
