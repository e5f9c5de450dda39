{
  "languages": {
    "de": {
      "separators": {"decimal": ["point", "comma"], "grouping": ["apostrophe", "space"]},
      "units": {
        "CHF": {"before": ["CHF", "Fr."], "after": ["CHF", "Fr.", "Franken", "Schweizer Franken"]},
        "EUR": {"before": ["EUR", "€"], "after": ["EUR", "€", "Euro"]},
        "USD": {"before": ["USD", "$"], "after": ["USD", "$", "Dollar", "US-Dollar"]},
        "GBP": {"before": ["GBP", "£"], "after": ["GBP", "£", "Pfund"]},
        "%": {"after": ["%", "Prozent"]},
        "‰": {"after": ["‰", "Promille"]}
      },
      "durations": {
        "minute": ["Minute", "Minuten"],
        "hour": ["Stunde", "Stunden"],
        "day": ["Tag", "Tage", "Tagen", "Tages", "Kalendertage", "Kalendertagen", "tägige", "tägigen"],
        "working_day": ["Arbeitstag", "Arbeitstage", "Arbeitstagen"],
        "week": ["Woche", "Wochen"],
        "month": ["Monat", "Monate", "Monaten", "Monats", "monatige", "monatigen"],
        "year": ["Jahr", "Jahre", "Jahren", "Jahres"]
      },
      "numbers": {
        "zwei": 2, "drei": 3, "vier": 4, "fünf": 5, "sechs": 6, "sieben": 7, "acht": 8,
        "neun": 9, "zehn": 10, "elf": 11, "zwölf": 12, "vierzehn": 14, "fünfzehn": 15, "achtzehn": 18,
        "zwanzig": 20, "vierundzwanzig": 24, "dreissig": 30, "vierzig": 40, "fünfzig": 50,
        "sechzig": 60, "siebzig": 70, "achtzig": 80, "neunzig": 90,
        "dreizehn": 13, "sechzehn": 16, "siebzehn": 17, "neunzehn": 19
      },
      "numbers_before_units": {"ein": 1, "eine": 1, "einem": 1, "einen": 1, "einer": 1, "eines": 1},
      "scales": {"hundert": 100, "tausend": 1000, "Tsd.": 1000, "Tsd": 1000, "Mio.": 1000000, "Mio": 1000000, "Mill.": 1000000, "Mill": 1000000, "Million": 1000000, "Millionen": 1000000, "Mia.": 1000000000, "Mia": 1000000000, "Mrd.": 1000000000, "Mrd": 1000000000, "Milliarde": 1000000000, "Milliarden": 1000000000},
      "halves": ["einhalb", "ein halb", "undeinhalb", "und einhalb", "und ein halb", "und ein halbes", "und ein halber", "und eine halbe", "und einen halben", "und einem halben", "und einer halben", "und eines halben"],
      "fillers": ["volle", "vollen", "weitere", "weiteren", "aufeinanderfolgende", "aufeinanderfolgenden"],
      "lead_ins": ["in", "der", "von", "auf", "zu", "beträgt", "mindestens", "höchstens", "maximal"],
      "range_words": ["bis"],
      "list_words": ["und", "oder"],
      "references": {
        "clause": ["Ziffer", "Ziffern", "Ziff."],
        "article": ["Artikel", "Art."],
        "paragraph": ["Absatz", "Absätze", "Abs."]
      },
      "lettered_references": {"letter": ["Buchstabe", "Buchstaben", "Bst.", "lit."], "annex": ["Anhang"]}
    },
    "fr": {
      "separators": {"decimal": ["point", "comma"], "grouping": ["apostrophe", "space"]},
      "units": {
        "CHF": {"before": ["CHF", "fr."], "after": ["CHF", "fr.", "franc", "francs", "francs suisses"]},
        "EUR": {"before": ["EUR", "€"], "after": ["EUR", "€", "euro", "euros"]},
        "USD": {"before": ["USD", "$"], "after": ["USD", "$", "dollar", "dollars"]},
        "GBP": {"before": ["GBP", "£"], "after": ["GBP", "£", "livres sterling"]},
        "%": {"after": ["%", "pour cent"]},
        "‰": {"after": ["‰", "pour mille"]}
      },
      "durations": {
        "minute": ["minute", "minutes"],
        "hour": ["heure", "heures"],
        "day": ["jour", "jours"],
        "working_day": ["jour ouvrable", "jours ouvrables", "jour ouvré", "jours ouvrés"],
        "week": ["semaine", "semaines"],
        "month": ["mois"],
        "year": ["an", "ans", "année", "années"]
      },
      "numbers": {
        "deux": 2, "trois": 3, "quatre": 4, "cinq": 5, "six": 6, "sept": 7, "huit": 8,
        "dix": 10, "onze": 11, "douze": 12, "quatorze": 14, "quinze": 15, "dix-huit": 18, "vingt": 20,
        "vingt-quatre": 24, "trente": 30, "quarante": 40, "cinquante": 50, "soixante": 60,
        "septante": 70, "huitante": 80, "nonante": 90, "quatre-vingt-dix": 90,
        "treize": 13, "seize": 16, "dix-sept": 17, "dix-neuf": 19
      },
      "numbers_before_units": {"un": 1, "une": 1, "neuf": 9},
      "scales": {"cent": 100, "cents": 100, "mille": 1000, "mio": 1000000, "mio.": 1000000, "million": 1000000, "millions": 1000000, "mia": 1000000000, "mia.": 1000000000, "mrd": 1000000000, "mrd.": 1000000000, "milliard": 1000000000, "milliards": 1000000000},
      "halves": ["et demi", "et demie", "et demis", "et demies", "et un demi", "et une demie"],
      "fillers": ["de", "d'", "premiers", "derniers"],
      "date_fillers": ["er"],
      "lead_ins": ["en", "le", "au", "moins", "plus", "minimum", "maximum", "valeur à neuf", "les deux parties"],
      "range_words": ["à"],
      "list_words": ["et", "ou"],
      "references": {
        "clause": ["chiffre", "chiffres", "ch."],
        "article": ["article", "articles", "art."],
        "paragraph": ["alinéa", "alinéas", "al."]
      },
      "lettered_references": {"letter": ["lettres", "lettre", "let."], "annex": ["annexe"]}
    },
    "it": {
      "separators": {"decimal": ["point", "comma"], "grouping": ["apostrophe", "space"]},
      "units": {
        "CHF": {"before": ["CHF", "fr."], "after": ["CHF", "fr.", "franco", "franchi", "franchi svizzeri"]},
        "EUR": {"before": ["EUR", "€"], "after": ["EUR", "€", "euro"]},
        "USD": {"before": ["USD", "$"], "after": ["USD", "$", "dollaro", "dollari"]},
        "GBP": {"before": ["GBP", "£"], "after": ["GBP", "£", "sterline"]},
        "%": {"after": ["%", "per cento"]},
        "‰": {"after": ["‰", "per mille"]}
      },
      "durations": {
        "minute": ["minuto", "minuti"],
        "hour": ["ora", "ore"],
        "day": ["giorno", "giorni"],
        "working_day": ["giorno lavorativo", "giorni lavorativi"],
        "week": ["settimana", "settimane"],
        "month": ["mese", "mesi"],
        "year": ["anno", "anni"]
      },
      "numbers": {
        "due": 2, "tre": 3, "quattro": 4, "cinque": 5, "sei": 6, "sette": 7, "otto": 8,
        "nove": 9, "dieci": 10, "undici": 11, "dodici": 12, "quattordici": 14, "quindici": 15, "diciotto": 18,
        "ventiquattro": 24, "trenta": 30, "quaranta": 40, "cinquanta": 50, "sessanta": 60,
        "settanta": 70, "ottanta": 80, "novanta": 90,
        "tré": 3, "tredici": 13, "sedici": 16, "diciassette": 17, "diciannove": 19,
        "ventun": 21, "trentun": 31, "centuno": 101, "centotto": 108, "centottanta": 180,
        "ventuno": 21, "ventotto": 28, "trentuno": 31, "trentotto": 38,
        "quarantuno": 41, "quarantotto": 48, "cinquantuno": 51, "cinquantotto": 58,
        "sessantuno": 61, "sessantotto": 68, "settantuno": 71, "settantotto": 78,
        "ottantuno": 81, "ottantotto": 88, "novantuno": 91, "novantotto": 98
      },
      "numbers_before_units": {"un": 1, "uno": 1, "una": 1, "un'": 1, "venti": 20},
      "scales": {"cento": 100, "mille": 1000, "mila": 1000, "mio.": 1000000, "mln": 1000000, "milione": 1000000, "milioni": 1000000, "mia.": 1000000000, "mld": 1000000000, "mrd": 1000000000, "mrd.": 1000000000, "miliardo": 1000000000, "miliardi": 1000000000},
      "scales_after_digits": {"mio": 1000000, "mia": 1000000000},
      "halves": ["e mezzo", "e mezza", "e mezz'", "e un mezzo", "e una mezza"],
      "fillers": ["di"],
      "date_fillers": ["del"],
      "lead_ins": ["in", "il", "al", "almeno", "minimo", "massimo"],
      "range_words": ["a"],
      "list_words": ["e", "o"],
      "references": {
        "clause": ["cifra", "cifre", "n."],
        "article": ["articolo", "articoli", "art."],
        "paragraph": ["capoverso", "capoversi", "cpv."]
      },
      "lettered_references": {"letter": ["lett."], "annex": ["allegato"]}
    },
    "rm": {
      "separators": {"decimal": ["point", "comma"], "grouping": ["apostrophe", "space"]},
      "units": {
        "CHF": {"before": ["CHF", "fr."], "after": ["CHF", "fr.", "franc", "francs", "francs svizzers"]},
        "EUR": {"before": ["EUR", "€"], "after": ["EUR", "€", "euro", "euros"]},
        "USD": {"before": ["USD", "$"], "after": ["USD", "$", "dollar", "dollars"]},
        "GBP": {"before": ["GBP", "£"], "after": ["GBP", "£", "glivras"]},
        "%": {"after": ["%", "pertschient"]},
        "‰": {"after": ["‰", "promil"]}
      },
      "durations": {
        "minute": ["minuta", "minutas"],
        "hour": ["ura", "uras"],
        "day": ["di", "dis"],
        "working_day": ["di da lavur", "dis da lavur"],
        "week": ["emna", "emnas"],
        "month": ["mais"],
        "year": ["onn", "onns"]
      },
      "numbers": {
        "dus": 2, "trais": 3, "quatter": 4, "tschintg": 5, "sis": 6, "set": 7, "otg": 8,
        "diesch": 10, "indesch": 11, "dudesch": 12, "quattordesch": 14, "quindesch": 15, "deschdotg": 18, "ventg": 20,
        "ventgaquatter": 24, "trenta": 30, "quaranta": 40, "tschuncanta": 50, "sessanta": 60,
        "settanta": 70, "otganta": 80, "novanta": 90, "duas": 2,
        "tredesch": 13, "sedesch": 16, "deschset": 17, "deschnov": 19,
        "ventgadus": 22, "ventgatrais": 23, "ventgatschintg": 25, "ventgasis": 26, "ventgaset": 27, "ventganov": 29,
        "duatschient": 200, "traitschient": 300, "dumilli": 2000, "traimilli": 3000,
        "ventgin": 21, "ventgotg": 28, "trentin": 31, "trentotg": 38,
        "quarantin": 41, "quarantotg": 48, "tschuncantin": 51, "tschuncantotg": 58,
        "sessantin": 61, "sessantotg": 68, "settantin": 71, "settantotg": 78,
        "otgantin": 81, "otgantotg": 88, "novantin": 91, "novantotg": 98
      },
      "numbers_before_units": {"in": 1, "ina": 1, "nov": 9},
      "scales": {"tschient": 100, "milli": 1000, "miu.": 1000000, "mio.": 1000000, "milliun": 1000000, "milliuns": 1000000, "mia.": 1000000000, "mrd": 1000000000, "mrd.": 1000000000, "milliarda": 1000000000, "milliardas": 1000000000},
      "scales_after_digits": {"mio": 1000000, "miu": 1000000, "mia": 1000000000},
      "halves": ["e mez", "e mesa", "e miez", "ed in mez", "ed ina mesa"],
      "fillers": ["da"],
      "date_fillers": ["d'", "dal"],
      "lead_ins": ["en", "il", "importa", "almain", "maximalmain"],
      "range_words": ["fin"],
      "list_words": ["e", "ed", "u"],
      "references": {
        "clause": ["cifra", "cifras", "cif."],
        "article": ["artitgel", "artitgels", "art."],
        "paragraph": ["alinea", "alineas", "al."]
      },
      "lettered_references": {"letter": ["litera", "literas", "lit."], "annex": ["agiunta"]}
    }
  },
  "terms": {
    "deductible": {
      "forms": {
        "de": ["Selbstbehalt", "Selbstbehalts", "Selbstbehaltes", "Selbstbehalte", "Selbstbehalten"],
        "fr": ["franchise", "franchises"],
        "it": ["franchigia", "franchigie"],
        "rm": ["resalva persunala", "resalvas persunalas"]
      },
      "avoid": {"fr": ["quote-part"], "it": ["scoperto"]}
    },
    "sum insured": {
      "forms": {
        "de": ["Versicherungssumme", "Versicherungssummen"],
        "fr": ["somme d'assurance", "sommes d'assurance"],
        "it": ["somma d'assicurazione", "somme d'assicurazione"],
        "rm": ["summa d'assicuranza", "summas d'assicuranza"]
      },
      "avoid": {"fr": ["montant assuré"], "it": ["massimale"]}
    },
    "policyholder": {
      "forms": {
        "de": ["Versicherungsnehmer", "Versicherungsnehmers", "Versicherungsnehmern"],
        "fr": ["preneur d'assurance", "preneurs d'assurance"],
        "it": ["contraente", "contraenti"],
        "rm": ["prendider d'assicuranza", "prendiders d'assicuranza"]
      },
      "avoid": {"fr": ["souscripteur"]}
    },
    "insured person": {
      "forms": {
        "de": ["versicherte Person", "versicherten Person", "versicherte Personen", "versicherten Personen"],
        "fr": ["personne assurée", "personnes assurées"],
        "it": ["persona assicurata", "persone assicurate"],
        "rm": ["persuna assicurada", "persunas assicuradas"]
      }
    },
    "premium": {
      "forms": {
        "de": ["Prämie", "Prämien"],
        "fr": ["prime", "primes"],
        "it": ["premio", "premi"],
        "rm": ["premia", "premias"]
      },
      "avoid": {"fr": ["cotisation"]}
    }
  },
  "conditions": {
    "if": {
      "de": ["wenn", "sofern", "falls", "soweit", "vorausgesetzt"],
      "fr": ["si", "s'il", "s'ils", "lorsque", "lorsqu'", "pour autant", "à condition", "dans la mesure où", "en cas"],
      "it": ["se", "qualora", "purché", "a condizione", "nella misura in cui", "in caso"],
      "rm": ["sche", "sch'", "premess", "uschenavant", "en cas"]
    },
    "unless": {
      "de": ["es sei denn", "ausser", "ausser wenn", "ausgenommen", "mit Ausnahme"],
      "fr": ["sauf", "sauf si", "à moins que", "à moins qu'", "excepté", "à l'exception"],
      "it": ["salvo", "salvo se", "a meno che", "eccetto", "tranne", "ad eccezione"],
      "rm": ["nun che", "nun ch'", "danor", "cun excepziun"]
    },
    "only": {
      "de": ["nur", "ausschliesslich", "lediglich"],
      "fr": ["seulement", "uniquement", "exclusivement", "seul", "seule", "seuls", "seules"],
      "it": ["solo", "soltanto", "unicamente", "esclusivamente"],
      "rm": ["mo", "be", "exclusivamain"]
    },
    "not": {
      "de": ["nicht", "kein", "keine", "keinen", "keiner", "keinem", "ausgeschlossen"],
      "fr": ["pas", "non", "aucun", "aucune", "jamais", "exclu", "exclue", "exclus", "exclues"],
      "it": ["non", "nessun", "nessuna", "escluso", "esclusa", "esclusi", "escluse"],
      "rm": ["betg", "nagin", "nagina", "nagins", "naginas", "exclus", "exclusa"]
    },
    "at least": {
      "de": ["mindestens", "wenigstens"],
      "fr": ["au moins", "au minimum"],
      "it": ["almeno", "al minimo"],
      "rm": ["almain"]
    },
    "at most": {
      "de": ["höchstens", "maximal"],
      "fr": ["au plus", "au maximum"],
      "it": ["al massimo"],
      "rm": ["maximalmain"]
    },
    "per event": {
      "de": ["pro Ereignis", "je Ereignis", "pro Schadenereignis", "je Schadenereignis", "pro Schadenfall", "je Schadenfall", "pro Schadensfall", "pro Versicherungsfall", "pro Schaden", "pro Fall"],
      "fr": ["par événement", "par évènement", "par sinistre", "par cas"],
      "it": ["per evento", "per ogni evento", "per sinistro", "per ogni sinistro", "per caso"],
      "rm": ["per eveniment", "per cas"]
    },
    "per day": {
      "de": ["pro Tag", "je Tag", "pro Kalendertag", "pro Arbeitstag", "jeden Tag", "/Tag", "täglich", "tägliche", "täglichem", "täglichen", "täglicher", "tägliches", "Taggeld"],
      "fr": ["par jour", "chaque jour", "/jour", "journalier", "journaliers", "journalière", "journalières", "quotidien", "quotidiens", "quotidienne", "quotidiennes", "quotidiennement"],
      "it": ["al giorno", "per giorno", "ogni giorno", "/giorno", "giornaliero", "giornaliera", "giornalieri", "giornaliere", "giornalmente", "quotidiano", "quotidiana", "quotidianamente"],
      "rm": ["per di", "mintga di", "/di", "quotidian", "quotidiana", "quotidians", "quotidianas", "diaria"]
    },
    "per month": {
      "de": ["pro Monat", "je Monat", "im Monat", "pro Kalendermonat", "jeden Monat", "/Monat", "monatlich", "monatliche", "monatlichem", "monatlichen", "monatlicher", "monatliches", "Monatsprämie"],
      "fr": ["par mois", "chaque mois", "/mois", "mensuel", "mensuels", "mensuelle", "mensuelles", "mensuellement"],
      "it": ["al mese", "per mese", "ogni mese", "/mese", "mensile", "mensili", "mensilmente"],
      "rm": ["per mais", "mintga mais", "/mais", "mensil", "mensils", "mensila", "mensilas", "mensilmain"]
    },
    "per year": {
      "de": ["pro Jahr", "je Jahr", "im Jahr", "pro Kalenderjahr", "je Kalenderjahr", "pro Versicherungsjahr", "je Versicherungsjahr", "jedes Jahr", "/Jahr", "jährlich", "jährliche", "jährlichem", "jährlichen", "jährlicher", "jährliches", "Jahresprämie"],
      "fr": ["par an", "par année", "chaque année", "/an", "annuel", "annuels", "annuelle", "annuelles", "annuellement"],
      "it": ["all'anno", "per anno", "ogni anno", "/anno", "annuo", "annua", "annui", "annue", "annuale", "annuali", "annualmente"],
      "rm": ["per onn", "ad onn", "mintga onn", "/onn", "annual", "annuals", "annuala", "annualas", "annualmain"]
    },
    "January": {"de": ["Januar"], "fr": ["janvier"], "it": ["gennaio"], "rm": ["schaner"]},
    "February": {"de": ["Februar"], "fr": ["février"], "it": ["febbraio"], "rm": ["favrer"]},
    "March": {"de": ["März"], "fr": ["mars"], "it": ["marzo"], "rm": ["mars"]},
    "April": {"de": ["April"], "fr": ["avril"], "it": ["aprile"], "rm": ["avrigl"]},
    "May": {"de": ["Mai"], "fr": ["mai"], "it": ["maggio"], "rm": ["matg"]},
    "June": {"de": ["Juni"], "fr": ["juin"], "it": ["giugno"], "rm": ["zercladur"]},
    "July": {"de": ["Juli"], "fr": ["juillet"], "it": ["luglio"], "rm": ["fanadur"]},
    "August": {"de": ["August"], "fr": ["août", "aout"], "it": ["agosto"], "rm": ["avust"]},
    "September": {"de": ["September"], "fr": ["septembre"], "it": ["settembre"], "rm": ["settember"]},
    "October": {"de": ["Oktober"], "fr": ["octobre"], "it": ["ottobre"], "rm": ["october"]},
    "November": {"de": ["November"], "fr": ["novembre"], "it": ["novembre"], "rm": ["november"]},
    "December": {"de": ["Dezember"], "fr": ["décembre"], "it": ["dicembre"], "rm": ["december"]}
  },
  "never_added": ["not"],
  "placeholders": ["TODO", "TBD", "XXX"],
  "rubric": {
    "points": {"minor": 1, "major": 5, "critical": 10},
    "weights": {
      "amount": 3, "missing_clause": 3, "added_clause": 2, "duration": 2, "reference": 1,
      "condition": 2, "term": 1, "meaning": 2, "language": 1, "style": 1
    },
    "checks": {"duration": "critical", "reference": "major", "condition": "critical", "term": "major"},
    "accept_up_to": 10,
    "reject_above": 300
  }
}
